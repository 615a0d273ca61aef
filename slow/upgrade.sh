#!/bin/sh
# Builds earlier releases, and has this one open the data that each saves.
set -e
cd "$(dirname "$0")/.."
earlier=$(mktemp -d)
trap 'rm -rf "$earlier"' EXIT
stet build

upgrade_from() {
  mkdir "$earlier/$1"
  git archive "$1" | tar -x -C "$earlier/$1"
  (cd "$earlier/$1" && stet build)
  PROGRAM="$earlier/$1/tmp/main" node "$2" tmp/main
}

upgrade_from 1abbe96 slow/upgrade_calls.mjs       # the last before calls for volunteers
upgrade_from 8f51769 slow/upgrade_topics.mjs      # the last before topics had ids
upgrade_from 4023c42 slow/upgrade_hand_backs.mjs  # the last before hand-backs counted
