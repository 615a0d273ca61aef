#!/bin/sh
# Builds the last release before calls for volunteers, and has this one open the data that it saves.
set -e
cd "$(dirname "$0")/.."
earlier=$(mktemp -d)
trap 'rm -rf "$earlier"' EXIT
git archive 1abbe96 | tar -x -C "$earlier"
(cd "$earlier" && stet build)
stet build
PROGRAM="$earlier/tmp/main" node slow/upgrade.mjs tmp/main
