#!/bin/sh
# Sends the largest story through the built server, revises it, and reads it back after a kill.
exec node "$(dirname "$0")/largest_story.mjs"
