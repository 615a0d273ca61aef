#!/bin/sh
# Sends the largest story through the built server, revises it and sends it back, with a kill after each.
exec node "$(dirname "$0")/largest_story.mjs"
