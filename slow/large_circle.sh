#!/bin/sh
# Runs the desks of very large circles, within the server's own limits on a request's time and memory.
# It needs the optimized server, so `stet test --scripts` leaves it out.
cd "$(dirname "$0")/.." && stet build && PROGRAM=tmp/main exec node slow/large_circle.mjs
