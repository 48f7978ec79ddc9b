#!/bin/sh
# A skipped weight costs about as little time as a zero does. Only a built program can show that.
set -e
mkdir -p tmp
stet build demo/lingering.stet -o tmp/lingering
tmp/lingering
