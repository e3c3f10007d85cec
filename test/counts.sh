#!/bin/sh
# Only a built program shows how fast updates with a count are. This runs in the package's folder.
set -eu

mkdir -p tmp
stet build bench/counts.stet -o tmp/counts
tmp/counts
