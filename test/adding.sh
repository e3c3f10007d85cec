#!/bin/sh
# Only a built program shows how fast loading and adding are. This runs in the package's folder.
set -eu

mkdir -p tmp
stet build bench/adding.stet -o tmp/adding
tmp/adding
