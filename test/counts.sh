#!/bin/sh
# A script in Stet isn't optimized, and this one would then take minutes.
set -e
folder=$(mktemp -d)
trap 'rm -rf "$folder"' EXIT
stet build bench/counts.stet -o "$folder/counts"
"$folder/counts"
