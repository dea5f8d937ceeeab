#!/bin/sh
# Builds and runs the checks in drawn/. As a script in Stet they would not be optimized, and
# would take minutes.
set -e
folder=$(mktemp -d)
trap 'rm -rf "$folder"' EXIT
stet build drawn/main.stet -o "$folder/drawn"
"$folder/drawn"
