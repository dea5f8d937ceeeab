#!/bin/sh
# Builds and runs the checks in test/drawn. As a script in Stet they would not be optimized, and
# would take minutes.
set -e
folder=$(mktemp -d)
trap 'rm -rf "$folder"' EXIT
stet build test/drawn/main.stet -o "$folder/drawn"
"$folder/drawn"
