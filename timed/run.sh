#!/bin/sh
# Builds a program with optimization, and runs it. The owner's time limits are for such a build.
# A .stet script that's directly in test/ gets a development build, which is up to 3 times slower.
set -eu

folder=$(mktemp -d)
trap 'rm -rf "$folder"' EXIT
stet build "$1" -o "$folder/program"
"$folder/program"
