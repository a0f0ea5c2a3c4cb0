#!/bin/sh
# Runs test/largest.py with 50 faces and a 100-byte name for every picture, which takes about a minute.
# Usage: slow/largest.sh PROGRAM PORT
set -e
PROGRAM=$(realpath "$1")
script=$(realpath "$(dirname "$0")/../test/largest.py")
folder=$(mktemp -d)
trap 'rm -rf "$folder"' EXIT
cd "$folder"
PROGRAM=$PROGRAM PORT=$2 CROWD_EVERY=1 "$script"
