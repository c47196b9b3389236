#!/bin/sh
# Runs checks/exp.stet in an optimized build, since it has two billion floats to try.
set -eu

folder=$(mktemp -d)
trap 'rm -rf "$folder"' EXIT

stet build checks/exp.stet -o "$folder/exp"
"$folder/exp"
