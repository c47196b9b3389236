#!/bin/sh
# Checks that a sampler's controls add at most a quarter to a token's time. The gate doesn't run
# this, since its scripts run side by side and would disturb the times.
set -eu

folder=$(mktemp -d)
trap 'rm -rf "$folder"' EXIT

for option in "" --no-avx512; do
  stet build bench/controls.stet $option -o "$folder/controls"
  "$folder/controls"
done
