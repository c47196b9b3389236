#!/bin/sh
# A seed has to give the same tokens whichever instructions run. This compares three builds with
# what the untuned engine printed: one that uses AVX-512 if the processor has it, one that never
# does, and one with no vectors at all. The lines with controls came later, from the last of those.
set -eu

folder=$(mktemp -d)
trap 'rm -rf "$folder"' EXIT

for option in "" --no-avx512 --dev; do
  stet build checks/shapes.stet $option -o "$folder/shapes"
  "$folder/shapes" > "$folder/shapes.txt"
  if ! diff checks/shapes.txt "$folder/shapes.txt" >&2; then
    echo "the build ${option:-with no options} gives other tokens or logits" >&2
    exit 1
  fi
done
