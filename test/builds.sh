#!/bin/sh
# A seed has to give the same tokens whichever instructions run, and in every version. This compares
# three builds with the lines pinned in checks/shapes.txt, which must never change: one build uses
# AVX-512 if the processor has it, one never does, and one has no vectors at all.
set -eu

folder=$(mktemp -d)
trap 'rm -rf "$folder"' EXIT

for option in "" --no-avx512 --dev; do
  stet build checks/shapes.stet $option -o "$folder/shapes"
  "$folder/shapes" > "$folder/shapes.txt"
  if ! diff checks/shapes.txt "$folder/shapes.txt" >&2; then
    echo "the build ${option:-with no options} gives other tokens or logits" >&2
    exit 1
  fi
done
