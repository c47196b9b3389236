#!/bin/sh
# Runs the benchmark's whole chat through an optimized build, since tests run vector code a lane at
# a time. Its 6,000 tokens are pinned by a checksum, since a seed has to give the same ones in
# every version.
set -eu

folder=$(mktemp -d)
trap 'rm -rf "$folder"' EXIT

stet build bench/chat.stet -o "$folder/chat"
"$folder/chat" make "$folder/model.tfmr"
"$folder/chat" run "$folder/model.tfmr" > "$folder/replies.txt"

found=$(cksum < "$folder/replies.txt")
if [ "$found" != "3859867561 52738" ]; then
  echo "the replies have changed: their checksum and size are $found" >&2
  exit 1
fi

# With the same model, taking tokens back has to give a new session's logits.
stet build bench/take_back.stet -o "$folder/take_back"
"$folder/take_back" "$folder/model.tfmr" 512
