#!/bin/sh
# Runs the demo with each of its controls, and with values that it has to refuse.
set -eu

folder=$(mktemp -d)
trap 'rm -rf "$folder"' EXIT

stet build demo/main.stet -o "$folder/demo"

expect_story() {
  expected=" the little owl $1"
  shift
  found=$("$folder/demo" " the little owl" --stop " ." "$@")
  if [ "$found" != "$expected" ]; then
    echo "with $*, the demo printed \"$found\", and not \"$expected\"" >&2
    exit 1
  fi
}

expect_story "walked to the river and sang to the moon" --repeat-penalty 1.3

# Either cut can leave a sampler with just the greedy choice.
expect_story "flew to the sea" --tokens 4 --temperature 1 --seed 7
expect_story "walked to the river" --tokens 4 --temperature 1 --seed 7 --top-k 1
expect_story "walked to the river" --tokens 4 --temperature 1 --seed 7 --top-p 0.01

for option in --top-p=0 --top-p=1.1 --top-k=0 --repeat-penalty=0.9 --repeat-penalty=inf; do
  status=0
  "$folder/demo" "$option" > "$folder/story.txt" 2> "$folder/error.txt" || status=$?
  if [ $status != 2 ] || [ -s "$folder/story.txt" ] || ! grep -q -e "${option%=*}" "$folder/error.txt"; then
    echo "the demo didn't refuse $option" >&2
    exit 1
  fi
done
