#!/bin/sh
# Runs the demo with each of its controls, with values that it has to refuse, with arguments that
# aren't valid UTF-8, and with models that aren't regular files.
set -eu

folder=$(mktemp -d)
trap 'rm -rf "$folder"' EXIT

stet build demo/main.stet -o "$folder/demo"

expect_story() {
  expected=" the little owl $1"
  shift
  found=$("$folder/demo" " the little owl" --stop " ." "$@")
  if [ "$found" != "$expected" ]; then
    echo "with $*, the demo printed \"$found\", and not \"$expected\"" >&2
    exit 1
  fi
}

expect_story "walked to the river and sang to the moon" --repeat-penalty 1.3

# Either cut can leave a sampler with just the greedy choice.
expect_story "flew to the sea" --tokens 4 --temperature 1 --seed 7
expect_story "walked to the river" --tokens 4 --temperature 1 --seed 7 --top-k 1
expect_story "walked to the river" --tokens 4 --temperature 1 --seed 7 --top-p 0.01

for option in --top-p=0 --top-p=1.1 --top-k=0 --repeat-penalty=0.9 --repeat-penalty=inf; do
  status=0
  "$folder/demo" "$option" > "$folder/story.txt" 2> "$folder/error.txt" || status=$?
  if [ $status != 2 ] || [ -s "$folder/story.txt" ] || ! grep -q -e "${option%=*}" "$folder/error.txt"; then
    echo "the demo didn't refuse $option" >&2
    exit 1
  fi
done

# This model's tokens are the bytes E4 and 61, and it always produces E4. Its name isn't UTF-8.
model=$(printf '%s/caf\351.tfmr' "$folder")
stet run checks/flat_model.stet > "$model"

expect_bytes() {
  expected=" $1 0a"
  shift
  "$folder/demo" "$@" > "$folder/story.txt"
  found=$(od -An -tx1 "$folder/story.txt")
  if [ "$found" != "$expected" ]; then
    echo "with $*, the demo printed$found, and not$expected" >&2
    exit 1
  fi
}

e4=$(printf '\344')
expect_bytes "61 e4 e4" "a$e4" --model "$model" --tokens 1
expect_bytes "61 e4" "a$e4" --model "$model" --tokens 3 --stop "$e4$e4"

ln -s "$model" "$folder/link"
expect_bytes "61 e4" a --model "$folder/link" --tokens 1

expect_refusal() {
  status=0
  "$folder/demo" a --model "$1" > "$folder/story.txt" 2> "$folder/error.txt" || status=$?
  if [ $status != 1 ] || [ -s "$folder/story.txt" ] || ! grep -q "$2" "$folder/error.txt"; then
    echo "given $1, the demo exited with $status, and said: $(cat "$folder/error.txt")" >&2
    exit 1
  fi
}

expect_refusal "$folder" "it's a folder"
cat "$model" | expect_refusal /dev/stdin "it's a pipe"

# Nothing writes to this one, so reading it would wait for ever.
mkfifo "$folder/named"
expect_refusal "$folder/named" "it's a pipe"
