#!/bin/sh
# Uses the package as README.md says to: adds it to a new project, and releases programs there. An
# importer proves the package's claims again, and may take less for granted than we may, so a proof
# can pass here and still stop every user's release.
set -eu

package=$PWD
folder=$(mktemp -d)
trap 'rm -rf "$folder"' EXIT

readme_example() {
  awk -v wanted="$1" '/^```/ { inside = /stet/ && ++seen == wanted; next } inside' "$package/README.md"
}

# Releases the program that's on standard input, and runs it.
release_and_run() {
  cat > src/main.stet
  stet needs src/main.stet --fix >&2
  stet release >&2
  out/main
}

cd "$folder"
stet new chat tool empty
cd chat
stet add "$package" local/tinyformer
echo "  may use files.read" >> package.stet

# The first example runs as it's shown, and leaves the file that the others read.
readme_example 1 > src/main.stet
stet needs src/main.stet --fix
reply=$(stet run src/main.stet)
if ! echo "$reply" | grep -Eqx '[ab]{200}'; then
  echo "README.md's example printed $reply, and not 200 of its model's tokens" >&2
  exit 1
fi

[ "$(readme_example 1 | release_and_run)" = "$reply" ]

# The second bans one of the two tokens.
readme_example 2 | release_and_run | grep -Eqx 'from 1: a{20}'

# The third tries a reply again, and gets another.
tries=$(readme_example 3 | release_and_run)
echo "$tries" | grep -Eqx '[ab]{20} or [ab]{20}'
[ "${tries% or *}" != "${tries#* or }" ]

# The fourth claims that feeding and generating can't crash.
readme_example 4 | release_and_run | grep -Eqx '[ab]{20}'

sed 's|^import tinyformer|import local/tinyformer|' "$package/checks/caller.stet" | release_and_run
