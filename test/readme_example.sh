#!/bin/sh
# Runs README.md's example just as it's shown, with the commands, table and program from that page.
# It checks what the program prints for that table, a missing one and an empty one.
set -eu

GATEWAY=$PWD
scratch=$(mktemp -d)
trap 'rm -rf "$scratch"' EXIT
cd "$scratch"

# Prints README.md's fenced block of this kind.
block() {
  sed -n '/^```'"$1"'$/,/^```$/p' "$GATEWAY/README.md" | sed '1d;$d'
}

eval "$(block sh)" >/dev/null
block stet >src/main.stet
stet build src/main.stet --dev -o example

expect_run() {
  code=0
  printed=$(./example) || code=$?
  if [ "$code" != "$1" ] || [ "$printed" != "$2" ]; then
    printf 'expected %s and: %s\nbut got %s and: %s\n' "$1" "$2" "$code" "$printed" >&2
    exit 1
  fi
}

expect_run 1 'routes.txt: no such file or folder'

: >routes.txt
expect_run 1 'routes.txt: the routing table is refused:
  the file is empty'

block text >routes.txt
expect_run 0 "$(block output)"
