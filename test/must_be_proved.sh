#!/bin/sh
# `must be proved` is only allowed in gateway.stet, and binds the files that it imports. This checks
# that it reaches all of src/: it adds a `tested claim` to each file in a copy of the package, and
# expects `stet prove` to refuse every one.
set -eu

copy=$(mktemp -d)
trap 'rm -rf "$copy"' EXIT
cp -R package.stet gateway.stet src proofs "$copy"
cd "$copy"

files="gateway.stet $(find src -name '*.stet')"
count=0
for file in $files; do
  count=$((count + 1))
  printf '\npub fn only_tested_%s(n: u8) -> u8 {\n  tested claim result == n\n\n  n\n}\n' \
    "$count" >>"$file"
done

if stet prove --thorough gateway.stet >report 2>&1; then
  echo "stet prove accepted claims that are only tested" >&2
  exit 1
fi

for file in $files; do
  if ! grep -q "^$file:[0-9]*: not proved: .must be proved. doesn't accept it" report; then
    cat report >&2
    echo "\`must be proved\` doesn't bind $file" >&2
    exit 1
  fi
done
