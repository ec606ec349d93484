#!/bin/sh
# Builds README.md's example in a new program that adds the package as README.md says, and checks
# what it prints for a sound table, a missing one and an empty one.
set -eu

package=$PWD
scratch=$(mktemp -d)
trap 'rm -rf "$scratch"' EXIT
cd "$scratch"

stet new host tool empty >/dev/null
cd host
echo '  may read routes.txt' >>package.stet
stet add "$package" bench/gateway >/dev/null
echo '  may use files.read' >>package.stet
sed -n '/^    import grants$/,/^    }$/s/^    //p' "$package/README.md" >src/main.stet
stet build src/main.stet --dev -o example

expect_run() {
  code=0
  printed=$(./example) || code=$?
  if [ "$code" != "$1" ] || [ "$printed" != "$2" ]; then
    printf 'expected %s and: %s\nbut got %s and: %s\n' "$1" "$2" "$code" "$printed" >&2
    exit 1
  fi
}

expect_run 1 'routes.txt: no such file or folder'

: >routes.txt
expect_run 1 'routes.txt: the routing table is refused:
  the file is empty'

cp "$package/demo/routes.txt" routes.txt
expect_run 0 'drive:0x200 0000000000000000ee0200000000000000000000000000000000000000000000'
