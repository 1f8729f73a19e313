#!/bin/sh
# Runs README.md's examples in a project that imports the package, and checks what they print. With
# --prove, it proves them there too.
set -e
package=$(pwd)
work=$(mktemp -d)
trap 'rm -rf "$work"' EXIT

stet new "$work/app" tool empty
cd "$work/app"
stet add "$package" formats/vintage
rm -f src/main.tests

# Prints README.md's nth block of code. Each example is followed by a block with its output.
block() {
  awk -v n="$1" '/^```/ { fences++; next } fences == 2 * n - 1' "$package/README.md"
}

for example in 1 3; do
  block "$example" > src/main.stet
  stet run src/main.stet > "$work/printed"
  block $((example + 1)) | diff - "$work/printed"
  if [ "$1" = --prove ]; then
    stet prove
    stet prove deps
  fi
done
