#!/bin/sh
# A program that imports the package proves its claims again, and may assume less than we can. So
# this proves README.md's example as a project of its own. Run it from the package's folder.
set -e
package=$(pwd)
work=$(mktemp -d)
trap 'rm -rf "$work"' EXIT

stet new "$work/app" tool empty
cd "$work/app"
stet add "$package" formats/vintage
rm -f src/main.tests
sed -n '/^```stet$/,/^```$/p' "$package/README.md" | grep -v '^```' > src/main.stet
stet run src/main.stet
stet prove
stet prove deps
