#!/bin/sh
# A program that imports the package proves its claims again, and may assume less than we can. So
# this proves README.md's examples in a project of their own. Run it from the package's folder.
exec sh test/imported.sh --prove
