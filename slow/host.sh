#!/bin/sh
# Uses the package as a host does, from a new project outside this one. The name to add it by, the
# examples and what they print are all taken from README.md.
#
# Adding the package proves that it can't panic, which takes most of this script's time unless
# stet's cache has seen the same code.
set -eu

package=$PWD
readme=$package/README.md
scratch=$(mktemp -d)
trap 'rm -rf "$scratch"' EXIT

stet new "$scratch/host" tool empty > /dev/null
cd "$scratch/host"
name=$(sed -n 's|.*`stet add PATH/TO/THIS/FOLDER \([^`]*\)`.*|\1|p' "$readme")
stet add "$package" "$name"

(cd "$package" && sh test/readme.sh "$scratch/host")

sed "s|^import guestheap|import $name|" "$package/test/every_call.stet" > src/main.stet
stet build
tmp/main
