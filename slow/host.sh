#!/bin/sh
# Uses the package as a host does, from a new project outside this one. The name to add it by, the
# first example and what that prints are all taken from README.md.
#
# Adding the package proves that it can't panic, which takes most of this script's time unless
# stet's cache has seen the same code.
set -eu

package=$PWD
readme=$package/README.md
scratch=$(mktemp -d)
trap 'rm -rf "$scratch"' EXIT

stet new "$scratch/host" tool empty > /dev/null
cd "$scratch/host"
name=$(sed -n 's|.*`stet add PATH/TO/THIS/FOLDER \([^`]*\)`.*|\1|p' "$readme")
stet add "$package" "$name"

sed -n '/^```stet$/,/^```$/p; /^```$/q' "$readme" | grep -v '^```' > src/main.stet
sed -n '/^It prints this/,/^[^ ]/s/^    //p' "$readme" | paste -s -d ' ' - > "$scratch/shown"
stet build
tmp/main > "$scratch/printed"
diff "$scratch/shown" "$scratch/printed"

sed "s|^import guestheap|import $name|" "$package/test/every_call.stet" > src/main.stet
stet build
tmp/main
