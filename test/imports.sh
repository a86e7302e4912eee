#!/bin/sh
# Checks that the package's imports hold when another project is the root, as a host's is.
#
# slow/host.sh uses `stet add`, which takes minutes to prove the package. This puts the same files in
# a folder of a new project instead, and builds a host without any proofs.
set -eu

# This also covers the files that a host doesn't build.
if grep -rnE --include='*.stet' --include='*.tests' '^ *(pub )?import +/' .; then
  echo "An import that starts with / leads out of the package in a host's project."
  exit 1
fi

package=$PWD
scratch=$(mktemp -d)
trap 'rm -rf "$scratch"' EXIT

stet new "$scratch/host" tool empty > /dev/null
folder=$scratch/host/src/sandbox
for file in *.stet */*.stet; do
  mkdir -p "$folder/$(dirname "$file")"
  cp "$file" "$folder/$file"
done

cd "$scratch/host"
rm "$folder/package.stet"
sed 's|^import guestheap|import ./sandbox/guestheap|' "$package/test/every_call.stet" > src/main.stet
stet build src/main.stet --dev -o tmp/main
tmp/main
