#!/bin/sh
# Runs each example in README.md, and compares what it prints with the text that's shown after it.
#
# slow/host.sh gives this a project that has added the package, where the examples run just as they
# are. Otherwise they're built here, where the package's name has no scope.
set -eu

readme=$PWD/README.md
if [ $# -eq 1 ]; then
  cd "$1"
  source=src/main.stet
  rescope=
else
  source=tmp/readme/main.stet
  rescope='s|^import sandbox/|import |'
fi

# Prints the contents of a fenced block, given its language and its number among those.
fenced() {
  awk -v fence="\`\`\`$1" -v wanted="$2" '
    /^```/ { is_inside = $0 == fence && ++seen == wanted; next }
    is_inside
  ' "$readme"
}

mkdir -p tmp/readme
count=$(grep -c '^```stet' "$readme")
for number in $(seq "$count"); do
  fenced stet "$number" | sed "$rescope" > $source
  stet build $source -o tmp/readme/example
  tmp/readme/example > tmp/readme/printed
  fenced text "$number" | diff - tmp/readme/printed
done
