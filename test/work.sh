#!/bin/sh
# Checks that a call does no more work than its steps pay for, in small and large heaps of each
# kind. The claims count only checked words and moved bytes, but this counts all that a call does.
#
# `stet eval --cost` counts work and doesn't time it, so a busy machine makes no difference.
set -eu

calls=bench/metered.stet
loads=$(stet eval $calls 'Load.all.map(load => load.name).join(" ")' | sed 's/.* => "//; s/"$//')

for load in $loads; do
  for kind in ordinary strict; do
    for scale in 4 2000; do
      echo "run(:$load, :$kind, $scale, false)"
      echo "run(:$load, :$kind, $scale, true)"
    done
  done
done | stet eval $calls --cost | awk -v loads="$loads" '
  /^run/ {
    call = $0
    steps = $NF
    if (call !~ /\) => [0-9]+$/) { print call; failed = 1 }
  }

  $1 == "cost:" && call ~ /false/ { setup = $2 }

  # `check` looks at all 128 lists, even if they are empty.
  $1 == "cost:" && call ~ /true/ {
    work = $2 - setup
    limit = 60 * steps + (call ~ /:check,/ ? 6000 : 1500)
    print call " steps, for " work " units of work. The limit is " limit "."
    if (work <= 0 || work > limit) { print "  That is out of bounds."; failed = 1 }
    measured += 1
  }

  END { exit failed || measured == 0 || measured != 4 * split(loads, names, " ") }
'
