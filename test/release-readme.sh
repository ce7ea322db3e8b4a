#!/bin/sh
# Each of README.md's examples can be released, and prints what its comments say.
set -eu

example() {
  awk -v wanted="$1" '/^```/ { inside = /stet/ && ++seen == wanted; next } inside' README.md
}

[ "$(grep -c '^```stet' README.md)" = 2 ] || { echo "Release each of README.md's examples here."; exit 1; }

example 1 | sh test/helpers/release-caller.sh '10 already belongs to the key "every 6 from 4"
0 sweep
4 backup
9 sweep
16 backup'

example 2 | sh test/helpers/release-caller.sh 'No class on day 35
Off: [14, 35]
Off: [15, 36]'
