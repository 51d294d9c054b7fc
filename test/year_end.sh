#!/bin/sh
# Only a built program uses vector instructions and threads, so this reads the whole year-end import
# with each. The digest is of every result, as the package gave them before it was tuned.
set -eu

expected="10186193 amounts, 28711143 results, digest 3422b0ac5c317e48"
folder=$(mktemp -d)
trap 'rm -rf "$folder"' EXIT

stet build bench/year_end.stet -o "$folder/wide"
stet build bench/year_end.stet --no-avx512 -o "$folder/narrow"

check() {
  found=$(STET_CORES=$2 "$folder/$1" 1)
  if [ "$found" != "$expected" ]; then
    echo "the $1 build on $2 cores gave: $found" >&2
    exit 1
  fi
}

check wide 1
check wide 4
check narrow 3
