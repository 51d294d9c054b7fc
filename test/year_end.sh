#!/bin/sh
# Only a built program uses vector instructions and threads, so this reads the whole year-end import
# with each, and compares every source's results with the plain parser's.
set -eu

folder=$(mktemp -d)
trap 'rm -rf "$folder"' EXIT

stet build tests/digests.stet -o "$folder/wide"
stet build tests/digests.stet --no-avx512 -o "$folder/narrow"

"$folder/wide" plain > "$folder/expected"
test "$(wc -l < "$folder/expected")" -gt 2000

check() {
  for reader in read read_lines; do
    STET_CORES=$2 "$folder/$1" $reader > "$folder/found"
    if ! diff "$folder/expected" "$folder/found" >&2; then
      echo "in the $1 build on $2 cores, $reader doesn't match the plain parser" >&2
      exit 1
    fi
  done
}

check wide 1
check wide 4
check narrow 3
