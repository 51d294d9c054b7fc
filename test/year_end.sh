#!/bin/sh
# Only a built program uses vector instructions and threads, so this reads the whole year-end import
# with each, and compares every source's results with the plain parser's.
set -eu

folder=$(mktemp -d)
trap 'rm -rf "$folder"' EXIT

stet build tests/digests.stet -v -o "$folder/wide" 2>&1 | tee "$folder/notes"
stet build tests/digests.stet --no-avx512 -o "$folder/narrow"

# The compiler chooses which functions get a version for AVX-512, and a small edit can lose one.
if [ "$(uname -m)" = x86_64 ]; then
  for name in scan_entries scan_lines settle; do
    if ! grep 'a version for AVX-512' "$folder/notes" | grep -q " $name ("; then
      echo "$name has no version for AVX-512, and is slower without one" >&2
      exit 1
    fi
  done
fi

"$folder/wide" plain > "$folder/expected"
test "$(wc -l < "$folder/expected")" -gt 2000

check() {
  for reader in read read_lines; do
    STET_CORES=$2 "$folder/$1" $reader > "$folder/found"
    if ! diff "$folder/expected" "$folder/found" >&2; then
      echo "in the $1 build on $2 cores, $reader doesn't match the plain parser" >&2
      exit 1
    fi
  done
}

check wide 1
check wide 4
check narrow 3
