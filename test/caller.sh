#!/bin/sh
# A caller proves `must not panic` again, and may assume less than this project does. So this adds
# the package to a new program, which mustn't be told of any panic or unproved guard.
set -eu

package=$PWD
folder=$(mktemp -d)
trap 'rm -rf "$folder"' EXIT

stet new "$folder/caller" tool empty > /dev/null
cd "$folder/caller"
stet add "$package" books/amounts > added 2>&1 || { cat added >&2; exit 1; }
if grep -i -e panic -e unproved -e 'not proved' added >&2; then exit 1; fi

cat > src/main.stet <<'END'
import books/amounts

fn main() {
  Console.print("{amounts.read(["1.234,50", "2.500", "87,10-"]).all_cents()}")
  report = amounts.read_lines("1,5\n2,5\n3.5\n", amounts.Convention { negatives: [:debit] })
  Console.print("{report.proofs(:format)} {report.conflicts()}")

  settings = amounts.Settings {
    skip_positions: [0],
    skip_blanks: true,
    dashes_are_zeros: true,
    total: :last_entry,
  }

  column = amounts.read_lines("2026\n12,-\n\n-\n0,50\n12,50\n", settings: settings)
  Console.print("{column.sum()} {column.check()}")

  no_total = amounts.read_lines("2026\n100\n250\n75\n\n", settings: settings)
  _ = no_total.sum() catch amounts.TotalMayBeMissing(failure) { Console.print("{failure}") }

  till = amounts.read(["123450", "-8710"], settings: amounts.Settings { figures_are_in_cents: true })
  Console.print("{till.all_cents()}")
}
END

# A caller has neither this machine's cache nor proofs/found, and doesn't search as long.
stet prove --fresh src/main.stet
test "$(stet run src/main.stet)" = "[123450, 250000, -8710]
[0, 1] [2]
1250 agrees
the total may be missing: the entry at position 3 was taken for it
[123450, -8710]"

# Each of README.md's examples has to print the block of text that comes after it.
awk '
  /^```stet$/ { count++; file = "example" count ".stet"; next }
  /^It prints:$/ { is_output = 1 }
  /^```text$/ && is_output { is_output = 0; file = "example" count ".expected"; next }
  /^```/ { file = "" }
  file { print > file }
' "$package/README.md"

for example in example*.stet; do
  mv "$example" src/main.stet
  stet run src/main.stet | diff "${example%.stet}.expected" - >&2
done
