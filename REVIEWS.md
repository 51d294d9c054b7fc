# Reviews

## 2027-01-08, at 26425f9
**No bug found.** Every answer followed SPEC.md, README.md and NOTES.md. Some that follow them could still hurt a user, and are listed for the owner below.

### What was tried
All of it went through the demo, or a built program that adds the package.
- A separate model of NOTES.md's rules, on 100,000 generated sources with 3.6 million entries. They mixed every setting and `known`, lists and lines, ties, typing slips, the largest amounts, entries around 64 bytes and sources cut into pieces. No report differed, on one core or several, with or without AVX-512. The model didn't say why a malformed entry is malformed.
- By hand: README.md's examples and each of its limits, headings and dates that look like amounts, other countries' habits, empty columns, two files joined, bare CR line ends, UTF-16, Windows-1252, and the demo piped into itself.
- 100 million lines in cents (0.5 s), 100 million blanks, a line of 100 MB, 100 MB of random bytes, 3 million positions to skip, and every currency and sign mixed. None panicked, and the slowest took 4.5 s on one core.
- 64 calls from tasks, and 64 from a parallel loop. Each column agreed with its known sum.

### For the owner to decide
Each of these gives a figure with no warning. Nothing is known and the settings are off, unless they're given.

**Not among README.md's limits,** worst first. Should each be in doubt, or be listed there? In the first four, the column also agrees with its last entry as the total.

| The client writes | Meaning | It's read as |
|-|-|-|
| `$ 1'500.000`, `$ 2'300.000`, `$ 3'800.000`, or the same with commas | Millions, marked by an apostrophe as in Colombia or Mexico | 1,500.00, 2,300.00 and 3,800.00 |
| `0001,000`, `0025,000`, `0026,000` | Thousands, padded with zeros to a fixed width | 1.00, 25.00 and 26.00. Rule 7 misses them, as no format reads them as thousands, though it covers `001,000`. Likewise `1500,000`, with a comma left out, is 1,500.00. |
| `€.50`, `€.20`, `€.70` | Whole euros, with a point after the symbol as some Italians write | 0.50, 0.20 and 0.70. `৳.500` is 0.50 too, since only `₹` and `₨` are refused. |
| `¥500-`, `¥300-`, `¥800-`, or `Rs.-500/-`, `Rs.-200/-`, `Rs.-700/-`, under `dashes_are_zeros` | Positive amounts, with a dash that only closes or opens the figure | Negative amounts |
| A heading such as `TOP 10`, `ALL 2026` or `(1)` that isn't skipped, above `5.00` | No amount | 10.00, 2,026.00 or minus 1.00. TOP and ALL are currencies. |

**Already named in README.md or NOTES.md.** Each behaves as they say.
- Under `figures_are_in_cents`, `1200` and `12.00` sum to 1212 cents, and `12.00`, `8.00`, `20.00` agrees at 20 cents. A decimal mark suggests that the figure isn't in cents, so this belongs with NOTES.md's open question on `12.50`.
- One stray entry makes every three-place amount 1,000 times larger: `1.250`, `2.500`, `3.750`, `12,50` sums to 7,512.50, and not 20.00.
- The sign is reversed for a bank's `500 CR`, for `12.-` as a debt under `dashes_are_zeros`, for `Fr. – .50`, and for `Fr. –.50` with the leading minus known.
- `₹1.50 Cr` is minus 1.50, `CR.50` is minus 50.00, `₹ .500` is 0.50, and a till's `123450` is 123,450.00 without the setting.

One slip in README.md's table of speeds: the slow path starts at 15 digits before the decimal mark, and not at "over 16 digits". Ten million figures took 0.22 s when padded to 15 digits, and 0.04 s at 14.
