# Reviews

## 2027-01-08, at 26425f9
**No bug found.** Every answer followed SPEC.md, README.md and NOTES.md. Some that follow them could still hurt a user, and are listed for the owner below.

### What was tried
All of it went through the demo, or a built program that adds the package.
- A separate model of NOTES.md's rules, on 100,000 generated sources with 3.6 million entries. They mixed every setting and `known`, lists and lines, ties, typing slips, the largest amounts, entries around 64 bytes and sources cut into pieces. No report differed, on one core or several, with or without AVX-512. The model didn't say why a malformed entry is malformed.
- By hand: README.md's examples and each of its limits, headings and dates that look like amounts, other countries' habits, empty columns, two files joined, bare CR line ends, UTF-16, Windows-1252, and the demo piped into itself.
- 100 million lines in cents (0.5 s), 100 million blanks, a line of 100 MB, 100 MB of random bytes, 3 million positions to skip, and every currency and sign mixed. None panicked, and the slowest took 4.5 s on one core.
- 64 calls from tasks, and 64 from a parallel loop. Each column agreed with its known sum.

### For the owner to decide
Each of these gives a figure with no warning. Nothing is known and the settings are off, unless they're given.

**Not among README.md's limits,** worst first. Should each be in doubt, or be listed there? In the first four, the column also agrees with its last entry as the total.

| The client writes | Meaning | It's read as |
|-|-|-|
| `$ 1'500.000`, `$ 2'300.000`, `$ 3'800.000`, or the same with commas | Millions, marked by an apostrophe as in Colombia or Mexico | 1,500.00, 2,300.00 and 3,800.00 |
| `0001,000`, `0025,000`, `0026,000` | Thousands, padded with zeros to a fixed width | 1.00, 25.00 and 26.00. Rule 7 misses them, as no format reads them as thousands, though it covers `001,000`. Likewise `1500,000`, with a comma left out, is 1,500.00. |
| `€.50`, `€.20`, `€.70` | Whole euros, with a point after the symbol as some Italians write | 0.50, 0.20 and 0.70. `৳.500` is 0.50 too, since only `₹` and `₨` are refused. |
| `¥500-`, `¥300-`, `¥800-`, or `Rs.-500/-`, `Rs.-200/-`, `Rs.-700/-`, under `dashes_are_zeros` | Positive amounts, with a dash that only closes or opens the figure | Negative amounts |
| A heading such as `TOP 10`, `ALL 2026` or `(1)` that isn't skipped, above `5.00` | No amount | 10.00, 2,026.00 or minus 1.00. TOP and ALL are currencies. |

**Already named in README.md or NOTES.md.** Each behaves as they say.
- Under `figures_are_in_cents`, `1200` and `12.00` sum to 1212 cents, and `12.00`, `8.00`, `20.00` agrees at 20 cents. A decimal mark suggests that the figure isn't in cents, so this belongs with NOTES.md's open question on `12.50`.
- One stray entry makes every three-place amount 1,000 times larger: `1.250`, `2.500`, `3.750`, `12,50` sums to 7,512.50, and not 20.00.
- The sign is reversed for a bank's `500 CR`, for `12.-` as a debt under `dashes_are_zeros`, for `Fr. – .50`, and for `Fr. –.50` with the leading minus known.
- `₹1.50 Cr` is minus 1.50, `CR.50` is minus 50.00, `₹ .500` is 0.50, and a till's `123450` is 123,450.00 without the setting.

One slip in README.md's table of speeds: the slow path starts at 15 digits before the decimal mark, and not at "over 16 digits". Ten million figures took 0.22 s when padded to 15 digits, and 0.04 s at 14.

## 2027-01-08, a second look, at 67c5a42
**No bug found.** This looked where the review above didn't. It found more readings that follow the rules and could still hurt a user.

### What was tried
All of it went through a program that adds the package, or the benchmarks.
- 1.3 million short entries, with and without `dashes_are_zeros`, made from every sequence of up to four pieces such as digits, marks, signs and currencies, and up to six of the commonest. A rough check found no reason for being unreadable that was untrue of its entry, and no sign lost or invented. Dashes for cents read and voted as `00`.
- The two shortcuts that are only tested. Those entries read the same when padded past 64 bytes, and 780,000 of them read the same after nine others that differed only in their digits.
- Other builds, on 1,500 sources with 2.4 million entries, half of the sources written from known values and half mistyped. Release, development, `--min`, `--no-avx512`, JavaScript and Wasm builds all gave the plain build's reports. Node's own WASI crashed on the Wasm run, for a cause that wasn't found, so that ran under a small stand-in. ARM, Mac and Windows builds couldn't be made here. `stet release` of the package passes.
- The last ticket's rule that nothing changes with the setting off. Against db7d5ad, 1,500 sources gave the same reports, and the year-end import took as long, within this machine's noise.
- A million entries with all 232 currencies tied, a `known` with thousands of repeats, entries of 20 MB, and positions to skip at both ends of an Int. None panicked, and the slowest took 2 s on one core.
- By hand: a report's convention passed back as `known`, a `known` that's out of date, a missing total, a last line cut short, and two columns pasted as one.

### For the owner to decide
Each of these gives a figure with no warning, and none is among README.md's limits. Should each be in doubt, or be listed there? The worst come first.

| Input | Meaning | What happens |
|-|-|-|
| `1,000`, `2,500`, `12,50`, read again with the first report's `convention` as `known`, as a caller that remembers each client's convention would | The two doubts are still unanswered | They become 1.00 and 2.50. In the same way, `Fr. –.50` goes from in doubt to minus 0.50. Rules 7 and 8 trust `known`, and nothing says not to pass the package's own guess there. |
| `1.000`, `2.500`, `1.234,50`, `9.876,50`, with `comma_point` known | The client has changed format, and the first two are thousands | The last two are conflicts, but the first two are 1.00 and 2.50. With only round figures, as in `1.000`, `2.500`, `3.500`, nothing conflicts, and the column agrees. |
| `120.00`, `45.50`, `100.00 CR`, with `negatives: [:debit]`, as README.md advises for a bank | A card statement, with two charges and a payment | All three are positive, and sum to 265.50. The payment should offset the charges, leaving 65.50 owed. |
| `50 Fr.–`, `20 Fr.–`, `70 Fr.–`, even under `dashes_are_zeros` | Whole francs, with the dash after the currency | All are negative, and the column agrees. |
| `100.00`, `250.00`, `350.00` and a blank, with `skip_blanks` and the total as the last entry | Three items, and a total that was left empty | The last item becomes the total, so `sum()` is 350.00 and not 700.00. `check()` usually says that it differs, but here it agrees. |
| Lines such as `-`, a tab and `500.00`, or `120.00`, a tab and `-` | Debit and credit columns pasted together, with a dash in the empty one | The dash is a minus, even under `dashes_are_zeros`. If only one of the columns is used, nothing is in doubt, and the column agrees. |
| `0000123450`, `000000871R`, under `figures_are_in_cents` | A mainframe's export, in which a final `R` is a 9 with a minus, so minus 87.19 | Plus 8.71, in rand. Endings such as `J` and `}` are unreadable. |
| `+500.00`, `12.50`, `4.20` | A bank's app that marks only money coming in | All three are positive. |
| `KWD 1250`, under `figures_are_in_cents` | 1,250 fils, so 1.25 dinars | 12.50 dinars, since a cent is a hundredth in every currency. `JPY 500` is likewise 5.00 yen. |
