# amounts
This is a Stet package that reads an accountant's figures as exact cents. Each client writes money in their own way, such as `1.234,50`, `(1,234.50)` or `1 234,50 CR`. You give the package all the amounts from one client's source, and it works out that client's *convention* from them. It never rounds, and it leaves an amount in doubt while the conventions that fit disagree about its value.

## Reading a client's column
Add the package to your program with `stet add PATH/TO/THIS/FOLDER books/amounts`. Then pass the column to `read`, with settings that say which rows aren't items.

```stet
import books/amounts

fn main() {
  column: List<Str> = ["Amount", "1.234,50", "2.500", "", "87,10-", "3.647,40"]
  settings = amounts.Settings { skip_positions: [0], skip_blanks: true, total: :last_entry }
  report = amounts.read(column, settings: settings)

  match report.check() {
    :agrees => Console.print("book these cents: {report.all_cents()}")
    :differs(found) => Console.print("it adds up to {found.sum}, and not {found.total}")
    :unchecked(obstacle) => Console.print("it can't be checked: {obstacle}")
  }
}
```
It prints:
```text
book these cents: [123450, 250000, -8710]
```
The other entries show that this client has a decimal comma, so `2.500` is two and a half thousand. The heading and the blank row are skipped, and the three items add up to the total in the last row.

`read_lines` does the same for UTF-8 text that has one entry on each line. Before you rely on either for a new client, look through the [limits](#limits).

### When an entry has no value
Each entry gets one reading, which is its value or the reason that it has none. If the source can't settle a doubt, ask the client, and pass their answer to `read` as `known`.

```stet
import books/amounts

fn main() {
  // With no other entry to go by, 2.500 could be 2500.00 or 2.50.
  match amounts.read(["2.500"]).readings[0] {
    :cents(value) => Console.print("{value}")
    :doubtful(part) => Console.print("ask the client about the {part.name}")
    :conflict(part) => Console.print("this entry has the wrong {part.name}")
    :unreadable(problem) => Console.print(problem.message)
    :skipped => {}
  }

  // The client answers that they write 1.234.567,89.
  known = amounts.Convention { formats: [:point_comma] }
  Console.print("{amounts.read(["2.500"], known).all_cents()}")
}
```
It prints:
```text
ask the client about the format
[250000]
```
**`known` is trusted, so give it only what the client has confirmed, and never a report's convention.** That's only a guess. In `1,000`, `2,500`, `12,50`, the first two are in doubt, but with that report's convention as `known`, they become 1.00 and 2.50. `Fr. –.50` becomes minus 0.50 in the same way.

### The report
The *items* are the entries that are neither skipped nor the total. Positions count from 0, and are always those of the whole source.

- `readings` has one reading for each entry, in order.
- `all_cents()` returns every item's value. If an item has none, it fails with `Unconverted`, which names the first, so that no item is silently left out.
- `sum()` returns the items' exact sum. It fails in the same way, or with `SumTooLarge`.
- `check()` compares that sum with the total. It returns `:agrees`, `:differs` with the sum and the total, or `:unchecked` with the first that applies of `:no_total`, `:no_value(position)` and `:sum_too_large`.
- `convention` has the surviving `formats`, `negatives` and `currencies`, and a `decimal_mark()` if the formats agree on it.
- `proofs(part)` lists the positions of the entries that fit every surviving `:format`, `:negative` or `:currency`, and rule out another.
- `conflicts()` lists the positions of the entries that fit no surviving convention.

### The settings
Each setting is off by default.

- `skip_positions` skips rows such as headings and subtotals. A skipped entry keeps its place, and has no value or vote.
- `skip_blanks` skips blank entries.
- `total` is either a figure that you give, such as `:cents(93_960)`, or `:last_entry`, which is the last entry that isn't skipped.
- `dashes_are_zeros` reads `-`, `$ -` and `–.–` as 0, and `12,-`, `12.--` and `12/-` as twelve.
- `figures_are_in_cents` reads `123450` as 1,234.50. Each value is a hundredth of what it would be, and so is a total in the column, but a total that you give is taken as it is. `12.50` is then unreadable, as a fraction of a cent.

A blank below the total may be the total's own cell, left empty. So with `skip_blanks` and `:last_entry`, such a column gives its values and its sum only if it agrees. Otherwise both fail with `TotalMayBeMissing`, which has the position of the entry that was taken for the total. If you know that the blank isn't the total, list it in `skip_positions`.

## How the convention is chosen
A convention has three parts. In each part, every entry votes for the choices that it fits, and those with the most votes survive. An entry that fits none of the survivors is a conflict.

- The **format** is `1,234,567.89`, `1.234.567,89`, `1 234 567.89`, `1 234 567,89`, `1'234'567.89`, `1'234'567,89` or `12,34,567.89`. Grouping is optional in each.
- The **negative** style is `-5`, `5-`, `(5)`, `5 CR` or `5 DR`.
- The **currency** is an ISO code or a [listed symbol](reader/currencies.stet), on either side of the number.

The vote alone can't give these entries a value:

| Entry | Why it has no value | What you can do |
|-|-|-|
| `1,000` or `2.500`, where the other entries point to three decimal places | It may still be thousands, so its format is in doubt. | Give the client's format. It has three places only if no format that `known` allows reads it as thousands. |
| `1'500.000` or `1'500,000` | The apostrophe may mark millions, so its format is in doubt while `known` lists none. | List any format, and it's 1,500.00 if it fits. No format reads it as millions. |
| `Fr. –.50` or `-,50 €` | The dash may stand for 0, so its sign is in doubt. | If it's negative, give `negatives: [:leading_minus]`. If not, write the 0. |
| `50 Fr.–` or `12,50 kr.-` | The dash may stand for no cents, so its sign is in doubt. | If it's negative, give `negatives: [:trailing_minus]`. If not, take out the dash. |
| `12,-` or `12.--` under `dashes_are_zeros`, if `known` lists the trailing minus, or lists no style and another entry has one | The dash may be a minus, so its sign is in doubt. | Write out the zeros, and any minus after them. |
| `₹.500` or `₨.500` | It may be 500 rupees or fifty paise, so it's unreadable. | Rewrite it as `₹500` or `₹0.50`. |
| An entry with a tab anywhere between a minus and its digits | The dash may be an empty cell's, as when two columns are pasted together, so it's unreadable. | Read each column by itself. |

[NOTES.md](NOTES.md) has the finer rules, such as which doubt is named when several apply.

## Limits
**These can give a wrong figure with no warning,** so look for them in a new client's books. [tests/limits.tests](tests/limits.tests) shows each one.

### The wrong sign
| What happens | What you can do |
|-|-|
| CR is negative and DR is positive, as in a ledger. A bank statement means the reverse. | If the statement marks the money going out with DR, give `negatives: [:debit]` in `known`. |
| A card statement may mark only its payments, with CR. With `negatives: [:debit]`, `120.00`, `45.50` and `100.00 CR` are all positive, and add up to 265.50. | Leave `negatives` empty, or give `[:credit]`. The sum is then the 65.50 that's owed. |
| Amounts with no sign are positive, even beside `+500.00`, from an app that marks only the money coming in. | Put a minus on the unsigned amounts before you read them. No setting does that. |
| A dash that only closes or opens a figure is a minus in `¥500-`, `50 Fr. –`, `50 Fr–` and `Fr. – .50`. Under `dashes_are_zeros`, so is the first dash in `Rs.-500/-`. | Rewrite them as `¥500`, `50 Fr.`, `Fr. 0.50` and `Rs.500/-`. To find them, give the client's real style in `negatives`. They're then conflicts, unless that style is a minus on the same side. |
| A Swiss `–.50`, for plus fifty centimes, is minus 0.50 if `known` gives the leading minus as the only style. | Leave `negatives` empty, so that it's in doubt, or rewrite it as `0.50`. |
| Under `dashes_are_zeros`, `12.-` for minus twelve is plus 12.00, if nothing else shows a trailing minus. | Give `negatives: [:trailing_minus]`, so that it's in doubt, or rewrite it as `12.00-`. |
| A mainframe's `000000871R`, in cents, means minus 87.19, but it's read as plus 8.71 rand. | Give the client's currency in `currencies`, so that it's a conflict unless that's `R`, and rewrite it as `-8719`. |

### The wrong size
| What happens | What you can do |
|-|-|
| `0001,000`, `1500,000` and `1 500.000` are read with three places, as 1.00, 1,500.00 and 1,500.00, since no format groups digits that way. | Give the client's format in `formats`. With `[:comma_point]`, all three are conflicts. Then rewrite them without their marks. |
| `1'500.000`, for a million and a half, is 1,500.00 if `known` lists a format that it fits. | Leave `formats` empty, so that it's in doubt, and rewrite it as `1.500.000`. |
| If `known` is out of date, and still gives a decimal point, `1.000` for a thousand is 1.00. With only round figures, nothing conflicts. | Take any conflict as a reason to ask the client again. Read a new source with nothing known too, since `1.000` then never becomes 1.00. |
| `1.250` with three places is 1,250.00 beside a stray `12,50`, if no other entry shows a decimal point. | Give `formats: [:comma_point]`. Then it's 1.25, and the stray is a conflict. |
| `€.500`, `৳.500` and `₹ .500`, for five hundred, are 0.50, since the point is taken for a decimal mark. | Take out the point, as in `€500`. |
| `CR.50`, for a credit of fifty cents, is minus 50.00, since the point ends the word. The point in `DR.50` does too. | Rewrite it as `CR 0.50`. |
| `₹1.50 Cr`, for 1.50 crore, is minus 1.50, since `Cr` always means credit. | Write it out as `₹1,50,00,000`. Nothing in `known` makes `Cr` mean crore. |

### The wrong unit
| What happens | What you can do |
|-|-|
| A till's `123450`, for 1,234.50, is 123,450.00, and the column still agrees with its own total. | Set `figures_are_in_cents`. It's never guessed. |
| Under `figures_are_in_cents`, `12.00` or `12,-` for twelve euros is twelve cents. | Rewrite it as `1200`. |
| A cent is a hundredth in every currency. So under `figures_are_in_cents`, `KWD 1250` is 12.50 dinars and not 1,250 fils, and `JPY 500` is 5.00 yen. | Leave the setting off for yen. For dinars, take each value as a count of fils, and divide it by 1,000 and not 100. |

### The wrong rows
| What happens | What you can do |
|-|-|
| Headings like `TOP 10`, `ALL 2026` and `(1)` are amounts, since TOP and ALL are currencies, and parentheses are a sign. | List the headings in `skip_positions`. Giving the client's currency makes the first two conflicts, but not `(1)`. |
| Under `skip_blanks` and `:last_entry`, an empty total goes unnoticed if the last item happens to be the sum of the others. So `100.00`, `250.00`, `350.00` and a blank are two items and a total that agrees. | Get the total from the client, and give it as `:cents`. Or leave `skip_blanks` off and list the blank rows other than the total's, so that an empty total can't be checked. |
| Under `:last_entry`, if the total has no row, the last item is taken for it, and the values and the sum leave it out. An empty last line with no line break of its own isn't a row. | Book a column only if `check()` agrees. |

## What's proved, and what's tested
It's proved that the package never panics, unless memory runs out. It's also proved that nothing is rounded, that the order of the entries doesn't change how they're read, and that a column agrees only if it adds up to the cent. The vote, the conflicts and the rules that keep an entry in doubt are proved too, provided that each entry was parsed correctly. Much of that parsing is only tested, such as recognizing an entry's sign, its currency and the formats that it fits, and so is which doubt is named. No proof says that a client meant what the rules say, which is why there are [limits](#limits).

The claims are in [amounts.stet](amounts.stet) and in the laws, and [proved.stet](proved.stet) says where to find the law for each rule.

### Proved of any input
These hold of `read` and `read_lines`, with any settings.
- They always end, and nothing in the package panics, unless memory runs out.
- Each entry or line gets one reading, in its own place. The report is the one that you'd get by parsing each entry alone, counting the votes, and then ruling on each entry. Reading in batches or on several cores changes no answer, and `read_lines` agrees with `read`.
- Shuffling the entries changes neither the convention nor what's reported of each entry, so long as those at the positions to skip stay there. If only the items move, and not the total, it changes neither the sum nor whether the column agrees.
- Apart from its sign, a value is exactly what the entry's digits say, with the decimal mark of every surviving format, and counting cents under `figures_are_in_cents`. So nothing is rounded. But whether a mark before the first digit is a decimal mark, as in `.50` and not `Rs.50`, is only tested.
- An entry with no digits gets no value, and only one whose digits are all 0 becomes zero. The exception is under `dashes_are_zeros`, where an entry with no digits may be zero if it has a dash or `–.–`, and no other `-` or parenthesis.
- An entry with an ASCII `-` or a parenthesis never gets a positive value. Under `dashes_are_zeros`, that leaves out the dashes of an ending like `,-`, `.--` or `/-` straight after the last digit.
- `conflicts()` lists, in order, exactly the entries whose reading is a conflict.
- `all_cents()` gives the items' values in order if each has one, and otherwise names the first that has none. `sum()` is their exact sum, and fails only then, or if that's too large. The one exception is next.
- If an entry after the total was skipped only for being blank, both succeed exactly when the column agrees. Where nothing else stops them, they fail with `TotalMayBeMissing` and the total's position, and they do that for no other column.
- A column agrees exactly when every item has a value, and their sum is the stated total and isn't too large. Otherwise `check()` gives the sum and the total, or the first reason that applies. Stating a total changes no reading.
- An entry is skipped exactly when its position is listed, or `skip_blanks` is on and it's reported as blank with no settings. It's never a proof or a conflict, and what it holds changes no answer.
- `figures_are_in_cents` changes neither the convention nor which entries prove it or conflict with it. Each value becomes exactly a hundredth of what it was, or else unreadable if that's a fraction of a cent. No other reading changes, and nor does a total that you give.

### Proved, if each entry was parsed correctly
The parser looks at one entry, and finds that it's malformed, or else which formats it fits, its sign, its currency, and whether it's like `1'500.000`.
- A malformed entry is unreadable and has no vote. Every other entry that isn't skipped votes once. The rest of this list leaves out skipped entries.
- In each part, the survivors are exactly the candidates that fit the most entries. The candidates are the choices that `known` allows, except that DR can't be the negative if an entry has CR and `known` allows CR to be.
- An entry is converted only if every surviving format and sign style gives it the same value.
- A nonzero amount that they all agree on is converted, unless it's too large, it has a fraction of a cent, its currency isn't the only survivor, or one of the next six rules keeps it in doubt.
- While `known` allows a format that reads an entry like `1,000` as thousands, as an empty one does, no other entries can give it any other value, apart from its sign. No format reads `0001,000` or `1500,000` as thousands, so those can still be read with three decimal places.
- An entry like `1'500.000` has no value while `known` lists no format. That doubt changes no vote, proof or conflict.
- An entry like `–.50`, with a minus straight before the decimal mark, has no value unless `known` gives the leading minus as the only style.
- An entry like `50 Fr.–` has no value unless `known` gives the trailing minus as the only style. It votes, proves and conflicts as any trailing minus does.
- An entry like `12,-`, with dashes after the decimal mark and no other sign, has no value if `known` lists the trailing minus, or lists no style and an entry has one.
- An entry like `1,234` isn't converted while another needs a decimal mark that no survivor has. That other entry only counts if it fits a format that `known` allows.
- Entries with two different currency marks are never both converted.
- An entry is a conflict exactly when it fits none of the survivors in some part, and `proofs(part)` lists exactly those that fit them all and rule out another choice.

### Only tested
The rest of what the parser finds in one entry is only tested. A parser that refused every entry would meet the claims above. So the tests alone check these things:
- Which entries are blank or malformed, such as `12k` or one with a tab between its minus and its digits, and why.
- Which formats an entry fits. The rules for groups are proved, but finding each whole run of digits isn't, and nor is the table of each format's marks and group sizes.
- Which entries are like `1'500.000`.
- Which sign an entry has: CR and DR, a minus that isn't ASCII, where a minus stands, as in `–.50` or `50 Fr.–`, and that an entry with no sign isn't given one.
- Recognizing currencies, and spaces and apostrophes that aren't ASCII.
- That an entry with dashes for zeros reads and votes as if they were written out, and that a dash is zero only with padding and at most one currency.
- That two shortcuts are safe: parsing entries of the same shape alike, and trimming the padding from a long one.

Which part a doubt names is only tested too. The tests compare whole reports with a [plain parser](tests/plain.stet), on exhaustive, generated and mistyped entries, and on sources large enough to be cut into pieces. They also read back known amounts from made-up clients, and read amounts that the C library wrote.

The proofs are about the source code, and take std's claims and the compiler's vectors and threads on trust. So test/year_end.sh compares the built program with the plain parser on the whole year-end import and some long columns, on one core and several, with and without AVX-512.

Some indexes and ranges are still checked at run time, though they're proved never to fail. A program that adds the package proves that again for itself, which takes up to a minute the first time, and test/caller.sh checks that it can. That script also runs the examples on this page.

## Demo
The demo reads one amount on each line, and explains what it found.
```text
$ stet build demo/main.stet -o tmp/demo
$ cat demo/client.txt
1.234,50 €
2.500
87,10- €
12.50
0,125
n/a
$ tmp/demo < demo/client.txt
line 1: 123450 cents
line 2: in doubt: the source doesn't settle its number format
line 3: -8710 cents
line 4: in conflict: its number format isn't the source's
line 5: unreadable: it isn't a whole number of cents
line 6: unreadable: it has no digits

format: 1.234.567,89 (shown by lines 1, 2, 3, 5)
negative: 5- (shown by line 3)
currency: € (shown by lines 1, 3)
conflicts: line 4
```
Line 2 is in doubt because line 4 has a decimal point. Without line 4, it's 250000 cents.

## Speed
SIMD masks find an entry's marks, and the distances between them say which formats it fits. That's done once for each shape, such as `0.000,00-`. Later entries of that shape take one vector comparison, and one shuffle to gather their digits.

A source of more than about 1,500 entries is read on several cores, with the same results. `STET_CORES` limits how many.

A year-end import of 2,000 sources and 10 million amounts, with every proof and conflict listed, takes about 32 ms on four cores of an AMD EPYC, or 62 ms on one. Without AVX-512 it takes two to three times as long, and `read_lines` is then much faster than `read`. A report takes 9.5 bytes an entry.

| On one core | Time |
|-|-|
| An ordinary amount, even in a padded column | 3 to 6 ns |
| An entry in a column with many blanks and dashes, with the settings that skip or read them | 6 to 10 ns |
| Under `figures_are_in_cents` | 1 ns more, or up to 4 among many blanks |
| An amount with ragged padding, or with a fraction of a cent | 15 to 25 ns |
| One of 64 bytes or more after trimming, one with 15 digits or more before the decimal mark, or text that never repeats | 65 to 80 ns |
| A whole source of three entries | 0.8 µs |

To time the import, run `stet build bench/year_end.stet -o tmp/bench && tmp/bench`. bench/main.stet times what's in the table.
