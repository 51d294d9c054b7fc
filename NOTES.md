# Notes

## Open questions
- **Is CR negative?** SPEC.md doesn't say. It's read as in a ledger: CR is negative and DR is positive. A bank statement means the opposite, so its caller has to pass `negatives: [:debit]`. A source with DR and no CR could be either kind, so its DR amounts stay in doubt. `Cr` always means credit, and never crore.
- **What if no convention fits every entry?** Those that fit the most entries survive, and an entry that fits none of them is a conflict, which isn't converted. A majority isn't enough for an amount such as 1,234, where a wrong guess is out by a factor of 1,000. That stays in doubt while any entry shows the other decimal mark.
- **Does 1,234 rule out a decimal comma, since it would be a fraction of a cent?** No, or SPEC.md's own example would never be in doubt.

## Rules that must always hold
1. An amount is never converted while the surviving conventions disagree about its value.
2. Nothing is rounded: an amount is read to the exact cent, with its sign, or not at all.
3. An unreadable entry never becomes zero or any other number, and no entry is dropped.
4. The order of the entries changes nothing but the order of the results.
5. The results are the same as a plain parser's.
6. Every entry that contradicts the chosen convention is reported, and isn't converted.

## Other rules
- A cent is a hundredth in every currency, including the yen and the dinar. An amount can be up to 92,233,720,368,547,758.07 either way.
- Zeros after the cents are fine. Any other digit there makes the entry unreadable, but its marks still count as evidence, as do those of an amount that's too large. No other unreadable entry has a vote.
- When conventions tie, an entry that fits only some of them is in doubt. It's neither a proof nor a conflict.
- An entry that conflicts in one part still votes in the others.
- A currency is told by its spelling, so `$` and `USD` conflict. Which side it's on doesn't matter, and an entry with no currency fits any.
- A word or symbol that isn't a listed currency, CR or DR makes an entry unreadable, as in `12k` or `20%`. CR and DR may be in either case, on either side, and may end in a point.
- A blank entry, a lone dash, `12.`, `12,-` and an entry with two signs are unreadable. A plus sign fits every sign style.
- `.50` is fifty cents, but a point straight after a letter belongs to the word, so `Rs.50` is fifty rupees.
- A lone 0 can't be the first group, so the comma in `0,125` is a decimal mark.
- A no-break, narrow or thin space counts as a space, a curly apostrophe as an apostrophe, and an en dash or U+2212 as a minus. A tab can pad an amount, but can't group its digits. Digits are ASCII.
- `read_lines` skips a byte-order mark and accepts CR LF. A blank line is an entry, but a final line break doesn't start one.
- In `known`, an empty list allows anything. An entry that fits nothing that's allowed is a conflict, and doesn't dispute the decimal mark.
