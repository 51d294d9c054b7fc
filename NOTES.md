# Notes

## Open questions
- **Is CR negative?** SPEC.md doesn't say. It's read as in a ledger: CR is negative and DR is positive. A bank statement means the opposite, so its caller has to pass `negatives: [:debit]`. A source with DR and no CR could be either kind, so its DR amounts stay in doubt. `Cr` always means credit, and never crore.
- **What if no convention fits every entry?** Those that fit the most entries survive, and an entry that fits none of them is a conflict, which isn't converted. A majority isn't enough for an amount such as 1,234, where a wrong guess is out by a factor of 1,000. That stays in doubt while any entry shows the other decimal mark.
- **Does 1,234 rule out a decimal comma, since it would be a fraction of a cent?** No, or SPEC.md's own example would never be in doubt.

## Rules that must always hold
1. An amount is never converted while the surviving conventions disagree about its value.
2. Nothing is rounded: an amount is read to the exact cent, with its sign, or not at all.
3. An unreadable entry never becomes zero or any other number, and no entry is dropped.
4. The order of the entries changes nothing but the order of the results.
5. The results are the same as a plain parser's.
6. Every entry that contradicts the chosen convention is reported, and isn't converted.
