# Notes

## Rules that must always hold
1. An amount is never converted while the surviving conventions disagree about its value.
2. Nothing is rounded: an amount is read to the exact cent, with its sign, or not at all.
3. An unreadable entry never becomes zero or any other number, and no entry is dropped.
4. The order of the entries changes nothing but the order of the results, so long as the same entries are skipped, and the same one is the total. So reordering the items changes neither the sum nor whether the column agrees. The one exception is rule 10, for which it matters whether a blank is above or below the total.
5. The results are the same as a plain parser's.
6. Every entry that contradicts the chosen convention is reported, and isn't converted.
7. With no format in `known`, no other entries, however many, can shrink an amount a thousandfold. One like `1,000` or `1.000` never comes out as 1.00, and one like `1'500.000` never gets a value.
8. An amount whose minus may be only a dash never gets a value unless `known` gives that minus as the only negative style. That's the leading minus for an amount like `–.50`, and the trailing minus for one like `50 Fr.–`.
9. A column agrees only if every item has a value and they add up to the stated total, to the cent.
10. If an entry after the total was skipped only for being blank, the values and the sum are given only when the column agrees.
11. Only what the caller asked to skip is skipped, and what it holds changes no other answer.
12. Saying that figures are in cents never changes the convention, or which entries prove it or conflict with it.

## Other rules
These are the rules that neither SPEC.md nor README.md gives.

### Which reason is named
A malformed entry is unreadable. Any other entry that gets no value has the first of these reasons that applies:
1. It conflicts in its format, or else in its sign, or else in its currency.
2. The vote leaves its format in doubt.
3. The vote leaves its sign in doubt, or it's like `12,-` where a minus may trail.
4. The vote leaves its currency in doubt. But if reason 6 applies too, the doubt about its sign is named.
5. It's like `1,000` or `1'500.000`, and its three places leave its format in doubt.
6. It's like `–.50` or `50 Fr.–`, and its dash leaves its sign in doubt.
7. It's unreadable for having a fraction of a cent, or for being too large.

### The vote
- An entry with a fraction of a cent still votes, as does one that's too large. No other unreadable entry has a vote.
- An entry that conflicts in one part still votes in the others.
- When conventions tie, an entry that fits only some of them is in doubt. It's neither a proof nor a conflict.
- A majority isn't enough for an amount such as `1,234`, which stays in doubt while any entry shows the other decimal mark. An entry that's malformed, or could go either way like `1.000`, doesn't show one.
- `1,234` doesn't rule out a decimal comma, though it would then be a fraction of a cent.
- An entry that's in doubt for reason 5 or 6 votes, and counts as a proof or a conflict, like any other. `–.50` does so as a leading minus, and `50 Fr.–` as a trailing one.
- In `known`, an empty list allows anything. An entry that fits nothing that's allowed is a conflict, and doesn't dispute the decimal mark.

### Numbers
- An amount can be up to 92,233,720,368,547,758.07 either way.
- Zeros after the cents are fine. Any other digit there makes the entry unreadable. So does a decimal mark with nothing after it, as in `12.`
- An entry is like `1'500.000` if it has an apostrophe between its digits, and exactly three digits after its decimal mark.
- A lone 0 can't be the first group, so the comma in `0,125` is a decimal mark. Two or three zeros can be, so `00,125` and even `00,000` are like 1,234.
- `.50` is fifty cents, but a point straight after a letter belongs to the word. So `Rs.50` is fifty rupees, `CR.50` is minus fifty even beside `CR12.50`, and `USD.50` and `R,50` are unreadable. 元 and 円 count as symbols, and not as letters.
- Any point straight after `₹` or `₨` makes an entry unreadable, but `₹,50` is fifty paise.

### Signs and currencies
- A minus or parentheses make an amount negative. A plus, like no sign, makes it positive, and fits every style. An entry with two signs is unreadable.
- CR is negative and DR is positive, unless `known` says otherwise. In a source with DR and no CR, the DR amounts stay in doubt until `known` settles them. Both may be in either case, on either side, and may end in a point.
- An entry is like `–.50` if it has any kind of minus straight before its decimal mark. `-0.50`, `-$.50` and `- .50` have an ordinary leading minus.
- An entry is like `50 Fr.–`, whatever the settings, if its currency follows the number and ends in a point, with any kind of minus straight after that point. `50 €-` has an ordinary trailing minus.
- A currency is told by its spelling, so `$` and `USD` conflict. Which side it's on doesn't matter, and an entry with no currency fits any.
- A word or symbol that isn't a listed currency, CR or DR makes an entry unreadable, as in `12k` or `20%`.

### Characters and lines
- A no-break, narrow or thin space counts as a space, a curly apostrophe as an apostrophe, and an en dash or U+2212 as a minus. Digits are ASCII.
- A tab can pad an amount, or part it from any sign but a minus. It can't group its digits.
- A tab between any kind of minus and its digits makes an entry unreadable whatever the settings. If the entry is malformed in another way too, that's the reason given.
- A blank entry, a lone dash and `12,-` are unreadable, unless a setting says otherwise.
- `read_lines` skips a byte-order mark and accepts CR LF. A blank line is an entry, but a final line break doesn't start one.

### Columns
- A position to skip that's repeated, negative or past the end is ignored. An entry of only no-break spaces counts as blank.
- A total in the column may be an unreadable entry. It's read and votes like any other. A total with no value stops the check, as an item with none does.
- Before the values or the sum fail because the total may be missing, they fail for an item with no value, and the sum for being too large. A column in which everything is skipped has no total to be missing.
- The sum of no items is 0. A sum beyond the largest amount either way is too large, but a running sum doesn't matter.

### When dashes stand for zeros
- A dash is any minus, or an em dash, which is never a minus. The two dashes in an entry needn't be alike.
- One dash, `–.–` or `–,–`, with only padding and at most one currency, reads and votes as `0`, so it shows no decimal mark. With anything else, even a plus, it's unreadable for having no digits.
- Exactly one or two dashes after a point or comma that's straight after the last digit read and vote as `00`. If the entry is then unreadable, it's for the reason that it would have with `00`.
- Such an entry, even `12,—` or `12,--`, is in doubt where a minus may trail, unless it has another sign. A plus counts as a sign. Any voting entry's trailing minus raises that doubt, even one that's outvoted, unless `known` lists a style.
- A slash and exactly one dash straight after the last digit stand for `.00`, without that doubt. So `1.234/-`, `12.50/-` and `5,000/--` are unreadable.

### When figures are in cents
- A figure is too large if it would be without the setting, which is above 92,233,720,368,547,758. A sum may still reach the largest amount.
