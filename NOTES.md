# Notes

## Rules that must always hold
1. An amount is never converted while the surviving conventions disagree about its value.
2. Nothing is rounded: an amount is read to the exact cent, with its sign, or not at all.
3. An unreadable entry never becomes zero or any other number, and no entry is dropped.
4. The order of the entries changes nothing but the order of the results, so long as the same entries are skipped, and the same one is the total. So reordering the items changes neither the sum nor whether the column agrees. The one exception is rule 10, for which it matters whether a blank is above or below the total.
5. The results are the same as a plain parser's.
6. Every entry that contradicts the chosen convention is reported, and isn't converted.
7. With no format in `known`, no other entries, however many, can shrink an amount a thousandfold. One like `1,000` or `1.000` never comes out as 1.00, and one like `1'500.000` never gets a value.
8. An amount whose minus may be only a dash never gets a value unless `known` gives that minus as the only negative style. That's the leading minus for an amount like `–.50`, and the trailing minus for one like `50 Fr.–`.
9. A column agrees only if every item has a value and they add up to the stated total, to the cent.
10. If an entry after the total was skipped only for being blank, the values and the sum are given only when the column agrees.
11. Only what the caller asked to skip is skipped, and what it holds changes no other answer.
12. Saying that figures are in cents never changes the convention, or which entries prove it or conflict with it.

## Other rules
- A cent is a hundredth in every currency, including the yen and the dinar. An amount can be up to 92,233,720,368,547,758.07 either way.
- Zeros after the cents are fine. Any other digit there makes the entry unreadable, but its marks still count as evidence, as do those of an amount that's too large. No other unreadable entry has a vote.
- The conventions that fit the most entries survive, and an entry that fits none of them is a conflict. A majority isn't enough for an amount such as `1,234`, which stays in doubt while any entry shows the other decimal mark. An entry that's malformed, or could go either way like `1.000`, doesn't show one.
- `1,234` doesn't rule out a decimal comma, though it would then be a fraction of a cent.
- An entry like `1,000` or `2.500` is read with three places only if no format that `known` allows reads it as thousands. Otherwise, if the surviving formats give it three places, it's in doubt about the format, even where it would be a fraction of a cent. A doubt that the vote leaves about its sign or its currency comes first. It votes, and counts as a proof or a conflict, like any other entry.
- While `known` lists no format, an entry with an apostrophe between its digits and exactly three digits after its decimal mark, like `1'500.000` or `1'500,000`, is in doubt about the format, even where it would be a fraction of a cent or too large. A conflict, or a doubt that the vote leaves about its sign or its currency, comes first. It votes, and counts as a proof or a conflict, like any other entry. Listing any format ends this doubt.
- When conventions tie, an entry that fits only some of them is in doubt. It's neither a proof nor a conflict.
- An entry that conflicts in one part still votes in the others.
- A currency is told by its spelling, so `$` and `USD` conflict. Which side it's on doesn't matter, and an entry with no currency fits any.
- A word or symbol that isn't a listed currency, CR or DR makes an entry unreadable, as in `12k` or `20%`. CR and DR may be in either case, on either side, and may end in a point.
- CR is negative and DR is positive, unless `known` says otherwise. In a source with DR and no CR, the DR amounts stay in doubt until `known` settles them.
- `Cr` always means credit, and never crore, so `₹1.50 Cr` is minus 1.50.
- The point in `CR.50` or `DR.50` ends the word, so `CR.50` is minus fifty, even beside `CR12.50`.
- `12.` and an entry with two signs are unreadable. So are a blank entry, a lone dash and `12,-`, unless a setting says otherwise. A plus sign fits every sign style.
- `.50` is fifty cents, but a point straight after a letter belongs to the word, so `Rs.50` is fifty rupees. `USD.50` and `R,50` are unreadable. 元 and 円 count as symbols, and not as letters.
- An entry with a point straight after `₹` or `₨` is unreadable and has no vote, as `USD.50` is. `₹,50` and `₹ .50` are fifty paise.
- An entry with any kind of minus straight before its decimal mark, like `Fr. –.50` or `-,50 €`, is in doubt about its sign. If `known` gives the leading minus as the only negative style, it's negative. A conflict or a doubt about the format comes first, but a doubt about the currency or a fraction of a cent doesn't. It votes, and counts as a proof or a conflict, as a leading minus does. `-0.50`, `-$.50` and `- .50` have an ordinary leading minus.
- An entry whose currency follows the number and ends in a point, with any kind of minus straight after that point, like `50 Fr.–` or `12,50 kr.-`, is in doubt about its sign, whatever the settings. If `known` gives the trailing minus as the only negative style, it's negative. This doubt ranks as the one for `–.50` does, so any doubt about the format that the entry would otherwise have comes first, as in `1'500.000 Fr.–`. It votes, and counts as a proof or a conflict, as a trailing minus does. `50 Fr. –`, `50 Fr–` and `50 €-` have an ordinary trailing minus.
- A lone 0 can't be the first group, so the comma in `0,125` is a decimal mark. Two or three zeros can be, so `00,125` and even `00,000` are like 1,234.
- A no-break, narrow or thin space counts as a space, a curly apostrophe as an apostrophe, and an en dash or U+2212 as a minus. A tab can pad an amount, but can't group its digits, or part them from a minus. Digits are ASCII.
- An entry with a tab anywhere between any kind of minus and its digits is unreadable and has no vote, whatever the settings. If it's malformed in another way too, that's the reason given. A tab beside any other sign is padding.
- `read_lines` skips a byte-order mark and accepts CR LF. A blank line is an entry, but a final line break doesn't start one.
- In `known`, an empty list allows anything. An entry that fits nothing that's allowed is a conflict, and doesn't dispute the decimal mark.

### Columns
- A skipped entry keeps its place. It has no value or vote, and is never a proof or a conflict. A position that's repeated, negative or past the end is ignored.
- Skipping blanks skips just the entries that would be reported as blank, which includes those of only no-break spaces.
- A total in the column is the last entry that isn't skipped, even if it's unreadable. It's read and votes like any other. Whether the column adds up never changes a reading.
- The items are the entries that are neither skipped nor the total. The values and the sum are theirs, and fail at the first that has no value. Positions are always those of the whole source.
- If the total is the last entry, a later one was skipped only for being blank, and the column doesn't agree, the values and the sum fail because the total may be missing, and name the entry that was taken for it. An item with no value comes first, and for the sum, so does being too large. A blank whose position is listed doesn't count, and nor do blanks in a column where everything is skipped. The readings and the check aren't affected.
- The sum of no items is 0. A sum beyond the largest amount either way is too large, but a running sum doesn't matter.
- A column that can't be checked gives the first reason that applies: there's no total, an item or the total has no value, or the sum is too large.

### When dashes stand for zeros
- A dash is any minus, or an em dash, which is still never a minus. The two dashes in an entry needn't be alike.
- One dash, `–.–` or `–,–`, with only padding and at most one currency, reads and votes as `0`, so it shows no decimal mark. With anything else, even a plus, it's unreadable for having no digits.
- Exactly one or two dashes after a point or comma that's straight after the last digit read and vote as `00`. If the entry is then unreadable, it's for the reason that it would have with `00`.
- Such an entry is in doubt about its sign if it has no other, and `known` lists the trailing minus, or lists no style and any voting entry has one, even one that's outvoted. That goes for `12,—` and `12,--` just as for `12,-`. A plus counts as a sign. Only a conflict or a doubt about the format comes first.
- A slash and exactly one dash straight after the last digit stand for `.00`, without that doubt. So `1.234/-`, `12.50/-` and `5,000/--` are unreadable.

### When figures are in cents
- Only the caller can say so. It's never guessed from the entries.
- An entry's value is a hundredth of what it would be otherwise, with the same sign. If that isn't a whole number of cents, the entry is unreadable, and still votes. So `12.00` and `12,-` are twelve cents, and `12.50` is unreadable, as a fraction of a cent.
- An entry that would otherwise be skipped, in doubt, in conflict or unreadable is just the same. So a figure above 92,233,720,368,547,758 is still too large, though a sum may be as large as ever.
- The values, the sum and the check use the new values. A total in the column is in cents, like its items, and one that the caller gives is taken as it is.
