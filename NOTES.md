# Notes

## Rules that must always hold
1. Bindings that would overlap in any row are refused before anything is written, and bindings that only interleave are accepted.
2. Bytes outside the bound fields are never touched.
3. A number that doesn't fit is an error. Whether it comes as a number or as text, it's never wrapped, clamped, cut or stored as some other number. Only a float field rounds.
4. Shortened text always reports its full length, and its pieces add up to the whole text.
5. A missing value is never passed off as a real one, and nothing of one person's row is left in the next person's record.
6. Every row is delivered once, in order, with a status of its own. Trouble in one row never spoils another, and a failed row's other fields are still delivered.
7. A text in a `:c_text` field, read up to its first zero byte, is the whole text if the field has no problem, and exactly the bytes reported as kept if it was shortened.
8. A date or time that's delivered is a real one, and is exactly the column's. It's never rolled over into another day, wrapped or cut, and one that's written as text reads back as the same moment.
9. Only a null gets its binding's stand-in. Every other value is delivered as it would be without one, even an empty one or one that fails.
10. A number that's bound to text is written whole if it fits, and otherwise fails as out of range. A decimal is written with all of its places, and a float with the fewest digits that read back the same. A float has an exponent only if its size is below 1e-6 or at least 1e21, so 1e20 needs 21 bytes.
11. A program that adds the package as README.md says can be released.

## Other rules
- A column may be bound several times, or not at all. A plan for one record accepts any stride.
- A number with a fraction, such as 2.5, doesn't fit an integer field (rule 3). A float with a fraction counts as the digits that it prints as, so 19.99 fits `:decimal(2)`.
- A number in text may have a sign, a point, an exponent and whitespace around it. Only a float field accepts "Infinity" and "NaN".
- In a float field, a decimal with places may round even if it's whole, as a number in text may. A number that would round to infinity or to zero is out of range, and a NaN loses its sign and payload.
- A decimal has at most 18 places, and its units fit an int64. A driver passes a wider one as text, and booleans as integers or text.
- Each piece of a text is UTF-8 by itself, with no terminator. An empty value has no pieces.
- A text whose year is 0000 or has five digits isn't a date. Only a count can be outside the calendar.
- A time that's any amount past a `:unix_time` field's last count, or before its first, is out of range, even if that's by less than one unit.
- A stand-in's length is never written, so it may be more than its indicator could say.
- A binding prints and logs as a record of all its fields. Its stand-in shows as the `Value` that it was made from, such as `float(2.5)` or `date(0)`. A text is quoted and escaped, and a stand-in that would take over 1,000 bytes to print is cut there, and ends in "...".
- A binding can be a constant or a key, and is saved by its fields. What any earlier version saved still reads back.
