# Notes

## Open questions
None.

## Rules that must always hold
1. Bindings that would overlap in any row are refused before anything is written, and bindings that only interleave are accepted.
2. Bytes outside the bound fields are never touched.
3. A number that doesn't fit is an error. It's never wrapped, clamped or cut, and only a float field rounds.
4. Shortened text always reports its full length, and its pieces add up to the whole text.
5. A missing value is never passed off as a real one, and nothing of one person's row is left in the next person's record.
6. Every row is delivered once, in order, with a status of its own. Trouble in one row never spoils another.
7. A text in a `:c_text` field, read up to its first zero byte, is the whole text if the field has no problem, and exactly the bytes reported as kept if it was shortened.
8. A numeral is never stored in an integer or decimal field as some other number.
9. A date or time that's delivered is a real one, and is exactly the column's. It's never rolled over into another day, wrapped or cut.
10. A date or timestamp that's written as text reads back as the same moment.
11. Only a null gets its binding's stand-in. Every other value is delivered as it would be without one, even an empty one or one that fails.
12. A stand-in changes nothing for any other binding: neither its answers nor its speed.
13. A number that's bound to text is written whole if it fits, and is otherwise an error.
14. A program that adds the package as README.md says can be released.

## Other rules
- Every buffer must have room for the plan's whole capacity, even if fewer rows are left. Records after the last row keep what they had.
- A failed row's other fields are still delivered.
- A column may be bound several times, or not at all. A plan for one record accepts any stride.
- An indicator is a little-endian int32 with its field's stride and buffer, unless it says otherwise.
- A number whose text doesn't fit its field is out of range. A decimal is written with all of its places, and a float with the fewest digits that read back the same. A float has an exponent only if its size is below 1e-6 or at least 1e21, so 1e20 needs 21 bytes.
- A number with a fraction, such as 2.5, doesn't fit an integer field, and is an error.
- A number in text may have a sign, a point, an exponent and whitespace around it. Only a float field accepts "Infinity" and "NaN".
- A decimal with places may round in a float field even if it's whole, as a numeral may.
- A number that a float field would round to infinity or to zero is out of range. A NaN loses its sign and payload.
- A float with a fraction counts as the digits that it prints as, so 19.99 fits `:decimal(2)`.
- A decimal has at most 18 places, and its units fit an int64. A driver passes a wider one as text, and booleans as integers or text.
- Each piece of a text is UTF-8 by itself, with no terminator. An empty value has no pieces.
- A text whose year is 0000 or has five digits isn't a date. Only a count can be outside the calendar.
- A timestamp that's written as text has its time even at midnight, so it needs at least 19 bytes.
- A time that's any amount past a `:unix_time` field's last count, or before its first, is out of range, even if that's by less than one unit.
- A null with no indicator fails its row, though its field gets the stand-in. Nothing else would tell it from a real value (rule 5).
- A stand-in that would fail or be shortened is refused when the bindings are checked, with the problem that the value would have had. A null has no full length to report and no pieces (rule 4).
- A stand-in's length is never written, so it may be more than its indicator could say.
- A binding prints and logs as a record of all its fields. Its stand-in shows as the `Value` that it was made from, such as `float(2.5)` or `date(0)`. A text is quoted and escaped, and a stand-in that would take over 1,000 bytes to print is cut there, and ends in "...".
- A binding can be a constant or a key, and is saved by its fields. What any earlier version saved still reads back.
