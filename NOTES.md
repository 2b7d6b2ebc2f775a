# Notes

## Open questions
1. A text can lie less than one unit past a `:unix_time` field's largest count, as "2262-04-11 23:47:16.8547758071" does in `:unix_time(9)`. Is that out of range, or finer than the field? For now it's out of range, since the value itself is beyond the largest count and that problem comes first. The same goes for one just below the smallest.

## Rules that must always hold
1. Bindings that would overlap in any row are refused before anything is written, and bindings that only interleave are accepted.
2. Bytes outside the bound fields are never touched.
3. A number that doesn't fit is an error. It's never wrapped, clamped or cut, and only a float field rounds.
4. Shortened text always reports its full length, and its pieces add up to the whole text.
5. A missing value is never passed off as a real one, and nothing of one person's row is left in the next person's record.
6. Every row is delivered once, in order, with a status of its own. Trouble in one row never spoils another.
7. A text in a `:c_text` field, read up to its first zero byte, is the whole text if the field has no problem, and exactly the bytes reported as kept if it was shortened.
8. A numeral is never stored in an integer or decimal field as some other number.
9. A date or time that's delivered is a real one, and is exactly the column's. It's never rolled over into another day, wrapped or cut.
10. A date or timestamp that's written as text reads back as the same moment.

## Other rules
- Every buffer must have room for the plan's whole capacity, even if fewer rows are left. Records after the last row keep what they had.
- A failed row's other fields are still delivered.
- A column may be bound several times, or not at all. A plan for one record accepts any stride.
- An indicator is a little-endian int32 with its field's stride and buffer, unless it says otherwise.
- A number that's bound to text is written whole, or is out of range. A decimal is written with all of its places, and a float with the fewest digits that read back the same. A float has an exponent only if its size is below 1e-6 or at least 1e21, so 1e20 needs 21 bytes.
- A number with a fraction, such as 2.5, doesn't fit an integer field, and is an error.
- A number in text may have a sign, a point, an exponent and whitespace around it. Only a float field accepts "Infinity" and "NaN".
- A number that a float field would round to infinity or to zero is out of range. A NaN loses its sign and payload.
- A float with a fraction counts as the digits that it prints as, so 19.99 fits `:decimal(2)`.
- A decimal has at most 18 places, and its units fit an int64. A driver passes a wider one as text, and booleans as integers or text.
- Each piece of a text is UTF-8 by itself, with no terminator. An empty value has no pieces.
- A text whose year is 0000 or has five digits isn't a date. Only a count can be outside the calendar.
- A timestamp that's written as text has its time even at midnight, so it needs at least 19 bytes.
