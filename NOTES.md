# Notes

## Open questions
- SPEC.md names no database or wire format. So a driver hands its rows over in a `Batch`, and the package does no I/O. Should it also read some protocol's rows directly?
- Does 2.5 "fit" an integer? Here it doesn't, and is an error. ODBC would store 2 with a warning.

## Rules that must always hold
1. Bindings that would overlap in any row are refused before anything is written, and bindings that only interleave are accepted.
2. Bytes outside the bound fields are never touched.
3. A number that doesn't fit is an error. It's never wrapped, clamped or cut.
4. Shortened text always reports its full length, and its pieces add up to the whole text.
5. A missing value is never passed off as a real one, and nothing of one person's row is left in the next person's record.
6. Every row is delivered once, in order, with a status of its own. Trouble in one row never spoils another.
