# Reviews

## 2027-01-09, at efa25ae
**No bug found.**

### What was tried
A built caller was compared with a separate model in Python, which uses exact fractions and Python's calendar. The first two ran both with AVX-512 and with only AVX2.
- About 40 million fields in random layouts, comparing whole buffers, reports and pieces. They covered every conversion, stand-ins, each size of indicator, several buffers, refused rows and cleared batches. The values aimed at each storage's ends, ties between two floats, the calendar's ends, zero bytes and texts of about 32 KB and 64 KB.
- Every text of up to five characters from `019.-+e` and a space, and numerals of up to 26 characters with a stray mark at each place, in seven storages for numbers.
- 60,000 small layouts, against a byte-by-byte search for overlaps. Each refusal named two records that do collide.
- A 4.3 GB text, numerals and a date with 100 million digits, layouts that end at 2^56 bytes and beyond, and results with no columns. Ten million rows that all fail or are all shortened took under a second, in arrays of 1, 63 and 10 million records.
- README.md's two examples from another project, and the demo.

### For the owner to decide
Each of these is as README.md or NOTES.md says, but could hurt a user.
1. **A whole number can change without a warning in a float field.** The text "9007199254740993" is 9007199254740992 in `:float64`, and its row is `:ok`. From an int column, the same number fails as `:inexact`. So an id's safety depends on how the driver sends it. The text "16777217" and the `:decimal(2)` value 16777217.00 are both 16777216 in `:float32`, and `:ok`.
2. **A text that fits its field can still fail.** A text of 32,768 bytes in `:text(40000)` with an `:int16` indicator leaves zeros and fails as `:length_too_large`. `Plan.new` accepts that binding, so it only shows when such a row arrives.
3. **A stand-in doesn't save a row that has no indicator** (open question 1 in NOTES.md). A null in `:int16` with the stand-in -1 gets -1, but its row is `:failed`. A loop like README.md's first example would then skip everyone who has no department.
4. **"A number that doesn't fit is an error" is only tested for floats and numerals** that go to an integer or a decimal. Nor do the claims say what's in the field of a number that's written as text, not even a `:c_text`'s last zero. In a scratch copy, `Stage.convert_quickly` still proved when it staged only 0xff bytes and a length of 0 for those. The committed code was right in every case above.
