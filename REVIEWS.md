# Reviews

## 2027-01-09, at efa25ae
**No bug found.**

### What was tried
A built caller was compared with a separate model in Python, which uses exact fractions and Python's calendar. The first two ran both with AVX-512 and with only AVX2.
- About 40 million fields in random layouts, comparing whole buffers, reports and pieces. They covered every conversion, stand-ins, each size of indicator, several buffers, refused rows and cleared batches. The values aimed at each storage's ends, ties between two floats, the calendar's ends, zero bytes and texts of about 32 KB and 64 KB.
- Every text of up to five characters from `019.-+e` and a space, and numerals of up to 26 characters with a stray mark at each place, in seven storages for numbers.
- 60,000 small layouts, against a byte-by-byte search for overlaps. Each refusal named two records that do collide.
- A 4.3 GB text, numerals and a date with 100 million digits, layouts that end at 2^56 bytes and beyond, and results with no columns. Ten million rows that all fail or are all shortened took under a second, in arrays of 1, 63 and 10 million records.
- README.md's two examples from another project, and the demo.

### For the owner to decide
Each of these is as README.md or NOTES.md says, but could hurt a user.
1. **A whole number can change without a warning in a float field.** The text "9007199254740993" is 9007199254740992 in `:float64`, and its row is `:ok`. From an int column, the same number fails as `:inexact`. So an id's safety depends on how the driver sends it. The text "16777217" and the `:decimal(2)` value 16777217.00 are both 16777216 in `:float32`, and `:ok`.
2. **A text that fits its field can still fail.** A text of 32,768 bytes in `:text(40000)` with an `:int16` indicator leaves zeros and fails as `:length_too_large`. `Plan.new` accepts that binding, so it only shows when such a row arrives.
3. **A stand-in doesn't save a row that has no indicator** (open question 1 in NOTES.md). A null in `:int16` with the stand-in -1 gets -1, but its row is `:failed`. A loop like README.md's first example would then skip everyone who has no department.
4. **"A number that doesn't fit is an error" is only tested for floats and numerals** that go to an integer or a decimal. Nor do the claims say what's in the field of a number that's written as text, not even a `:c_text`'s last zero. In a scratch copy, `Stage.convert_quickly` still proved when it staged only 0xff bytes and a length of 0 for those. The committed code was right in every case above.

## 2027-01-09, at 6d56ff4
**Two bugs found,** both in using the package from another project. No fetch gave a wrong answer.

### Bugs
1. **A program that adds the package can't be released.**
   - Input: in a new project, run `stet add PATH local/rowbind`, save README.md's first example as main.stet, and run `stet release main.stet -o out`.
   - Right answer: a release. SPEC.md asks for "a package that other programs import", and these are README.md's own steps. They pass with the package at 1e3d628, before dates.
   - What it did: after about a minute, `release: FAILED: the claim at deps/local.rowbind/src/date_parsing.stet:31 isn't proved`, with 52 more claims held up by it. The example has no dates. It fails at f203868 too, before stand-ins.
   - README.md's second example and the demo fail in the same way in a project of their own, and so does the first in a `stet new DIR tool` project, where `stet prove` fails too. `--fresh`, `--thorough`, another scope and a copy of the package's proofs/found/ didn't help.
   - The gate doesn't show it. In the package's own folder, `stet prove --thorough --fresh`, `stet release` and the demo's release all pass. So do `stet run`, `stet build` and `stet prove deps` in the other project.
2. **A program that prints a binding no longer builds, though it has no stand-in.**
   - Input:
     ```stet
     import local/rowbind { Binding }

     fn main() {
       id = Binding { column: 0, storage: :int32, offset: 0, stride: 16 }
       Console.print("{id}")
     }
     ```
   - Right answer: it builds and prints the binding. TICKET.md says "Programs that make bindings without a stand-in need no edit". With the package at f203868 it prints `Binding { column: 0, storage: int32, offset: 0, stride: 16, indicator: none, buffer: 0 }`.
   - What it did: ``error: not-printable: A `local/rowbind.Binding` can't be interpolated``. It's also an error to log a binding, or to print a list of them or a record that has one.
   - A failure that holds a binding still builds, but loses its details without warning. If `main` ends with `fail Refused { binding: id }`, it used to log the whole binding, and now logs only `error: Refused`.

### What was tried
The last review compared values and layouts with a model, so this one looked at the package from a user's project.
- About 20 small programs with no stand-in, against the package before and after stand-ins. Bindings still work as constants, in arrays and tables, and as keys. Those that were saved as JSON or bytes still read back.
- One caller with 19 million fields in random layouts, as a plain, `--dev`, `--min`, `--no-avx512` and Wasm build, and as a release from inside a copy of the package. All gave the same bytes, problems and pieces. So did JavaScript on the first tenth, and valgrind found nothing in a short run. arm64 couldn't be built here.
- In that caller, four tasks shared each batch, in arrays of 1 to 300 records, and always agreed (Wasm ran them in turn). Six million floats and decimals were written as text, and read back the same.
- Both benchmarks before and after stand-ins. Bindings without one kept their speed, and a stand-in costs about what README.md says.
- Filling and refilling a batch with up to 1 GB, in texts of 5 bytes to 10 MB. Ten million shortened fields in 1 to 2,000 columns. Plans for a billion records with unlike strides. None took much over a second.

### For the owner to decide
The last review's four points still stand, and there's one more.

5. **Three other kinds of program with no stand-in need an edit since f203868.** They may be a fair price for the feature, but neither README.md nor NOTES.md mentions them.
   - A `match` that lists every case of `BadBinding` now misses two.
   - A pattern that lists every field of a `Binding` now misses one.
   - A `Binding` is no longer `Plain`, so `copy_from` on a list of them is refused, as is passing one for a `T: Plain`.
