#!/bin/sh
# A program whose own claims rest on the package's can be released too. Its release has to find the
# package's proofs again, since `stet add` doesn't copy proofs/found/.

. test/support/projects.sh

new_project every_call "$package/callers/every_call.stet"
release

# It would show nothing if the release had only proved the program's own claims.
proved=$(sed -n 's/^Proved  *\([0-9]*\) claims.*/\1/p' out/main.report)
test "$proved" -gt "$(grep -c '^  claim ' src/main.stet)"
test "$(out/main)" = "Bartholomew n/a"
