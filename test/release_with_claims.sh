#!/bin/sh
# A program whose own claims rest on the package's can be released too. Its release has to find the
# package's proofs again, since `stet add` doesn't copy proofs/found/.

. test/support/projects.sh

new_project every_call "$package/test/programs/every_call.stet"
release
grep '^verdict: .* claims=all' out/main.report
test "$(out/main)" = "Bartholomew n/a"
