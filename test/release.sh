#!/bin/sh
# The demo can be released from a project of its own, and so can a program that calls everything.

. test/support/projects.sh

new_project demo "$package/demo/main.stet"
cp "$package/demo/main.tests" src/
release_without_proofs
out/main > printed
stet run "$package/demo/main.stet" | diff - printed

sed '/^  claim /d' "$package/callers/every_call.stet" > "$scratch/every_call.stet"
new_project every_call "$scratch/every_call.stet"
release_without_proofs
test "$(out/main)" = "Bartholomew n/a"
