#!/bin/sh
# A program that adds the package as README.md says can be released. If it has no claims of its
# own, its release doesn't even try the package's, so no search for a proof can stop it.

. test/support/projects.sh

# Prints README.md's block of code number $2 in the language $1.
readme_block() {
  awk -v fence="\`\`\`$1" -v wanted="$2" '
    /^```/ { is_inside = $0 == fence && ++count == wanted; next }
    is_inside
  ' "$package/README.md"
}

release_without_proofs() {
  release
  grep '^claims: [0-9]*, not proved here' out/main.report || {
    echo "The release proved the package's claims again. Is a \`proved require\` on a \`pub\` function?"
    exit 1
  }
}

for number in $(seq "$(grep -c '^```stet' README.md)"); do
  readme_block stet "$number" > "$scratch/example.stet"
  new_project "example_$number" "$scratch/example.stet"
  release_without_proofs
  out/main > printed
  readme_block text "$number" | diff - printed
done

new_project demo "$package/demo/main.stet"
cp "$package/demo/main.tests" src/
release_without_proofs
out/main > printed
stet run "$package/demo/main.stet" | diff - printed

sed '/^  claim /d' "$package/test/programs/every_call.stet" > "$scratch/every_call.stet"
new_project every_call "$scratch/every_call.stet"
release_without_proofs
test "$(out/main)" = "Bartholomew n/a"
