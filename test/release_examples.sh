#!/bin/sh
# Each of README.md's examples can be released, and prints what README.md shows.

. test/support/projects.sh

# Prints README.md's block of code number $2 in the language $1.
readme_block() {
  awk -v fence="\`\`\`$1" -v wanted="$2" '
    /^```/ { is_inside = $0 == fence && ++count == wanted; next }
    is_inside
  ' "$package/README.md"
}

for number in $(seq "$(grep -c '^```stet' README.md)"); do
  readme_block stet "$number" > "$scratch/example.stet"
  new_project "example_$number" "$scratch/example.stet"
  release_without_proofs
  out/main > printed
  readme_block text "$number" | diff - printed
done
