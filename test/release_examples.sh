#!/bin/sh
# Each of README.md's examples can be released, and prints what README.md shows. The first
# also runs by the commands that README.md gives.

. test/support/projects.sh

# Prints README.md's block of code number $2 in the language $1.
readme_block() {
  awk -v fence="\`\`\`$1" -v wanted="$2" '
    /^```/ { is_inside = $0 == fence && ++count == wanted; next }
    is_inside
  ' "$package/README.md"
}

for number in $(seq "$(grep -c '^```stet' README.md)"); do
  readme_block stet "$number" > "$scratch/example.stet"
  new_project "example_$number" "$scratch/example.stet"
  release_without_proofs
  out/main > printed
  readme_block text "$number" | diff - printed
done

echo "== commands"
mkdir "$scratch/commands"
cd "$scratch/commands"
eval "$(readme_block sh 1 | sed 's|path/to/rowbind|"$package"|')" > /dev/null
readme_block stet 1 > src/main.stet
eval "$(readme_block sh 2)" > printed
readme_block text 1 | diff - printed
