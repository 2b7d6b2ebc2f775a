#!/bin/sh
# A program that adds the package as README.md says can be released.

. test/support/projects.sh

# Prints README.md's block of code number $2 in the language $1.
readme_block() {
  awk -v fence="\`\`\`$1" -v wanted="$2" '
    /^```/ { is_inside = $0 == fence && ++count == wanted; next }
    is_inside
  ' "$package/README.md"
}

readme_block stet 1 > "$scratch/example.stet"
new_project first_example < "$scratch/example.stet"
release
out/main > printed
diff - printed <<'END'
id 1
row 0, column 1: only 8 of 11 bytes fit
mew
row 1, column 0: the number is out of the field's range
END
