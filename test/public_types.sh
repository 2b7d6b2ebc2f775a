#!/bin/sh
# A program that adds the package can print and log each of its types, and can still save bindings.

. test/support/projects.sh

# These hold or borrow a query's results, or the package's own state.
unprintable='Batch|Value|Plan|Cursor|Report|Pieces'

{
  echo 'import rowbind'
  echo 'fn main() {}'
  for type in $(sed -n 's/^pub type \([A-Za-z0-9]*\).*/\1/p' rowbind.stet | grep -Evx "$unprintable")
  do
    echo "pub fn show_$(echo "$type" | tr A-Z a-z)(value: rowbind.$type) {"
    echo '  Console.print("{value}")'
    echo '  Log.line("{value}")'
    echo '}'
  done
} > "$scratch/types.stet"

new_project public_types "$scratch/types.stet"
grep -q 'rowbind.Binding)' src/main.stet
stet check

as_user "$package/tests/keeping.tests" > src/main.tests
stet test
