#!/bin/sh
# A program that adds the package can print and log its bindings.

. test/support/projects.sh

fields='column: 0, storage: int32, offset: 0, stride: 16, indicator: none, buffer: 0'
id="Binding { $fields, stand_in: none }"
indicator='Indicator { offset: 4, storage: int16, stride: some(2), buffer: none }'
name="Binding { column: 1, storage: c_text(8), offset: 8, stride: 16,\
 indicator: some($indicator), buffer: 3, stand_in: none }"

new_project printing "$package/callers/printing.stet"
stet build --dev -o program
status=0
./program > printed 2> logged || status=$?
test "$status" = 1

diff - printed <<END
$id
[$id, $name]
Named { name: "id", binding: $id }
Binding { $fields, stand_in: some(int(-1)) }
Binding { $fields, stand_in: some(int(0)) }
Binding { $fields, stand_in: some(date(0)) }
Binding { $fields, stand_in: some(timestamp(0)) }
Binding { $fields, stand_in: some(decimal(1999)) }
Binding { $fields, stand_in: some(float(2.5)) }
Binding { $fields, stand_in: some(float(0)) }
Binding { $fields, stand_in: some(float(-0)) }
Binding { $fields, stand_in: some(text("n/a")) }
Binding { $fields, stand_in: some(text("two\x0alines")) }
Binding { $fields, stand_in: some(bytes([0, 255])) }
END

# The line after these says where the program failed.
head -n 2 logged > messages
diff - messages <<END
can't use $name
error: Refused { binding: $id }
END
