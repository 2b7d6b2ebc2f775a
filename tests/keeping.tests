// Bindings as constants, as keys and in saved data. test/public_types.sh runs these from a user's
// project too.

import bytes { Bytes }
import codec
import json { Json }
import rowbind { Binding, StandIn }

data Saved is Json, Bytes { bindings: List<Binding> }

const id = Binding { column: 0, storage: :int32, offset: 0, stride: 16 }

const bindings: List<Binding> = [
  id,
  Binding { ..id, stand_in: StandIn.of(:float(2.5)) },
  Binding { ..id, stand_in: StandIn.of(:text("n/a")) },
]

test "bindings are constants and keys" { expect Set.of(bindings + bindings).keys() == bindings }

test "bindings are saved as JSON as they always were" {
  fields = `"column":0,"storage":"int32","offset":0,"stride":16,"buffer":0`
  stand_ins = ["", `,"stand_in":{"float_bits":4612811918334230528}`, `,"stand_in":{"text":"n/a"}`]
  saved = `{"bindings":[` + stand_ins.map(own => "\{{fields}{own}}").join(",") + "]}"
  expect json.try_decode<Saved>(saved) == Saved { bindings }
  expect json.encode(Saved { bindings }) == saved
}

test "bindings are saved as bytes as they always were" {
  saved = "81dfd3a307df27155d2173f385ac9b249d02c700e010e0c06119000000c12e381f000000000000044010"
    + "e0c06119000000c1d8f3436e2f6110e0c061190000"
  expect bytes.try_decode<Saved>(try codec.from_hex(saved)) == Saved { bindings }
  expect codec.hex(bytes.encode(Saved { bindings })) == saved
}

test "bindings that were saved before stand-ins still read back" {
  saved = try codec.from_hex("81dfd3a106df272173f385ac9b249d02c70010e0c061190000")
  expect bytes.try_decode<Saved>(saved) == Saved { bindings: [id] }
}
