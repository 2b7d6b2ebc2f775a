// Chooses how a column's values become a field's bytes.

import ./batch { Kind }
import ./binding { Storage }
import ./numbers { Limits }

pub type Conversion = integer(Limits) | string(room: Size, is_text: Bool)

// Returns none if the column can't be bound to that storage.
pub fn choose(kind: Kind, storage: Storage) -> Conversion? {
  match (kind, storage) {
    (:text, :text(width)) => :string(width, true)
    (:text, :c_text(width)) => :string(width - 1, true)
    (:text | :bytes, :bytes(width)) => :string(width, false)
    (:int, _) => :integer(try limits_of(storage))
    else => none
  }
}

table limits_of(storage: Storage) -> Limits? {
  :int8   => Limits { low: -0x80, high: 0x7f }
  :int16  => Limits { low: -0x8000, high: 0x7fff }
  :int32  => Limits { low: -0x8000_0000, high: 0x7fff_ffff }
  :int64  => Limits { low: Int.min_value(), high: 0x7fff_ffff_ffff_ffff }
  :uint8  => Limits { low: 0, high: 0xff }
  :uint16 => Limits { low: 0, high: 0xffff }
  :uint32 => Limits { low: 0, high: 0xffff_ffff }
  :uint64 => Limits { low: 0, high: 0xffff_ffff_ffff_ffff }
  else    => none
}
