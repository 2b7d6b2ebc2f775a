// Reads one oversized value in pieces, through a buffer of any size.

import ./batch { Batch, arena_of, datum_at, kinds_of, page_of, page_size }
import ./copying { copy_piece }
import ./specs/rules { can_cut, is_best_cut }
import ./strings { fitting_size }

pub type PieceError = no_such_value | not_text_or_bytes | bad_start | no_room

PieceError is Shown {
  fn text(self) -> Text {
    match self {
      :no_such_value => "the batch has no such row or column"
      :not_text_or_bytes => "only text and bytes can be read in pieces"
      :bad_start => "the start is past the value's end, or inside a character"
      :no_room => "the buffer is too small for the next character or byte"
    }
  }
}

// The buffer's first `size` bytes were filled, and the value has `remaining` more.
pub data Piece { size: Size, remaining: Size }

pub type Pieces { rest: [u8], is_text: Bool }

// Begins at byte `start` of a value, or returns none if it's null. To go on from a shortened field,
// start at the size that was kept.
pub fn Pieces.open(batch: Batch, row: Size, column: Size, start: Size = 0) -> Pieces?
    fails PieceError {
  spec datum = datum_at(batch, row, column)
  spec has_text = kinds_of(batch).get(column) == :text
  spec has_bytes = kinds_of(batch).get(column) == :bytes

  claim if succeeds and result is some(pieces) {
    datum is :string(whole)
      and start <= whole.size
      and pieces.rest == whole[start..]
      and pieces.is_text == has_text
  } else {
    fails or datum is :null
  }

  // It can start wherever the value can be cut.
  claim succeeds
    == (row < batch.size and (has_text or has_bytes) and match datum {
      :string(whole) => can_cut(whole, start, has_text)
      else => true
    })

  kind = kinds_of(batch).get(column) else fail :no_such_value
  if row >= batch.size { fail :no_such_value }
  if kind is not :text | :bytes { fail :not_text_or_bytes }
  chunk = page_of(batch, row)[column]
  if chunk.is_null(row % page_size) { return none }

  value = arena_of(batch).get(chunk.cells[row % page_size])
  is_text = kind is :text
  if start > value.size or fitting_size(value, start, is_text) != start { fail :bad_start }
  Pieces { rest: value[start..], is_text }
}

// Copies the next piece to the start of the buffer, or returns none if there are no more. Each
// piece of a text is UTF-8 by itself, so a buffer for text should have at least 4 bytes.
pub inline fn Pieces.fetch(edit self, edit buffer: [u8]) -> Piece? fails PieceError {
  // A piece is never empty, is exactly the next bytes, and is all that's written.
  claim if succeeds and result is some(piece) {
    piece.size >= 1
      and piece.remaining == @rest.size
      and buffer[..piece.size] + @rest == old @rest
      and buffer[piece.size..] == (old buffer)[piece.size..]
  } else {
    buffer == old buffer and @rest == old @rest
  }

  claim if succeeds and result is some(piece) {
    is_best_cut(old @rest, piece.size, buffer.size, @is_text)
  }

  claim @is_text == old @is_text
  claim if succeeds { (result is none) == (old @rest).is_empty() }
  claim if buffer.size >= 4 { succeeds }

  if @rest.is_empty() { return none }
  size = fitting_size(@rest, buffer.size, @is_text)

  // An empty piece would keep the caller's loop going forever.
  if size == 0 { fail :no_room }
  copy_piece(edit buffer[..size], @rest[..size])
  @rest = @rest[size..]
  Piece { size, remaining: @rest.size }
}
