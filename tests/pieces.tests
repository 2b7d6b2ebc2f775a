import rowbind { Piece, Pieces, Storage }
import ./helpers { batch_of, deliver, untouched }

const x = untouched

test "each piece says how much is left, and leaves the rest of the buffer alone" {
  batch = batch_of(:text, [:text("first"), :text("Zoë K"), :text("last")])
  var pieces = try Pieces.open(batch, 1, 0), buffer = [x; 3]
  expect pieces.fetch(edit buffer) == Piece { size: 2, remaining: 4 } and buffer == ['Z', 'o', x]
  expect pieces.fetch(edit buffer) == Piece { size: 3, remaining: 1 } and buffer.utf8() == "ë "
  expect pieces.fetch(edit buffer) == Piece { size: 1, remaining: 0 } and buffer[0] == 'K'
  expect pieces.fetch(edit buffer) is none
}

type Small = Int where 1 <= it <= 9

test "a shortened field and its pieces add up to the text" (text: Text, width: Small, room: Small) {
  storage = each(Storage.text(width), Storage.c_text(width), Storage.bytes(width))
  delivered = deliver(:text, :text(text), storage)
  is_refused = storage is :c_text(_) and text.first_bytes(width - 1).has(0)
  kept = match delivered.trouble {
    _ if is_refused => 0
    some(:shortened(size, _)) => size
    else => text.size
  }

  batch = batch_of(:text, [:text(text)])
  var pieces = try Pieces.open(batch, 0, 0, start: kept), buffer = List.filled(room + 3, x)
  var joined: Text = try delivered.field[..kept].utf8()
  while pieces.fetch(edit buffer) is some(piece) { joined.add(try buffer[..piece.size].utf8()) }
  expect joined == text and delivered.indicator == if is_refused { -2 } else { text.size }
}

test "a buffer that can't hold the next character fails, and a larger one carries on" {
  batch = batch_of(:text, [:text("😀")])
  var pieces = try Pieces.open(batch, 0, 0), buffer = [x; 4]
  expect pieces.fetch(edit buffer[..each(0..4)]) fails :no_room
  expect pieces.fetch(edit buffer) == Piece { size: 4, remaining: 0 }
}

test "bytes can start and end anywhere" {
  batch = batch_of(:bytes, [:bytes("😀")])
  var pieces = try Pieces.open(batch, 0, 0, start: 1), buffer = [x]
  expect pieces.fetch(edit buffer) == Piece { size: 1, remaining: 2 } and buffer == [0x9f]
}

test "a null has no pieces, and a place that doesn't exist is refused" {
  batch = batch_of(:text, [:null, :text("é")])
  expect Pieces.open(batch, 0, 0) is none
  expect Pieces.open(batch, 1, 0, start: 2) is not none
  expect Pieces.open(batch, 1, 0, start: each(1, 3)) fails :bad_start
  expect Pieces.open(batch, 2, 0) fails :no_such_value
  expect Pieces.open(batch, 0, 1) fails :no_such_value
  numbers = batch_of(:int, [:int(1)])
  expect Pieces.open(numbers, 0, 0) fails :not_text_or_bytes
}

test "a piece of any size is exactly the next bytes" {
  source = List.filled_by(600, index => u8(index % 163))
  batch = batch_of(:bytes, [:bytes(source)])
  for size in 1..=source.size {
    var pieces = try Pieces.open(batch, 0, 0, start: source.size - size), buffer = [x; 601]
    expect pieces.fetch(edit buffer) == Piece { size, remaining: 0 }
    expect buffer[..size] == source.last_items(size) and buffer[size..].all(byte => byte == x)
  }
}

test "text that was shortened in a bytes field goes on in pieces" {
  delivered = deliver(:text, :text("Zoë K"), :bytes(3))
  :shortened(kept, _) = try delivered.trouble else panic("the text is too long for its field")
  batch = batch_of(:text, [:text("Zoë K")])
  var pieces = try Pieces.open(batch, 0, 0, start: kept), buffer = [x; 8]
  piece = try pieces.fetch(edit buffer)
  expect delivered.field[..kept] + buffer[..piece.size] == "Zoë K".bytes
}
