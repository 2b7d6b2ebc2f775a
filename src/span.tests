fn bytes_of(span: Span, record: Size) -> List<Int> {
  List.filled_by(span.width, byte => span.offset + record * span.stride + byte)
}

fn all_bytes(span: Span) -> Set<Int> {
  var bytes = Set<Int>()
  for record in 0..span.count { bytes.extend(bytes_of(span, record)) }
  bytes
}

type Small = Int where 1 <= it <= 24
type Narrow = Int where 1 <= it <= 3
data Shape { offset: Small, gap: Small, width: Narrow, count: Small }

fn Shape.span(self) -> Span {
  Span { offset: @offset - 1, stride: @width + @gap - 1, width: @width, count: @count }
}

test "a collision is found exactly when two spans share a byte" (first: Shape, second: Shape) {
  (a, b) = (first.span(), second.span())
  if find_collision(a, b) is some((i, j)) {
    expect i < a.count and j < b.count
    expect bytes_of(a, i).any(byte => bytes_of(b, j).has(byte))
  } else {
    expect not all_bytes(a).has_any(all_bytes(b))
  }
}

test "strides that drift together collide only if there are enough records" {
  a = Span { offset: 0, stride: 1001, width: 1, count: 501 }
  b = Span { offset: 500, stride: 1000, width: 1, count: 501 }
  expect find_collision(a, b) == (500, 500)
  expect find_collision(Span { ..a, count: 500 }, Span { ..b, count: 500 }) is none
}

test "a trillion records are checked without visiting them" {
  a = Span { offset: 0, stride: 16, width: 4, count: 1 << 40 }
  expect find_collision(a, Span { ..a, offset: 4, stride: 24 }) is none
  expect find_collision(a, Span { offset: a.end(), stride: (1 << 40) + 1, width: 4, count: 2 })
    is none
}
