// Asks the processor for the next page's text while this page is being delivered. Long values leave
// gaps between the bytes that a fetch reads, so the processor can't guess where they are.

import ./arena { start_of }
import ./batch { Batch, arena_of, page_of, page_size }

pub type Lookahead { bytes: [u8], handles: [u64], share: Size }

// Covers the page that begins at `row`, in this many calls of `advance`. It does nothing if no page
// does.
pub inline fn Lookahead.new(batch: Batch, row: Size, calls: Size) -> Lookahead {
  if row % page_size == 0 and row < batch.size and calls > 0 {
    for chunk in page_of(batch, row) {
      // A row's other text follows that of its first column.
      if chunk.kind is :text | :bytes {
        return Lookahead {
          bytes: arena_of(batch).bytes,
          handles: chunk.cells,
          share: page_size.ceil_div(calls),
        }
      }
    }
  }

  Lookahead { bytes: [], handles: [], share: 0 }
}

// Asking for all the rows at once would stall, since only a few requests can be under way.
pub inline fn Lookahead.advance(edit self) {
  count = min(@share, @handles.size)
  for handle in @handles[..count] {
    @bytes.prefetch(start_of(handle))
    @bytes.prefetch(start_of(handle) + 64)
  }

  @handles = @handles[count..]
}
