// Turns bindings into the regions of memory that they write, and refuses any that overlap.

import ./binding { BadBinding, Binding, Overlap, Target, Width }
import ./span { Span, are_apart, find_collision }

// The number of records in an application's array.
pub type Capacity = Size where it >= 1

// All the bytes that one field or one indicator takes up, over every record.
pub data Region { target: Target, buffer: Size, span: Span }

pub spec fn are_disjoint(regions: [Region]) -> Bool {
  every j in 0..regions.size {
    every i in 0..j {
      regions[i].buffer != regions[j].buffer or are_apart(regions[i].span, regions[j].span)
    }
  }
}

// Where one binding writes.
pub data Placement { field: Region, indicator: Region? }

pub inline fn Placement.each_region<E>(self, visit: fn(Region) fails E) fails E {
  visit(@field)
  if @indicator is some(own) { visit(own) }
}

// Whether a byte belongs to the field or the indicator in one of the first few records.
pub spec fn Placement.has(self, buffer: Int, at: Int, records: Int) -> Bool {
  (@field.buffer == buffer and @field.span.has(at, records))
    or (@indicator is some(own) and own.buffer == buffer and own.span.has(at, records))
}

// Lists each field, directly followed by its indicator if it has one.
pub fn regions_of(placements: [Placement]) -> List<Region> {
  claim result == all_regions(placements)

  var regions = List<Region>()
  for placement in placements { placement.each_region(own => regions.push(own)) }

  regions
}

spec fn all_regions(placements: [Placement]) -> [Region] {
  last = placements.last() else return []
  with_field = all_regions(placements[..placements.size - 1]) + [last.field]
  if last.indicator is some(own) { with_field + [own] } else { with_field }
}

// Returns a placement for each binding.
pub fn lay_out(bindings: [Binding], capacity: Capacity) -> List<Placement> fails BadBinding {
  claim if succeeds { are_disjoint(regions_of(result)) }

  placements = List.filled_by(bindings.size, index => place(bindings[index], index, capacity))
  if find_overlap(regions_of(placements)) is some(overlap) { fail :overlap(overlap) }
  placements
}

fn place(binding: Binding, index: Size, capacity: Capacity) -> Placement fails BadBinding {
  Binding { storage, offset, stride, buffer, .. } = binding
  field = region(:field(index), buffer, offset, stride, storage.width(), capacity)
  own = binding.indicator else return Placement { field, indicator: none }
  indicator = region(
    :indicator(index),
    own.buffer else buffer,
    own.offset,
    own.stride else stride,
    own.storage.width,
    capacity,
  )
  Placement { field, indicator }
}

fn region(
  target: Target,
  buffer: Size,
  offset: Size,
  stride: Size,
  width: Width,
  count: Capacity,
) -> Region fails BadBinding {
  if count > 1 and stride < width {
    fail :overlap(Overlap { first: target, first_record: 0, second: target, second_record: 1 })
  }

  if Size.of(i128(count - 1) * stride + offset + width) is none { fail :too_far(target) }

  // A lone record never uses its stride, so it may have any, even 0.
  span = Span { offset, stride: if count == 1 { width } else { stride }, width, count }
  Region { target, buffer, span }
}

fn find_overlap(regions: [Region]) -> Overlap? {
  claim (result is none) == are_disjoint(regions)

  for j, second in regions {
    for first in regions[..j] {
      if first.buffer != second.buffer { continue }
      (first_record, second_record) = find_collision(first.span, second.span) else continue
      return Overlap { first: first.target, first_record, second: second.target, second_record }
    }
  }

  none
}
