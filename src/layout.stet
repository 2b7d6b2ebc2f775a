// Turns bindings into the regions of memory that they write, and refuses any that overlap.

part proofs/layout

import ./binding { BadBinding, Binding, Overlap, Target, Width }
import ./span { Span, are_apart, collide, find_collision }
import ./specs/area { Area, avoids_both, field_of, indicator_of, is_layout }

// The number of records in an application's array.
pub type Capacity = Size where it >= 1

// All the bytes that one field or one indicator takes up, over every record.
pub data Region { target: Target, buffer: Size, span: Span }

// Whether the region is the first few records of an area. A lone record's stride doesn't matter.
pub spec fn Region.is_at(self, area: Area, records: Int) -> Bool {
  @buffer == area.buffer
    and @span.offset == area.offset
    and @span.width == area.width
    and @span.count == records
    and (@span.stride == area.stride or records == 1)
}

pub spec fn Region.bytes(self, buffers: [List<u8>], record: Int) -> [u8] {
  if @buffer < buffers.size { @span.bytes(buffers[@buffer], record) } else { [] }
}

// Where one binding writes.
pub data Placement { field: Region, indicator: Region? }

pub inline fn Placement.each_region<E>(self, visit: fn(Region) fails E) fails E {
  visit(@field)
  if @indicator is some(own) { visit(own) }
}

// Whether the placement is where the binding says.
pub spec fn Placement.follows(self, binding: Binding, records: Int) -> Bool {
  @field.is_at(field_of(binding), records)
    and if @indicator is some(own) {
      own.is_at(indicator_of(binding), records)
    } else {
      binding.indicator is none
    }
}

// Returns a placement for each binding.
pub fn lay_out(bindings: [Binding], capacity: Capacity) -> List<Placement> fails BadBinding {
  claim succeeds == is_layout(bindings, capacity)
  claim if succeeds {
    result.size == bindings.size and every index, placement in result {
      placement.follows(bindings[index], capacity) and placement.field.target == :field(index)
    }
  }

  var placements = List<Placement>()
  for index, binding in bindings { placements.push(place(binding, index, capacity)) }
  proof disjoint_is_layout(placements, bindings, capacity)
  if find_overlap(placements) is some(overlap) { fail :overlap(overlap) }
  placements
}

fn place(binding: Binding, index: Size, capacity: Capacity) -> Placement fails BadBinding {
  claim succeeds
    == (field_of(binding).is_sound(capacity) and indicator_of(binding).is_sound(capacity))
  claim if succeeds {
    result.follows(binding, capacity) and result.field.target == :field(index)
  }

  Binding { storage, offset, stride, buffer, .. } = binding
  field = region(:field(index), buffer, offset, stride, storage.width(), capacity)
  own = binding.indicator else return Placement { field, indicator: none }
  indicator = region(
    :indicator(index),
    own.buffer else buffer,
    own.offset,
    own.stride else stride,
    own.storage.width,
    capacity,
  )
  Placement { field, indicator }
}

fn region(
  target: Target,
  buffer: Size,
  offset: Size,
  stride: Size,
  width: Width,
  count: Capacity,
) -> Region fails BadBinding {
  spec area = Area { buffer, offset, stride, width }

  claim succeeds == area.is_sound(count)
  claim if succeeds { result.is_at(area, count) and result.target == target }

  if count > 1 and stride < width {
    fail :overlap(Overlap { first: target, first_record: 0, second: target, second_record: 1 })
  }

  if Size.of(i128(count - 1) * stride + offset + width) is none { fail :too_far(target) }

  // A lone record never uses its stride, so it may have any, even 0.
  span = Span { offset, stride: if count == 1 { width } else { stride }, width, count }
  Region { target, buffer, span }
}

fn find_overlap(placements: [Placement]) -> Overlap? {
  claim (result is none) == are_disjoint(placements)

  for index, placement in placements {
    Placement { field, indicator } = placement
    if find_overlap_with(placements[..index], field) is some(overlap) { return overlap }
    own = indicator else continue
    if find_overlap_with(placements[..index], own) is some(overlap) { return overlap }
    if overlap_of(field, own) is some(overlap) { return overlap }
  }

  none
}

fn find_overlap_with(placements: [Placement], region: Region) -> Overlap? {
  claim (result is none) == every placement in placements { placement.avoids(region) }

  for placement in placements {
    if overlap_of(placement.field, region) is some(overlap) { return overlap }
    own = placement.indicator else continue
    if overlap_of(own, region) is some(overlap) { return overlap }
  }

  none
}

inline fn overlap_of(first: Region, second: Region) -> Overlap? {
  claim (result is none) == first.avoids(second)

  if first.buffer != second.buffer { return none }
  (first_record, second_record) = try find_collision(first.span, second.span)
  Overlap { first: first.target, first_record, second: second.target, second_record }
}

pub spec fn Region.avoids(self, other: Region) -> Bool {
  opaque

  @buffer != other.buffer or are_apart(@span, other.span)
}

spec fn Placement.avoids(self, region: Region) -> Bool {
  @field.avoids(region) and if @indicator is some(own) { own.avoids(region) } else { true }
}

spec fn are_disjoint(placements: [Placement]) -> Bool {
  every j in 0..placements.size {
    (every i in 0..j { placements[i].avoids(placements[j].field) })
      and if placements[j].indicator is some(own) {
        placements[j].field.avoids(own) and every i in 0..j { placements[i].avoids(own) }
      } else {
        true
      }
  }
}
