// Ties the regions that the code works with to the areas that the caller named.

part of layout

// Two regions share a byte exactly when their areas do.
pub proof fn same_avoidance(a: Region, b: Region, a_area: Area, b_area: Area, records: Int) {
  require a.is_at(a_area, records), b.is_at(b_area, records)
  claim a.avoids(b) == a_area.avoids(b_area, records)
}

// The same, for a field and its indicator together.
proof fn same_avoidance_of_both(
  a: Placement,
  b: Region,
  binding: Binding,
  area: Area,
  records: Int,
) {
  require a.follows(binding, records), b.is_at(area, records)
  claim a.avoids(b) == avoids_both(area, binding, records)

  same_avoidance(a.field, b, field_of(binding), area, records)

  // An indicator may meet the region even where its field doesn't.
  if a.indicator is some(own) { same_avoidance(own, b, indicator_of(binding), area, records) }
}

proof fn disjoint_is_layout(placements: [Placement], bindings: [Binding], records: Int) {
  require placements.size == bindings.size
  require every index, binding in bindings {
    placements[index].follows(binding, records)
      and field_of(binding).is_sound(records)
      and indicator_of(binding).is_sound(records)
  }

  claim are_disjoint(placements) == is_layout(bindings, records)

  // Each field against the bindings before it.
  prove every j in 0..bindings.size {
    every i in 0..j {
      placements[i].avoids(placements[j].field)
        == avoids_both(field_of(bindings[j]), bindings[i], records)
    }
  } by {
    // The plan's regions meet just where the caller's areas do.
    same_avoidance_of_both(
      placements[i],
      placements[j].field,
      bindings[i],
      field_of(bindings[j]),
      records,
    )
  }

  // Each indicator against the bindings before it.
  prove every j in 0..bindings.size {
    every i in 0..j {
      (if placements[j].indicator is some(own) { placements[i].avoids(own) } else { true })
        == avoids_both(indicator_of(bindings[j]), bindings[i], records)
    }
  } by {
    if placements[j].indicator is some(own) {
      // As for a field.
      same_avoidance_of_both(placements[i], own, bindings[i], indicator_of(bindings[j]), records)
    }
  }

  // Each indicator against its own field.
  prove every j in 0..bindings.size {
    (if placements[j].indicator is some(own) { placements[j].field.avoids(own) } else { true })
      == field_of(bindings[j]).avoids(indicator_of(bindings[j]), records)
  } by {
    if placements[j].indicator is some(own) {
      same_avoidance(
        placements[j].field,
        own,
        field_of(bindings[j]),
        indicator_of(bindings[j]),
        records,
      )
    }
  }
}
