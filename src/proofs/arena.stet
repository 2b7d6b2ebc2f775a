// Shows that adding to an arena leaves its earlier values alone.

part of arena

pub proof fn keeps_values(after: Arena, before: Arena) {
  require after.extends(before)
  claim every handle: Handle {
    if before.has(handle) {
      after.has(handle) and after.value(handle) == before.value(handle)
    }
  }
}
