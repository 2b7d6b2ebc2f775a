// Shows that the search for a collision can stop after one period of each span.

part of span

// A collision after both first periods would also have happened one period earlier.
proof fn first_periods_decide(a: Span, b: Span, a_period: Int, b_period: Int, i: Int, j: Int) {
  require a_period >= 1, b_period >= 1, a_period * a.stride == b_period * b.stride
  require start_apart(a, b, a_period), start_apart(b, a, b_period)
  claim not collide(a, i, b, j)

  if i >= a_period and j >= b_period {
    first_periods_decide(a, b, a_period, b_period, i - a_period, j - b_period)
  } else {
    prove collide(a, i, b, j) == collide(b, j, a, i)
  }
}
