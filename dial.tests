type Width = Int where 1 <= it <= 24
type Stretches = List<(u8, u8)> where it.size <= 6

test "a dial blocks the marks of its arcs, however they overlap" (
  size: Width,
  stretches: Stretches,
) {
  var arcs = List<Arc>(), blocked = Set<Int>()
  for (first, length) in stretches {
    marks = List.filled_by(Int(length) % min(size, 5) + 1, at => (first + at) % size)
    arcs.push(Arc { first: try marks.first(), last: try marks.last() })
    blocked.extend(marks)
  }

  dial = Dial(size, arcs)
  for mark in 0..size { expect dial.blocks(mark) == blocked.has(mark) }
}
