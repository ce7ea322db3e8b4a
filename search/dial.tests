type Width = Int where 1 <= it <= 24
type Stretches = List<(u8, u8)> where it.size <= 6

test "a dial blocks the marks of its arcs, and a hand gets clear where counting says" (
  size: Width,
  stretches: Stretches,
) {
  var arcs = List<Arc>(), blocked = Set<Int>(), work = Budget()
  for (first, length) in stretches {
    marks = List.filled_by(Int(length) % min(size, 5) + 1, at => (first + at) % size)
    arcs.push(Arc { first: try marks.first(), last: try marks.last() })
    blocked.extend(marks)
  }

  dial = Dial(size, arcs)
  for mark in 0..size {
    expect dial.blocks(mark) == blocked.has(mark)
    for step in 0..size {
      visited = List.filled_by(size, moves => (mark + step * moves) % size)
      expect dial.moves_to_clear(mark, step, edit work)
        == visited.find_where(each => not blocked.has(each))
    }
  }
}
