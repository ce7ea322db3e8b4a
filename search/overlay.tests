import ../tests/model { Plain, Small, SmallStep }

type Width = Int where 1 <= it <= 24

test "a footprint is the key's numbers wrapped round the window" (
  plain: Plain,
  base: Small,
  end: Small?,
  size: Width,
  stride: SmallStep,
) {
  numbers = plain.numbers().filter(n => base <= n <= (end else n))
  blocked = Set.of(numbers.map(n => (n - base) % size))
  found = Footprint.of(plain.key(), base, end, size) else {
    expect numbers.is_empty()
    return
  }

  overlay = Overlay(found.track(), [found])
  var work = Budget()
  for offset in 0..size {
    expect overlay.blocks(offset) == blocked.has(offset)
    if not blocked.has(offset) { continue }
    offsets = List.filled_by(size, strides => (offset + strides * stride) % size)
    expect overlay.strides_to_clear(offset, stride, edit work)
      == offsets.find_where(at => not blocked.has(at))
  }
}
