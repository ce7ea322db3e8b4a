import ../tests/model { Plain }

test "the index finds the collision that comparing with every key finds" (plains: List<Plain>) {
  var set = KeySet(), kept = List<Progression>(), work = Budget()
  for plain in plains {
    key = plain.key()
    first = kept
      .filter_map(owner => {
        key.first_shared(owner).map(number => Collision { number, owner })
      })
      .min_by(collision => collision.number)
    expect set.first_collision(key, edit work) == first
    if first is none {
      set.add(key)
      kept.push(key)
    }
  }
}
