test "only so many short keys of one step are listed, and removing them leaves nothing behind" {
  keys = List.filled_by(2 * most_listed_per_step, i => Progression(10 * i, 3, end: 10 * i + 6))
  var index = Index()
  for key in keys { index.add(key) }
  expect index.owners.size == 3 * most_listed_per_step
  expect index.all_meeting(Progression(3, 10)).size == keys.size
  for key in keys {
    first = Collision { number: key.start + 3, owner: key }
    expect index.first_collision(Progression.single(key.start + 3)) == first
    expect index.first_collision(Progression(3, 10)) == first
    index.remove(key)
  }

  expect index.owners.is_empty() and index.first_collision(Progression(0, 1)) is none
}
