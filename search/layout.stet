// The same numbers can be split into keys in many ways, or *layouts*. A search that skips is quick
// if the long keys have one step, and may take years if they don't.

import ../progression { Integer, Positive, Progression, any_covers }

must only panic explicitly

pub spec fn have_same_numbers(a: [Progression], b: [Progression]) -> Bool {
  every n: Integer { any_covers(a, n.value) == any_covers(b, n.value) }
}

// The layouts that a search tries, in order.
// - `:compact` has a series' pattern in place of its parts, if it has only been divided.
// - `:stored` has the keys as the map does.
// - `:aligned` divides the longest compact keys again, so that they have one step.
pub type Layout = compact | stored | aligned

// A map's keys. `stored` is none if they're just the compact ones.
pub type Layouts {
  pub readonly compact: List<Progression>,
  pub readonly stored: List<Progression>?,
}
  claim if @stored is some(keys) { have_same_numbers(keys, @compact) }

pub fn Layouts.new(take compact: List<Progression>, take stored: List<Progression>?) -> Layouts {
  proved require if stored is some(keys) { have_same_numbers(keys, compact) }

  Layouts { compact, stored }
}

// Divides the longest keys so that they have one step, into at most `most_parts` between them.
pub fn aligned(keys: [Progression], end: Int?, most_parts: Int) -> List<Progression> {
  claim have_same_numbers(result, keys)

  longest_first = keys.sorted_by(key => -length_of(key, end))
  (step, count) = common_step(longest_first, most_parts)
  var parts = List<Progression>()
  for at, key in longest_first {
    invariant have_same_numbers(parts, longest_first[..at])

    // A key whose parts would overflow stays whole, which only affects the speed.
    parts.append(key.divide(if at < count { step / key.step } else { 1 }) catch _ { [key] })
  }

  parts
}

// About how many numbers a key has up to `end`. One that goes on forever is easy to skip whatever
// its step, so it counts as 0.
fn length_of(key: Progression, end: Int?) -> i128 {
  (i128(key.cutoff(end) else key.start) - key.start) / key.step
}

// Returns the least common multiple of the first few keys' steps, and how many keys that is. It
// takes as many as can be given that step in `most_parts`.
fn common_step(keys: [Progression], most_parts: Int) -> (Int, Int) {
  var step: Positive = 1, parts = 0
  for at, key in keys {
    factor = key.step / step.gcd(key.step)
    wider = Positive.of(i128(step) * factor) else return (step, at)
    parts = parts.saturating_mul(factor).saturating_add(wider / key.step)
    if parts > most_parts { return (step, at) }
    step = wider
  }

  (step, keys.size)
}
