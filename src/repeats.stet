// Finds what's listed twice, without comparing every pair.

// Returns the position of the first key that equals an earlier one.
pub fn first_repeat<K: Key + Copy + Owned>(keys: [K]) -> Size? {
  claim (result is none) == every j, key in keys {
    every i in 0..j { keys[i] != key }
  }

  var seen = Set<K>()
  for at, key in keys {
    invariant every other: K { seen.has(other) == keys[..at].has(other) }

    if seen.has(key) { return at }
    seen.add(key)
  }

  none
}
