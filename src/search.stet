// Bisection, for the guilty tests and then for their leftovers. It only proposes an answer: what's
// named in a report is decided by fresh trials (see evidence.stet).

// Given that `is_enough(items)`, returns some of the items, in order, that are enough and from
// which no single one can be dropped. It prefers early items, and asks about k × log2(n) questions
// to find k of n.
pub fn smallest<T: Copy + Owned + Equal, E>(
  items: [T],
  is_enough: fn([T]) -> Bool fails E,
) -> List<T> {
  claim if succeeds { is_known_enough(result, items) }
  claim if succeeds {
    every at in 0..result.size { was_told(result.without(at), false) }
  }

  claim if succeeds {
    every item in result { items.has(item) }
  }

  var needed = List<T>(), limit = items.size
  while limit > 0 and not ask(needed, is_enough) {
    invariant 0 <= limit <= items.size and is_known_enough(items[..limit] + needed, items)

    limit = last_needed(items[..limit], needed, is_enough)
    needed.insert(0, items[limit])
  }

  prune(needed, is_enough)
}

// Given that `items + needed` is enough and `needed` isn't, returns where the shortest start of the
// items ends that's enough with them.
pub fn last_needed<T: Copy + Owned + Equal, E>(
  items: [T],
  needed: [T],
  is_enough: fn([T]) -> Bool fails E,
) -> Int {
  require not items.is_empty()
  claim if succeeds { 0 <= result < items.size }
  claim if succeeds {
    is_known_enough(items[..result + 1] + needed, items + needed)
  }

  var too_few = 0, enough = items.size
  while enough - too_few > 1 {
    // A large answer is usually a run of neighbors, so try the next one before halving.
    is_in_run = needed.size >= 2 and enough == items.size
    middle = if is_in_run { enough - 1 } else { too_few + (enough - too_few) / 2 }
    if ask(items[..middle] + needed, is_enough) { enough = middle } else { too_few = middle }
  }

  enough - 1
}

// Bisection assumes that more items never hurt, but one test can clean up after another. An item
// may then have been needed only beside others that have since been left out.
pub fn prune<T: Copy + Owned + Equal, E>(
  items: [T],
  is_enough: fn([T]) -> Bool fails E,
) -> List<T> {
  claim if succeeds { is_known_enough(result, items) }
  claim if succeeds {
    every at in 0..result.size { was_told(result.without(at), false) }
  }

  claim if succeeds {
    every item in result { items.has(item) }
  }

  var kept = copy items, at = 0
  while at < kept.size {
    // Dropping an item makes these answers stale, which is why it then starts again.
    invariant every tried in 0..at { was_told(kept.without(tried), false) }

    fewer = kept[..at] + kept[at + 1..]
    if ask(fewer, is_enough) { (kept, at) = (fewer, 0) } else { at += 1 }
  }

  kept
}

// Claims can name this function's calls, but not a closure's.
pub fn ask<T, E>(tried: [T], is_enough: fn([T]) -> Bool fails E) -> Bool { is_enough(tried) }

pub spec fn was_told<T: Equal>(items: [T], answer: Bool) -> Bool {
  any ask<T>(tried, _) returned given { tried == items and given == answer }
}

// The caller vouches for all of the items together.
pub spec fn is_known_enough<T: Equal>(part: [T], all: [T]) -> Bool {
  part == all or was_told(part, true)
}
