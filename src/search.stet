// Bisection, for the guilty tests and then for their leftovers. It only proposes an answer: what's
// named in a report is decided by fresh trials (see evidence.stet).

// Given that `is_enough(items)`, returns some of the items, in order, that are enough and from
// which no single one can be dropped. It prefers early items, and asks about k × log2(n) questions
// to find k of n.
pub fn smallest<T: Copy + Owned, E>(items: [T], is_enough: fn([T]) -> Bool fails E) -> List<T> {
  // `items[..limit]` and `needed` are always enough together.
  var needed = List<T>(), limit = items.size
  while limit > 0 and not is_enough(needed) {
    var too_few = 0, enough = limit
    while enough - too_few > 1 {
      // A large answer is usually a run of neighbors, so try the next one before halving.
      is_in_run = needed.size >= 2 and enough == limit
      middle = if is_in_run { enough - 1 } else { too_few + (enough - too_few) / 2 }
      if is_enough(items[..middle] + needed[..]) { enough = middle } else { too_few = middle }
    }

    limit = enough - 1
    needed.insert(0, items[limit])
  }

  prune(needed, is_enough)
}

// Bisection assumes that more items never hurt, but one test can clean up after another. An item
// may then have been needed only beside others that have since been left out.
fn prune<T: Copy + Owned, E>(take items: List<T>, is_enough: fn([T]) -> Bool fails E) -> List<T> {
  var kept = items, at = 0
  while at < kept.size {
    fewer = kept[..at] + kept[at + 1..]
    if is_enough(fewer) { (kept, at) = (fewer, 0) } else { at += 1 }
  }

  kept
}
