// Searches for the leftovers to remove, and takes a new folder in place of a crowd of them. Like
// any search it only proposes, so a folder is convicted just as a file is.
import random
import ./leftovers { Key, Leftover, Vocabulary, folders_holding }
import ./search

// More leftovers than this in one new folder are a crowd.
const most_named = 10

// `keys` has a folder in place of each crowd, and `replaced` has one key from each of those crowds.
pub data Proposal { keys: List<Key>, replaced: List<Key> }

// How far a search has come. Removing both lists cures it, and `needed` has the newest find first.
data Progress { undecided: List<Key>, needed: List<Key> }

// `contents` says how many of the leftovers in it have each key.
data NewFolder { key: Key, contents: Map<Key, Int> }

// Like `search.smallest`, given that `is_cure(suspects)`.
pub fn propose<E>(
  suspects: [Key],
  leftovers: [Leftover],
  vocabulary: Vocabulary,
  is_cure: fn([Key]) -> Bool fails E,
) -> Proposal {
  proved require every key in suspects { vocabulary.is_key_of_any(key, leftovers) }

  // It proposes only leftovers, and any that isn't a suspect is a new folder.
  claim if succeeds {
    every key in result.keys { vocabulary.is_key_of_any(key, leftovers) }
  }

  claim if succeeds {
    every key in result.keys {
      suspects.has(key) or is_new_folder(key, leftovers, vocabulary)
    }
  }

  claim if succeeds { search.is_known_enough(result.keys, suspects) }
  claim if succeeds {
    every at in 0..result.keys.size { search.was_told(result.keys.without(at), false) }
  }

  var progress = Progress { undecided: copy suspects, needed: [] }, replaced = List<Key>()
  progress.finish_if_cured(is_cure)
  while not progress.undecided.is_empty() {
    invariant search.is_known_enough(progress.undecided + progress.needed, suspects)
    invariant every key in progress.undecided { suspects.has(key) }
    invariant every key in progress.needed {
      suspects.has(key) or is_new_folder(key, leftovers, vocabulary)
    }

    at = search.last_needed(progress.undecided, progress.needed, is_cure)
    found = progress.undecided[at]
    progress.needed.insert(0, found)
    progress.undecided.truncate(at)
    progress.finish_if_cured(is_cure)

    folders = folders_around(found, leftovers, vocabulary)
    if progress.with_folder(folders, is_cure) is some(fewer) {
      progress = fewer
      replaced.push(found)
      progress.finish_if_cured(is_cure)
    }
  }

  Proposal { keys: search.prune(progress.needed, is_cure), replaced }
}

spec fn is_new_folder(key: Key, leftovers: [Leftover], vocabulary: Vocabulary) -> Bool {
  any leftover in leftovers {
    leftover.new_folder() is not none and vocabulary.key(leftover) == key
  }
}

fn Progress.finish_if_cured<E>(edit self, is_cure: fn([Key]) -> Bool fails E) {
  if not @undecided.is_empty() and search.ask(@needed, is_cure) { @undecided.clear() }
}

// The new folders that hold a leftover with this key, and enough others for a crowd, from the top
// down.
fn folders_around(key: Key, leftovers: [Leftover], vocabulary: Vocabulary) -> List<NewFolder> {
  claim every folder in result { is_new_folder(folder.key, leftovers, vocabulary) }

  var by_folder = Map<Text, List<Int>>()
  for at, leftover in leftovers {
    for path in leftover.folders_above() { by_folder.get_or_insert(path, []).push(at) }
  }

  var folders = List<NewFolder>()
  for folder in folders_holding(vocabulary.having([key], leftovers), leftovers) {
    path = folder.new_folder() else panic("only a new folder holds a leftover")
    inside = by_folder[path]
    if inside.size <= most_named { continue }

    var contents = Map<Key, Int>()
    for at in inside { contents.increment(vocabulary.key(leftovers[at])) }
    folders.push(NewFolder { key: vocabulary.key(folder), contents })
  }

  folders.sorted_by(folder => folder.key.pattern.size)
}

// If the top one of these folders has a crowd, puts the deepest that does as well in its place. If
// none does, one further in may still have a crowd of its own.
fn Progress.with_folder<E>(
  self,
  folders: [NewFolder],
  is_cure: fn([Key]) -> Bool fails E,
) -> Progress? {
  claim if succeeds and result is some(fewer) {
    search.was_told(fewer.undecided + fewer.needed, true)
  }

  claim if succeeds and result is some(fewer) {
    every key in fewer.undecided { @undecided.has(key) } and every key in fewer.needed {
      @needed.has(key) or any folder in folders { folder.key == key }
    }
  }

  for at, folder in folders {
    if not @has_crowd_in(folder, is_cure) { return none }

    undecided = @undecided.filter(key => not folder.contents.has(key))
    outside = @needed.filter(key => not folder.contents.has(key))
    for inner in reverse folders[at..] {
      needed = [inner.key].list() + outside
      if search.ask(undecided[..] + needed[..], is_cure) { return Progress { undecided, needed } }
    }
  }

  none
}

// Whether it's known by now that a crowd in the folder has to go. Each find takes a bisection, so
// the undecided are dealt into groups, and each group that has to go counts for one. That's tried
// at the first find, which settles it if most matter, and again when one more would make a crowd.
fn Progress.has_crowd_in<E>(self, folder: NewFolder, is_cure: fn([Key]) -> Bool fails E) -> Bool {
  counts = @needed.filter_map(key => folder.contents.get(key))
  groups = most_named + 1 - counts.sum()
  if groups <= 0 { return true }

  var inside = @undecided.filter(key => folder.contents.has(key))
  if inside.size < groups or (counts.size > 1 and groups > 1) { return false }

  // Names that alternate, such as a.c and a.o, could leave every other group harmless.
  var shuffler = random.new(0)
  shuffler.shuffle(edit inside)
  for group in 0..groups {
    var kept = Set<Key>()
    for at in group..inside.size by groups { kept.add(inside[at]) }
    if is_cure(@undecided.filter(key => not kept.has(key)) + @needed[..]) { return false }
  }

  true
}
