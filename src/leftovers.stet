// What tests leave behind, and how to recognize the same leftover in the next trial. Its path or
// command may have a random name, a process ID or the time in it.
import ./changes { Change }
import ./processes { Family }

pub type Thing = file(Change) | processes(Family)

// `tests` are those that changed the file, or the one that started the processes.
pub data Leftover { thing: Thing, tests: List<Int> }

// Names a leftover in every trial. In `pattern`, a * stands for the part of a name that varies.
// Leftovers that differ only there share a key, and are removed together.
pub data Key { pattern: Text, origin: Origin? }

// Tells apart leftovers that a path alone doesn't identify.
pub data Origin { kind: Text, test: Int? }

pub fn Key.without_test(self) -> Key {
  Key { pattern: @pattern, origin: @origin.map(origin => Origin { kind: origin.kind, test: none }) }
}

// The names, and the beginnings and ends of names, that have appeared in every trial so far.
pub type Vocabulary { parts: Set<Part> }

type Part = whole(Text) | beginning(Text) | end(Text)

const separators = ascii_set("._-=: ")

fn Leftover.label(self) -> Str {
  match @thing {
    :file(change) => change.path
    :processes(family) => family.head.command
  }
}

pub fn Leftover.new_folder(self) -> Str? {
  if @thing is :file(change) and change.made_folder() { change.path } else { none }
}

pub fn Leftover.folders_above(self) -> List<Str> {
  if @thing is :file(change) { changes.folders_above(change.path) } else { [] }
}

pub fn Leftover.is_in_any(self, folders: Set<Text>) -> Bool {
  @folders_above().any(folder => folders.has(folder))
}

pub fn new_folders(leftovers: [Leftover]) -> Set<Text> {
  Set.of(leftovers.filter_map(leftover => leftover.new_folder().map(path => copy path)))
}

// The leftovers whose removal would take one of `inner` with it. Both lists may be long, and the
// hunt can't be stopped while it computes, so this mustn't try every pair.
pub fn folders_holding(inner: [Leftover], leftovers: [Leftover]) -> List<Leftover> {
  var above = Set<Text>()
  for leftover in inner {
    for path in leftover.folders_above() { above.add(path) }
  }

  leftovers.filter(folder => folder.new_folder() is some(path) and above.has(path))
}

pub fn Vocabulary.of(leftovers: [Leftover]) -> Vocabulary {
  var parts = Set<Part>()
  for leftover in leftovers {
    for name in leftover.label().split('/') {
      if parts.has(:whole(name)) { continue }
      parts.add(:whole(name))
      for at, byte in name.bytes {
        if not separators.has(byte) { continue }
        parts.add(:beginning(name[..=at]))
        parts.add(:end(name[at..]))
      }
    }
  }

  Vocabulary { parts }
}

// Forgets what this trial's leftovers don't have. Returns whether that's anything, in which case
// keys may have changed. It can only shrink, so that doesn't go on forever.
pub fn Vocabulary.narrow(edit self, leftovers: [Leftover]) -> Bool {
  size_before = @parts.size
  @parts = @parts.intersection(Vocabulary.of(leftovers).parts)
  @parts.size < size_before
}

pub fn Vocabulary.key(self, leftover: Leftover) -> Key {
  // A key with no origin stands for one path, and for nothing else.
  claim if result.origin is none {
    leftover.thing is :file(change) and change.path == result.pattern
  }

  label = leftover.label()
  pattern = label.split('/').map(name => @pattern(name)).join("/")
  kind: Text = match leftover.thing {
    :file(_) if pattern == label => return Key { pattern, origin: none }
    :file(change) => if change.after is some(node) { node.kind() } else { "deletion" }
    :processes(_) => "process"
  }

  Key { pattern, origin: Origin { kind, test: leftover.tests.first() } }
}

// Keeps the longest beginning and end that don't vary.
fn Vocabulary.pattern(self, name: Str) -> Text {
  if @parts.has(:whole(name)) { return copy name }
  var start = 0, stop = name.size
  for at, byte in name.bytes {
    if separators.has(byte) and @parts.has(:beginning(name[..=at])) { start = at + 1 }
  }

  for at in reverse start..name.size {
    if separators.has(name[at]) and @parts.has(:end(name[at..])) { stop = at }
  }

  "{name[..start]}*{name[stop..]}"
}

// The keys in the order that a search should prefer: processes, and then files, with each folder
// after its contents.
pub fn Vocabulary.keys(self, leftovers: [Leftover]) -> List<Key> {
  claim every key in result { @is_key_of_any(key, leftovers) }

  processes = leftovers.filter(leftover => leftover.thing is :processes(_)).map(each => @key(each))
  files = leftovers.filter(leftover => leftover.thing is :file(_)).map(each => @key(each))
  Set.of(processes + files.sorted_by(key => key.pattern).reversed()).keys()
}

pub spec fn Vocabulary.is_key_of_any(self, key: Key, leftovers: [Leftover]) -> Bool {
  any leftover in leftovers { @key(leftover) == key }
}

// The leftovers that have one of these keys.
pub fn Vocabulary.having(self, keys: [Key], leftovers: [Leftover]) -> List<Leftover> {
  leftovers.filter(leftover => keys.has(@key(leftover)))
}

// What to remove before the victim runs.
pub data Selection {
  vocabulary: Vocabulary,
  keys: Set<Key>,
  scope: Scope = :everything,
  least_length: Duration = 0s,  // If removing them is quicker, the victim waits for the rest.
}

// What to look at. Comparing files holds up the victim, in a large project for seconds.
pub type Scope = everything | processes

pub fn Selection.nothing(scope: Scope = :everything) -> Selection {
  Selection { vocabulary: Vocabulary.of([]), keys: Set(), scope }
}

pub data Survey { kept: List<Leftover> = [], removed: List<Leftover> = [] }

// What's in a folder is removed with it.
pub fn Selection.apply(self, leftovers: [Leftover]) -> Survey {
  // Nothing that's chosen is left for the victim, and nothing goes unlisted.
  claim every leftover in result.kept { not @keys.has(@vocabulary.key(leftover)) }
  claim is_permutation(result.kept + result.removed, leftovers)

  is_chosen = leftovers.map(leftover => @keys.has(@vocabulary.key(leftover)))
  var removed_folders = Set<Text>(), survey = Survey {}
  for at, leftover in leftovers {
    if is_chosen[at] and leftover.new_folder() is some(folder) { removed_folders.add(folder) }
  }

  for at, leftover in leftovers {
    invariant is_permutation(survey.kept + survey.removed, leftovers[..at])

    is_removed = is_chosen[at] or leftover.is_in_any(removed_folders)
    if is_removed { survey.removed.push(leftover) } else { survey.kept.push(leftover) }
  }

  survey
}
