// What tests leave behind, and how to recognize the same leftover in the next trial. Its path or
// command may have a random name, a process ID or the time in it.
import ./changes { Change }
import ./paths
import ./processes { Family }

pub type Thing = file(Change) | processes(Family)

// `tests` are those that changed the file, or the one that started the processes.
pub data Leftover { thing: Thing, tests: List<Int> }

// Names a leftover in every trial. In `pattern`, a * stands for the part of a name that varies.
// Leftovers that differ only there share a key, and are removed together.
pub data Key { pattern: Text, origin: Origin? }

// Tells apart leftovers that a path alone doesn't identify.
pub data Origin { kind: Text, test: Int? }

pub fn Key.without_test(self) -> Key {
  Key { pattern: @pattern, origin: @origin.map(origin => Origin { kind: origin.kind, test: none }) }
}

// What has been the same in every trial so far. A name is only compared with those in its own
// folder, and a name that's fixed says nothing about the others.
pub type Vocabulary {
  fixed: Set<Text>,  // paths and commands, and the folders on the way to them
  // What the other names have had, by the deepest fixed folder above them.
  parts: Map<Text, Set<Part>> = Map(),
}

// `depth` counts the slashes before the name.
data Part { depth: Int, piece: Piece }

type Piece = whole(Text) | beginning(Text) | end(Text)

const separators = ascii_set("._-=: ")

fn Leftover.label(self) -> Str {
  match @thing {
    :file(change) => change.path
    :processes(family) => family.head.command
  }
}

pub fn Leftover.new_folder(self) -> Str? {
  if @thing is :file(change) and change.made_folder() { change.path } else { none }
}

pub fn Leftover.folders_above(self) -> List<Str> {
  if @thing is :file(change) { paths.folders_above(change.path) } else { [] }
}

pub fn Leftover.is_in_any(self, folders: Set<Text>) -> Bool {
  @folders_above().any(folder => folders.has(folder))
}

pub fn new_folders(leftovers: [Leftover]) -> Set<Text> {
  Set.of(leftovers.filter_map(leftover => leftover.new_folder().map(path => copy path)))
}

// The leftovers whose removal would take one of `inner` with it. Both lists may be long, and the
// hunt can't be stopped while it computes, so this mustn't try every pair.
pub fn folders_holding(inner: [Leftover], leftovers: [Leftover]) -> List<Leftover> {
  var above = Set<Text>()
  for leftover in inner {
    for path in leftover.folders_above() { above.add(path) }
  }

  leftovers.filter(folder => folder.new_folder() is some(path) and above.has(path))
}

pub fn Vocabulary.of(leftovers: [Leftover]) -> Vocabulary {
  var fixed = Set<Text>()
  for leftover in leftovers {
    var path = leftover.label()
    while not fixed.has(path) {
      fixed.add(path)
      path = path.cut_last('/').0
    }
  }

  Vocabulary { fixed }
}

// Forgets what this trial's leftovers don't have. Returns whether that's anything, in which case
// keys may have changed. It only gains parts when it loses a fixed name, so that doesn't go on
// forever.
pub fn Vocabulary.narrow(edit self, leftovers: [Leftover]) -> Bool {
  seen = Vocabulary.of(leftovers).fixed
  lost = @fixed.difference(seen)
  @fixed = @fixed.intersection(seen)

  // What has turned out to vary had its parts in all the earlier trials.
  var earlier = @parts_of(lost.map(path => path[..]))
  for folder, parts in @parts {
    earlier.get_or_insert(@fixed_folder(folder), Set()).add_all(parts)
  }

  var has_changed = not lost.is_empty()
  latest = @parts_of(leftovers.map(leftover => leftover.label()))
  @parts = Map()
  for folder, parts in earlier {
    common = parts.intersection(latest.get(folder) else Set())
    if common.size < parts.size { has_changed = true }
    if not common.is_empty() { @parts[folder] = common }
  }

  has_changed
}

// The start of a label, up to the slash after its deepest fixed folder.
fn Vocabulary.fixed_folder(self, label: Str) -> Text {
  var size = 0
  for at, byte in label.bytes {
    if byte != '/' { continue }
    if not @fixed.has(label[..at]) { break }
    size = at + 1
  }

  copy label[..size]
}

// The parts of the names in these labels that aren't fixed, by the deepest fixed folder.
fn Vocabulary.parts_of(self, labels: [Str]) -> Map<Text, Set<Part>> {
  var by_folder = Map<Text, Set<Part>>()
  for label in labels {
    if @fixed.has(label) { continue }
    folder = @fixed_folder(label)
    edit parts = by_folder.get_or_insert(folder, Set())
    for depth, name in label[folder.size..].split('/').list() {
      for piece in pieces_of(name) { parts.add(Part { depth: folder.count("/") + depth, piece }) }
    }
  }

  by_folder
}

fn pieces_of(name: Str) -> List<Piece> {
  var pieces: List<Piece> = [:whole(name)]
  for at, byte in name.bytes {
    if separators.has(byte) { pieces += [:beginning(name[..=at]), :end(name[at..])] }
  }

  pieces
}

pub fn Vocabulary.key(self, leftover: Leftover) -> Key {
  // A key with no origin stands for one path, and for nothing else.
  claim if result.origin is none {
    leftover.thing is :file(change) and change.path == result.pattern
  }

  label = leftover.label()
  pattern = @pattern(label)
  kind: Text = match leftover.thing {
    :file(_) if pattern == label => return Key { pattern, origin: none }
    :file(change) => if change.after is some(node) { node.kind() } else { "deletion" }
    :processes(_) => "process"
  }

  Key { pattern, origin: Origin { kind, test: leftover.tests.first() } }
}

fn Vocabulary.pattern(self, label: Str) -> Text {
  if @fixed.has(label) { return copy label }
  folder = @fixed_folder(label)
  var patterns = List<Text>()
  for below, name in label[folder.size..].split('/').list() {
    depth = folder.count("/") + below
    patterns.push(name_pattern(name, piece => {
      @parts.get(folder) is some(parts) and parts.has(Part { depth, piece })
    }))
  }

  folder + patterns.join("/")
}

// Keeps the longest beginning and end that don't vary.
fn name_pattern(name: Str, is_steady: fn(take Piece) -> Bool) -> Text {
  if is_steady(:whole(name)) { return copy name }
  var start = 0, stop = name.size
  for at, byte in name.bytes {
    if separators.has(byte) and is_steady(:beginning(name[..=at])) { start = at + 1 }
  }

  for at in reverse start..name.size {
    if separators.has(name[at]) and is_steady(:end(name[at..])) { stop = at }
  }

  "{name[..start]}*{name[stop..]}"
}

// The keys in the order that a search should prefer: processes, and then files, with each folder
// after its contents.
pub fn Vocabulary.keys(self, leftovers: [Leftover]) -> List<Key> {
  claim every key in result { @is_key_of_any(key, leftovers) }

  processes = leftovers.filter(leftover => leftover.thing is :processes(_)).map(each => @key(each))
  files = leftovers.filter(leftover => leftover.thing is :file(_)).map(each => @key(each))
  Set.of(processes + files.sorted_by(key => key.pattern).reversed()).keys()
}

pub spec fn Vocabulary.is_key_of_any(self, key: Key, leftovers: [Leftover]) -> Bool {
  any leftover in leftovers { @key(leftover) == key }
}

// The leftovers that have one of these keys.
pub fn Vocabulary.having(self, keys: [Key], leftovers: [Leftover]) -> List<Leftover> {
  leftovers.filter(leftover => keys.has(@key(leftover)))
}

// What to remove before the victim runs.
pub data Selection {
  targets: Targets,
  scope: Scope = :everything,
  least_length: Duration = 0s,  // If removing them is quicker, the victim waits for the rest.
}

pub type Targets =
  | nothing
  | keyed(Vocabulary, Set<Key>)  // those that have one of these keys, and what's in their folders
  | all_left                     // whatever its key

// What to look at. Comparing files holds up the victim, in a large project for seconds.
pub type Scope = everything | processes

pub fn Selection.nothing(scope: Scope = :everything) -> Selection {
  Selection { targets: :nothing, scope }
}

pub data Survey { kept: List<Leftover> = [], removed: List<Leftover> = [] }

pub fn Selection.apply(self, leftovers: [Leftover]) -> Survey {
  // Nothing that's chosen is left for the victim, and nothing goes unlisted.
  claim if @targets is :keyed(vocabulary, keys) {
    every leftover in result.kept { not keys.has(vocabulary.key(leftover)) }
  }

  claim if @targets is :all_left { result.kept.is_empty() }
  claim is_permutation(result.kept + result.removed, leftovers)

  match @targets {
    :nothing => Survey { kept: copy leftovers }
    :keyed(vocabulary, keys) => remove_keyed(vocabulary, keys, leftovers)
    :all_left => Survey { removed: copy leftovers }
  }
}

fn remove_keyed(vocabulary: Vocabulary, keys: Set<Key>, leftovers: [Leftover]) -> Survey {
  claim every leftover in result.kept { not keys.has(vocabulary.key(leftover)) }
  claim is_permutation(result.kept + result.removed, leftovers)

  is_chosen = leftovers.map(leftover => keys.has(vocabulary.key(leftover)))
  var removed_folders = Set<Text>(), survey = Survey {}
  for at, leftover in leftovers {
    if is_chosen[at] and leftover.new_folder() is some(folder) { removed_folders.add(folder) }
  }

  for at, leftover in leftovers {
    invariant is_permutation(survey.kept + survey.removed, leftovers[..at])

    is_removed = is_chosen[at] or leftover.is_in_any(removed_folders)
    if is_removed { survey.removed.push(leftover) } else { survey.kept.push(leftover) }
  }

  survey
}
