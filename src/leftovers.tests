import ./samples { daemon, new_file }

fn learned_from(first: [Leftover], second: [Leftover]) -> Vocabulary {
  var vocabulary = Vocabulary.of(first)
  _ = vocabulary.narrow(second)
  vocabulary
}

test "a name that varies is recognized by the parts that don't" {
  (first, second, third, pattern) = each(
    ("tmp/db.lock", "tmp/db.lock", "tmp/db.lock", "tmp/db.lock"),
    ("tmp/tmp.aB3x/conf", "tmp/tmp.aZ9q/conf", "tmp/tmp.Qq11/conf", "tmp/tmp.*/conf"),
    ("tmp/job-12.lock", "tmp/job-13.lock", "tmp/job-207.lock", "tmp/job-*.lock"),
    ("tmp/tmpab_c1", "tmp/tmpxyz12", "tmp/tmp_q_w_", "tmp/*"),
    ("é-1.é", "é-2.é", "é-ü.é", "é-*.é"),
  )

  vocabulary = learned_from([new_file(first)], [new_file(second)])
  expect vocabulary.key(new_file(third)) == vocabulary.key(new_file(first))
  expect vocabulary.key(new_file(third)).pattern == pattern
}

test "a time that only looked fixed is forgotten when it moves" {
  var vocabulary = Vocabulary.of([new_file("log-10-59")])
  expect not vocabulary.narrow([new_file("log-10-59"), new_file("stray")])
  expect vocabulary.narrow([new_file("log-11-00")])
  expect vocabulary.key(new_file("log-11-01")).pattern == "log-*"
}

test "leftovers of different tests or kinds don't share a key" {
  vocabulary = learned_from([new_file("tmp.a"), daemon("d 1")], [new_file("tmp.b"), daemon("d 2")])
  alike = [
    new_file("tmp.c"),
    new_file("tmp.d", 1),
    new_file("tmp.e/"),
    daemon("d 3"),
    daemon("d 4", 1),
  ]
  expect vocabulary.keys(alike).size == 5
  expect vocabulary.keys([new_file("tmp.c"), new_file("tmp.d")]).size == 1
}

test "processes come first, and a folder after its contents" {
  all = [new_file("a/"), new_file("a/b"), daemon("server")]
  expect Vocabulary.of(all).keys(all).map(key => key.pattern) == ["server", "a/b", "a"]
}

test "a folder takes its contents with it, and nothing else" {
  all = [new_file("a/b/c"), new_file("a/b/"), new_file("a/"), new_file("a/bc"), daemon("a/b/run")]
  vocabulary = Vocabulary.of(all)
  survey = Selection { targets: :keyed(vocabulary, Set.of([vocabulary.key(all[1])])) }.apply(all)
  expect survey.removed == all[..2] and survey.kept == all[2..]
  expect all[1].contains(all[0]) and not all[1].contains(all[3])
}

// The model: whether removing this leftover removes the other with it.
fn Leftover.contains(self, other: Leftover) -> Bool {
  :file(change) = other.thing else return false
  @new_folder() is some(folder)
    and change.path.strip_prefix(folder) is some(rest)
    and rest.starts_with("/")
}

table Sample | path: Str {
  folder     | "a/"
  inner      | "a/b/"
  deep       | "a/b/c"
  file       | "a/b"
  namesake   | "ab/"
  elsewhere  | "ab/a/c"
}

test "a folder holds just what lies below it" (chosen: List<Sample>) {
  all = Sample.all.map(sample => new_file(sample.path)) + [daemon("a/b/run")]
  few = chosen.map(sample => new_file(sample.path)) + [daemon("a/b/run")]
  expect folders_holding(few, all) == all.filter(outer => few.any(inner => outer.contains(inner)))
  for inner in all {
    expect inner.is_in_any(new_folders(few)) == few.any(outer => outer.contains(inner))
  }
}

test "what's in a folder is still recognized once that turns out to vary" {
  var vocabulary = learned_from([new_file("tmp/7/job-1.pid")], [new_file("tmp/7/job-2.pid")])
  expect vocabulary.key(new_file("tmp/7/job-3.pid")).pattern == "tmp/7/job-*.pid"
  expect vocabulary.narrow([new_file("tmp/8/job-4.pid")])
  expect vocabulary.key(new_file("tmp/9/job-5.pid")).pattern == "tmp/*/job-*.pid"
  expect not vocabulary.narrow([new_file("tmp/9/job-5.pid")])
}

test "a name says nothing about the folder that it's in" {
  vocabulary = learned_from([new_file("tmp/a/__pycache__")], [new_file("tmp/b/__pycache__")])
  expect vocabulary.key(new_file("tmp/c_/__pycache__")).pattern == "tmp/*/__pycache__"
}
