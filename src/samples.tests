// Leftovers and hunts for tests.
import ./bench { Repeats }
import ./changes { Change, FileContent, Node }
import ./hunt { Pollution, Progress, Verdict }
import ./leftovers { Leftover, Selection }
import ./processes { Family, Identity, Process }
import ./trials { Lab, Replay, Trouble }

// A path that ends in a slash is a folder.
pub fn new_file(path: Str, test: Int = 0) -> Leftover {
  file = FileContent { size: 0, hash: 0, names: 1 }
  node = Node { content: if path.ends_with("/") { :folder } else { :file(file) }, mode: 0o700 }
  change = Change { path: path.trim_suffix("/"), before: none, after: node }
  Leftover { thing: :file(change), tests: [test] }
}

pub fn daemon(command: Str, test: Int = 0) -> Leftover {
  head = Process { identity: Identity { pid: 9, start: 0 }, command, is_detached: true, locks: [] }
  Leftover { thing: :processes(Family { head, descendants: [] }), tests: [test] }
}

pub fn whole_hunt<L: Lab>(take lab: L, earlier_count: Size, repeats: Repeats) -> Verdict {
  var progress = Progress {}
  hunt.hunt(lab, earlier_count, repeats, edit progress)
}

pub fn pollution_of(verdict: Verdict) -> Pollution {
  :polluted(pollution) = verdict else panic("expected culprits")
  pollution
}

type RationedLab<L: Lab> { lab: L, trials_left: Int }

RationedLab<L: Lab> is Lab {
  fn run(edit self, tests: [Int], pauses: [Duration], selection: Selection?) -> Replay {
    if @trials_left == 0 { fail Trouble { message: "interrupted" } }
    @trials_left -= 1
    @lab.run(tests, pauses, selection)
  }

  fn drop_default_settle(edit self) -> Bool { @lab.drop_default_settle() }
}

// What a hunt has found if it's stopped after this many trials, or none if it has finished by then.
pub fn progress_after<L: Lab>(
  trial_count: Int,
  take lab: L,
  earlier_count: Size,
  repeats: Repeats,
) -> Progress? {
  var progress = Progress {}
  rationed = RationedLab { lab, trials_left: trial_count }
  _ = hunt.hunt(rationed, earlier_count, repeats, edit progress) catch Trouble(_) {
    return progress
  }

  none
}
