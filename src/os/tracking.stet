// Follows one trial's files and processes from test to test, and removes chosen leftovers.
import tasks
import unix
import /src/changes { Change, Tree }
import /src/leftovers { Leftover, Selection, Survey }
import /src/processes { Family, FileLock, Identity, Process, Status }
import ./children
import ./procfs
import ./snapshots { Snapshot }
import ./stage { Stage }
import ./undoing

// Processes may keep starting others, or wait for a disk that doesn't answer.
const startup_patience = 500ms

pub type Tracker {
  stage: read Stage,
  selection: read Selection,
  clean: Tree,
  latest: Snapshot,
  changed_by: Map<Text, List<Int>> = Map(),
  trees: List<List<Status>> = [],
  started_by: Map<Identity, Int> = Map(),
  sessions: Set<Int> = Set(),
}

// `length` leaves out any wait for the selection's least length.
pub data Removal { survey: Survey = Survey {}, length: Duration = 0s }

// The stage has just been filled.
pub fn Tracker.new(stage: Stage, selection: Selection) -> Tracker {
  snapshot = Snapshot.of(stage.folder)
  Tracker { stage, selection, clean: copy snapshot.tree, latest: snapshot }
}

// Puts all that's new down to this test.
pub fn Tracker.record(edit self, test: Int, session: Int?) {
  wait_for_startups()
  @compare_files(test)
  if session is some(id) { @sessions.add(id) }
  @trees = procfs.trees()
  for tree in @trees {
    for status in tree { _ = @started_by.get_or_insert(status.identity, test) }
  }
}

// A process that has only just been forked still has its parent's command, and has none in the
// middle of an exec. /proc isn't read in an instant, so one look could miss a process as it takes
// over from another.
fn wait_for_startups() {
  deadline = Clock.monotonic() + startup_patience
  var calm_looks = 0
  while Clock.monotonic() < deadline and children.may_have_orphans() {
    calm_looks = if procfs.trees().any(processes.is_starting) { 0 } else { calm_looks + 1 }
    if calm_looks == 2 or tasks.sleep(1ms) is not :woke { return }
  }
}

fn Tracker.compare_files(edit self, test: Int) {
  if @selection.scope is not :everything { return }

  snapshot = Snapshot.of(@stage.folder)
  for path in changes.changed_paths(@latest.tree, snapshot.tree) {
    @changed_by.get_or_insert(path, []).push_unique(test)
  }

  @latest = snapshot
}

// Removes what's selected, and takes at least as long over it as the selection asks.
pub fn Tracker.remove(edit self, last_test: Int?) -> Removal {
  // For nothing to be left, that has to include what processes have changed since the last look.
  if @selection.targets is :all_left and last_test is some(test) {
    children.kill_orphans(_ => false)
    @compare_files(test)
  }

  began = Clock.monotonic()
  survey = @selection.apply(@leftovers())
  @undo(survey)
  length = Clock.monotonic() - began
  if length < @selection.least_length { _ = tasks.sleep(@selection.least_length - length) }
  Removal { survey, length }
}

// Processes go first, or they could redo a change that has just been undone.
fn Tracker.undo(self, survey: Survey) {
  if survey.removed.any(leftover => leftover.thing is :processes(_)) {
    spared = Set.of(survey.kept.flat_map(leftover => identities(leftover)))
    children.kill_orphans(pid => procfs.status(pid) is some(status) and spared.has(status.identity))
  }

  undone = survey.removed.filter_map(leftover => {
    if leftover.thing is :file(change) { some(change) } else { none }
  })

  undoing.undo_all(undone, @stage.master, @stage.folder, is_busy: children.may_have_orphans())
}

fn identities(leftover: Leftover) -> List<Identity> {
  :processes(family) = leftover.thing else return []
  family.members().map(member => member.identity)
}

fn Tracker.leftovers(self) -> List<Leftover> {
  mount = if FileInfo.id_of(@stage.folder.handle) is :ok(id) { some(id.mount) } else { none }
  var found = List<Leftover>()
  for tree in @trees {
    members = tree.map(status => @describe(status, mount))
    test = @started_by.get(tree[0].identity) else panic("each process was recorded")
    family = Family { head: members[0], descendants: copy members[1..] }
    found.push(Leftover { thing: :processes(family), tests: [test] })
  }

  for change in changes.between(@clean, @latest.tree) {
    tests = @changed_by.get(change.path) else panic("each change was recorded")
    found.push(Leftover { thing: :file(change), tests })
  }

  found
}

fn Tracker.describe(self, status: Status, mount: Int?) -> Process {
  Process {
    identity: status.identity,
    command: procfs.command(status),
    is_detached: not @sessions.has(status.session),
    locks: procfs.locks(status.identity).map(lock => @locked_path(lock, mount)),
  }
}

// Linux before 5.8 doesn't say which mount the stage is on, and then the inode has to do.
fn Tracker.locked_path(self, lock: FileLock, mount: Int?) -> Text? {
  if mount is some(ours) and ours != lock.mount { return none }
  paths = try @latest.paths_by_inode.get(lock.inode)
  paths[0]
}
