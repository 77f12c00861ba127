// Makes sense of what /proc says about the processes that tests have left running.

// An ID can be reused, so it only names a process together with the time that it started.
pub data Identity { pid: Int, start: Int }

// From /proc/PID/stat.
pub data Status {
  identity: Identity,
  name: Text,
  parent: Int,
  session: Int,
  has_exited: Bool,
  is_active: Bool = false,        // It's running, or only waits for a processor or a disk.
  processor_time: Duration = 0s,  // with that of the children that it has reaped
}

// From /proc/PID/fdinfo/N, which lists flock, POSIX and open-file locks alike.
pub data FileLock { mount: Int, inode: Int }

pub data Process {
  identity: Identity,
  command: Text,
  is_detached: Bool,  // It has left its test's session.
  // The scratch paths of the files that it has locked, with none for any other file.
  locks: List<Text?>,
}

// A process whose parent has gone, and its descendants. They're kept or killed together, since
// they usually share their locks and sockets.
pub data Family { head: Process, descendants: List<Process> }

// The unit of the times in /proc/PID/stat.
const tick = 10ms

// Ample for a shell to fork and run a program, even through wrappers such as `env` and `nohup`.
const startup_work = 20ms

pub fn Family.members(self) -> List<Process> { [@head].list() + @descendants }

pub fn parse_status(text: Str) -> Status? {
  // A process chooses its own name, which may have spaces and parentheses in it.
  (pid, some(after_pid)) = text.cut('(') else return none
  (name, some(after_name)) = after_pid.cut_last(')') else return none
  fields = after_name.words().list()
  if fields.size < 20 { return none }

  // A process whose first thread has exited looks like a zombie while its other threads run on.
  threads = try fields[17].to_int()

  // Its own time in user and kernel code, and then its children's. Capping each rules out overflow.
  ticks = fields[11..15].sum(field => Int(u32.of(field.to_int() else 0) else u32.max_value()))
  Status {
    identity: Identity { pid: try pid.trim().to_int(), start: try fields[19].to_int() },
    name,
    parent: try fields[1].to_int(),
    session: try fields[3].to_int(),
    has_exited: (fields[0] == "Z" or fields[0] == "X") and threads <= 1,
    is_active: fields[0] == "R" or fields[0] == "D",
    processor_time: tick * ticks,
  }
}

// Whether a process and its descendants have yet to come to rest, or to get on with their work.
// This goes by the work that they've done, since a busy machine may not have run them at all.
pub fn is_starting(tree: [Status]) -> Bool {
  tree.any(status => status.is_active) and tree.sum(status => status.processor_time) < startup_work
}

// The file that a descriptor holds a lock on, if it does.
pub fn parse_lock(fdinfo: Str) -> FileLock? {
  lines = fdinfo.lines()
  mount = try lines.filter_map(line => line.strip_prefix("mnt_id:")).first()
  lock = try lines.filter_map(line => line.strip_prefix("lock:")).first()

  // For example: 1: FLOCK  ADVISORY  WRITE 2606 fe:00:9977983 0 EOF
  file = try lock.words().get(5)
  FileLock { mount: try mount.trim().to_int(), inode: try (try file.cut_last(':').1).to_int() }
}

// Returns a list for each running child of `ancestor`: that child, and then its descendants.
pub fn trees_below(ancestor: Int, all: [Status]) -> List<List<Status>> {
  var children = Map<Int, List<Status>>()
  for status in all {
    if not status.has_exited { children.get_or_insert(status.parent, []).push(status) }
  }

  // Each list of children is taken only once, so even a cycle of reused IDs can't loop.
  heads = children.swap_remove(ancestor) else []
  heads.map(head => {
    var tree: List<Status> = [head], at = 0
    while at < tree.size {
      parent = tree[at].identity

      // /proc isn't read in an instant. A child that's older than its parent belonged to an
      // earlier process with that ID.
      below = children.swap_remove(parent.pid) else []
      tree.append(below.filter(child => child.identity.start >= parent.start))
      at += 1
    }

    tree
  })
}
