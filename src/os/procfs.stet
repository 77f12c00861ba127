// Reads /proc, to describe the hunter's descendants. What it finds decides which of the hunter's
// own children are spared, but is never the target of a signal (see children.stet).
import io
import system
import unix
import /src/processes { FileLock, Identity, Status }

// The hunter's children, each with its descendants.
pub fn trees() -> List<List<Status>> {
  pids = io.list_names("/proc").filter_map(name => name.to_int())
  processes.trees_below(Process.pid(), pids.filter_map(pid => status(pid)))
}

pub fn status(pid: Int) -> Status? { processes.parse_status(try read("/proc/{pid}/stat")) }

// Falls back on the process's short name if it has hidden its arguments.
pub fn command(of: Status) -> Text {
  words = read("/proc/{of.identity.pid}/cmdline") else ""
  line = words.replace("\0", " ")
  if line.is_blank() { of.name } else { copy line.trim() }
}

pub fn locks(of: Identity) -> List<FileLock> {
  folder: Path = "/proc/{of.pid}/fdinfo"
  descriptors = io.list_names(folder) catch e {
    if is_out_of_sight(e) { [] } else { fail e }
  }

  var found = List<FileLock>()
  for descriptor in descriptors.filter_map(name => name.to_int()) {
    info = read("/proc/{of.pid}/fdinfo/{descriptor}") else continue
    if processes.parse_lock(info) is some(lock) { found.push_unique(lock) }
  }

  found
}

fn read(path: Path) -> Text? {
  bytes = io.read(path) catch e {
    if is_out_of_sight(e) { return none } else { fail e }
  }

  system.decode_file_name(bytes)
}

// The process has exited, or doesn't let this user look. One that exits in the middle of a read
// gives ESRCH, which arrives as `other`.
fn is_out_of_sight(error: io.Error) -> Bool { error.reason is :missing | :denied | :other }
