fn stat_line(name: Str, state: Str, threads: Int) -> Text {
  "2614 ({name}) {state} 2603 2605 2610 0 -1 4194304 96 0 0 0 0 0 0 0 20 0 {threads} 0 32323 29900\n"
}

test "no name can disguise a process's parent or its start" (extra: Text) {
  name = each("sleep", "a) S 1 (b", "") + extra
  expect parse_status(stat_line(name, "S", 1)) == Status {
    identity: Identity { pid: 2614, start: 32323 },
    name,
    parent: 2603,
    session: 2610,
    has_exited: false,
  }
}

test "a zombie with running threads hasn't exited" {
  expect parse_status(stat_line("a", "Z", 1))?.has_exited == true
  expect parse_status(stat_line("a", "Z", 2))?.has_exited == false
}

test "a process's time includes that of its reaped children" {
  line = stat_line("a", "R", 1).replace(" 0 0 0 0 20 ", " 1 20 300 4000 20 ")
  expect parse_status(line)?.processor_time == 43_210ms
}

fn after(state: Str, processor_time: Duration) -> Status {
  status = parse_status(stat_line("a", state, 1)) else panic("the line is whole")
  Status { ..status, processor_time }
}

test "processes are starting until they all rest, or have done 20 ms of work between them" {
  active = each("R", "D")
  resting = each("S", "T")
  expect is_starting([after(active, 0s)])
  expect is_starting([after(resting, 10ms), after(active, 0s)])
  expect not is_starting([after(resting, 0s), after(resting, 0s)])
  expect not is_starting([after(active, 20ms)])
  expect not is_starting([after(resting, 20ms), after(active, 0s)])
}

test "damaged text doesn't panic" (text: Text, size: u8) {
  _ = parse_status(stat_line("a", "S", 1).first_bytes(size) + text)
  _ = parse_lock("mnt_id:\t32\nlock:{text}")
}

test "each kind of lock is read" {
  kind = each("FLOCK  ADVISORY  WRITE 2606", "POSIX  ADVISORY  READ 7", "OFDLCK ADVISORY  WRITE -1")
  header = "pos:\t0\nflags:\t0100000\nmnt_id:\t32\n"
  expect parse_lock(header) is none
  expect parse_lock("{header}lock:\t1: {kind} fe:00:997 0 EOF\n")
    == FileLock { mount: 32, inode: 997 }
}

fn running(pid: Int, parent: Int, start: Int) -> Status {
  Status { identity: Identity { pid, start }, name: "", parent, session: 1, has_exited: false }
}

fn pids_below(ancestor: Int, all: [Status]) -> List<List<Int>> {
  trees_below(ancestor, all).map(tree => tree.map(status => status.identity.pid))
}

test "only the hunter's running descendants are found" {
  zombie = Status { ..running(14, 10, 9), has_exited: true }
  all = [running(3, 12, 8), running(11, 10, 5), running(12, 11, 5), running(13, 10, 6), zombie]
  expect pids_below(10, all.list() + [running(20, 1, 7), running(21, 20, 7)]) == [[11, 12, 3], [13]]
}

test "a stranger whose parent's ID was reused isn't counted" {
  expect pids_below(10, [running(11, 10, 50), running(12, 11, 49)]) == [[11]]
}
