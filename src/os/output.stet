// Reads a test's output from a pipe as it comes, and keeps only the end.
import net
import tasks

// How much is kept for the report.
const kept_bytes = 4096

// The most that Linux lets a pipe hold, unless root says otherwise.
const pipe_bytes = 1 << 20

pub type Output { pipe: net.ConnId?, pub readonly end: List<u8> = [] }
  claim @end.size <= kept_bytes

// With no pipe, there's nothing to read.
pub fn Output.new(pipe: net.ConnId?) -> Output { Output { pipe } }

// Reads until this task is canceled, even if the pipe closes first.
pub fn Output.follow(edit self) {
  var chunk = List<u8>()
  while @pipe is some(pipe) and tasks.yield_now() {
    chunk.clear()
    if Net.read(pipe, edit chunk, pipe_bytes) is :closed | :malformed { @pipe = none }
    @add(chunk)
  }

  _ = tasks.sleep(forever)
}

// Reads what a test that has ended left in the pipe. A process of its may hold that open or keep
// filling it, so this doesn't wait for the end.
pub fn Output.finish(edit self) {
  pipe = @pipe else return
  var rest = List<u8>()
  while rest.size < pipe_bytes {
    if not (Net.read_some(pipe, edit rest, pipe_bytes) is :ok(count) and count > 0) { break }
  }

  @add(rest)
}

fn Output.add(edit self, chunk: [u8]) {
  claim @end == (old @end + chunk).last_items(kept_bytes)

  recent = @end + chunk.last_items(kept_bytes)
  @end = copy recent.last_items(kept_bytes)
}
