import system { FakeDisk, FakeEnv }
import unix { FakeProcess }

with Fs, Disk, FileInfo, FileControl = FakeDisk.new(), Process = FakeProcess.new()
with Env = FakeEnv { vars: Map.of_pairs([("TMPDIR", "/shared")]) }

test "a scratch folder is private, and is gone afterward even if the work fails" {
  io.make_folders("/shared")
  is_failing = each(true, false)
  with_folder(path => {
    expect file_details.metadata(path, follow: false)?.mode == 0o700
    io.save("{path}/file", "")
    if is_failing { fail Trouble { message: "" } }
  }) catch Trouble(_) {}

  expect io.list_names("/shared").is_empty()
}

test "hunts that begin and end at the same time leave each other's folders alone" {
  io.make_folders("/shared")
  simulate(only: [], () => {
    _ = tasks.map([0ms, 0ms, 1ms, 2ms], 4, delay => {
      _ = tasks.sleep(delay)
      with_folder(path => {
        io.save_new("{path}/file", "{delay}")
        _ = tasks.sleep(1ms)
        expect io.read_text("{path}/file") == "{delay}"
      })
    })
  })

  expect io.list_names("/shared").is_empty()
}

test "a link, or another user's folder, in place of the common folder is refused" {
  io.make_folders("/shared/project")
  if each(true, false) {
    file_details.make_symlink("/shared/project", "/shared/hunt.scratch")
  } else {
    io.make_folders("/shared/hunt.scratch")
    file_details.chown("/shared/hunt.scratch", 1000, none)
  }

  expect with_folder(_ => {}) fails Trouble {
    message: "/shared/hunt.scratch isn't a folder of yours: set TMPDIR to another",
    output: [],
    is_in_cleanup: false,
  }

  expect io.list_names("/shared/hunt.scratch").is_empty()
}
