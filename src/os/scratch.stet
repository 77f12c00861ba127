// Makes the scratch folders, in the only places where package.stet lets the hunter write. The rest
// of the temporary folder may hold a project or a home folder.
import codec
import file_details
import io
import system
import tasks
import unix
import /src/trials { Trouble }
import ./folders

// Lends `work` a new private folder, and removes it afterward, even after an interrupt.
pub fn with_folder<T: Owned>(work: fn(Path) -> T fails Trouble | io.Error) -> T {
  name = codec.hex(Random.bytes(10))

  // Many users share /tmp, so hunts have no folder in common there. Elsewhere they need one, since
  // a limit can't have both $TMPDIR and a * in it.
  if io.temp_folder().display().trim_suffix("/") == "/tmp" {
    path: Path = "{io.temp_folder()}/hunt.scratch-{name}"
    tasks.uncanceled(forever, () => make(path))
    return lend(path, work)
  }

  common: Path = "{io.temp_folder()}/hunt.scratch"
  path: Path = "{common}/{name}"
  tasks.uncanceled(forever, () => make_in(common, path))
  finally(() => lend(path, work), () => _ = io.remove_folder_if_empty(common, durable: false))
}

fn make(path: Path) {
  file_details.make_folder(path, folders.owner_edits, durable: false)
}

// Another hunt that ends may remove `common` at any time until `path` is in it.
fn make_in(common: Path, path: Path) {
  loop {
    make(common) catch io.Error { reason: :exists, .. } {}
    {
      check_owner(common)
      make(path)
    } catch io.Error { reason: :missing, .. } {
      continue
    }

    return check_owner(common)
  }
}

// Whoever owns a folder could swap a trial's files for their own.
fn check_owner(common: Path) {
  found = file_details.metadata(common, follow: false) else fail io.error(common, :missing)
  if found.kind is not :folder or found.user != Process.user() {
    fail Trouble { message: "{common.display()} isn't a folder of yours: set TMPDIR to another" }
  }
}

fn lend<T: Owned>(path: Path, work: fn(Path) -> T fails Trouble | io.Error) -> T {
  folder = tasks.uncanceled(forever, () => io.Folder.open_to_edit(path))
  finally(
    () => work(path),
    () => {
      folders.empty(folder)
      io.remove(path, durable: false)
    },
  )
}

fn finally<T: Owned>(work: fn() -> T fails Trouble | io.Error, tidy: fn() fails io.Error) -> T {
  result = work() catch e {
    tasks.uncanceled(forever, tidy) catch left {
      system.ignore_failure(left, "pollution-hunter: {left}")
    }

    fail e
  }

  tasks.uncanceled(forever, tidy)
  result
}
