// Puts one path in a trial back as it is in the master copy, and leaves the rest alone.
import file_details
import io
import /src/changes { Change, Node }
import /src/paths
import ./copying { Copier }
import ./folders

// At the stage's top. It goes when the trial is cleaned up, once no process is left to write in it.
const aside = "removed-leftovers"

// `is_busy` says that a process is running, which may change any of these paths meanwhile.
pub fn undo_all(undone: [Change], master: io.Folder, stage: io.Folder, is_busy: Bool = false) {
  // With one copier, two names of a file that are both restored are linked again.
  var copier = Copier()
  new_folders = Set.of(undone.filter(change => change.made_folder()).map(change => change.path))
  for change in undone {
    // Its folder will take it along, which is much quicker.
    if paths.folders_above(change.path).any(folder => new_folders.has(folder)) { continue }

    folders.check_canceled(stage)
    folders.with_way_open(master, change.path, () => {
      folders.with_way_open(stage, change.path, () => {
        undo(change, master, stage, is_busy, edit copier)
      }) catch e {
        // The process has changed the path again, as it could have just after it was put back.
        if not (is_busy and folders.has_changed(e.reason)) { fail e }
      }
    })
  }
}

fn undo(change: Change, master: io.Folder, stage: io.Folder, is_busy: Bool, edit copier: Copier) {
  if change.before is some(was) and change.after is some(now) {
    if restore_in_place(change.path, was, now, master, stage) { return }
  }

  if is_busy and change.made_folder() {
    set_aside(stage, change.path)
  } else {
    folders.remove(stage, change.path)
  }

  if change.before is not none { copier.copy_scratch(master, stage, change.path) }
}

// A folder can't be emptied while a process is filling it, but it can be moved in one step. It
// stays as deep as it was, so that a .. from inside it doesn't climb out of the stage.
fn set_aside(stage: io.Folder, path: Str) {
  place = "{aside}/{path}"
  stage.make_folders(place.cut_last('/').0, mode: folders.owner_edits, durable: false)
  stage.rename(path, place, durable: false) catch io.Error { reason: :denied, .. } {
    folders.set_mode(stage, path, folders.owner_edits)
    stage.rename(path, place, durable: false)
  }
}

// Replacing a file would also free a lock on it, and the file would take the lock's blame. Returns
// false if it has to be replaced anyway.
fn restore_in_place(path: Str, was: Node, now: Node, master: io.Folder, stage: io.Folder) -> Bool {
  if was.content is :folder and now.content is :folder {
    folders.set_mode(stage, path, was.mode)
    return true
  }

  (:file(old_file), :file(new_file)) = (was.content, now.content) else return false

  // Another name for the file could be anywhere, even in the real project.
  found = file_details.metadata_in(stage, path) else return false
  if found.kind is not :file or found.links > 1 or old_file.names > 1 { return false }

  if not old_file.has_same_bytes(new_file) {
    folders.set_mode(stage, path, folders.owner_edits)

    // A program that's running can't be written.
    file = stage.open_to_write(path, create: false) catch io.Error { reason: :busy, .. } {
      return false
    }

    file.resize(0)
    copying.copy_bytes(folders.open(master, path), file)
    file.close()
  }

  original = file_details.metadata_in(master, path) else fail master.error(path, :missing)
  copying.copy_metadata(original, stage, path)
  true
}
