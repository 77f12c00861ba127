// The master is what every trial gets a copy of. No test is told about it, and the project is only
// copied to it once, so the programmer can go on editing that.
import io
import /src/areas { Area, Layout }
import ./copying { Copier }
import ./folders
import ./relocation { Relocation }
import ./repository

// Makes it in the scratch folder `store`, from the project and what --home names.
pub fn prepare(project: Path, store: Path, layout: Layout, relocation: Relocation) -> io.Folder {
  master = io.Folder.open_or_create("{store}/master")
  for area in Area.all {
    master.make_folders(layout.folder(area), mode: folders.owner_edits, durable: false)
  }

  from = io.Folder.open_to_read(project)
  to = master.subfolder(layout.folder(:project))
  for path in repository.copy_project(relocation, from, to, io.real_path(store)) {
    log_left_out(path)
  }

  for path in copying.copy_home(relocation, master.subfolder(layout.folder(:home))) {
    log_left_out("{Area.home.shown}/{path}")
  }

  master
}

// Replaces all that it holds. The files are copied and not moved, since one may have a hard link
// outside, and change through it.
pub fn refill(master: io.Folder, from: io.Folder, layout: Layout) {
  folders.empty(master)
  var copier = Copier()
  copier.copy_scratch_contents(from, master)
  for path in copier.left_out { log_left_out(layout.shown_path(path)) }
}

fn log_left_out(path: Str) {
  Log.line("{path} is a socket or a device, so it isn't copied")
}
