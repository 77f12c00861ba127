// The stage is the scratch folder in which the setup and every trial run, so that all of them see
// the same full paths.
import exec
import io
import system
import /src/areas { Layout }
import /src/trials { Trouble }
import ./children { Ended, TestRun }
import ./copying { Copier }
import ./folders

pub data Stage {
  folder: io.Folder,
  master: io.Folder,  // what it's filled from
  layout: Layout,
  variables: List<exec.EnvVar>,
}

pub fn Stage.fill(self) {
  var copier = Copier()
  copier.copy_scratch_contents(@master, @folder)
}

// Runs a command in the project's copy.
pub fn Stage.run(self, take words: List<Text>, keeps_output: Bool, timeout: Duration) -> Ended {
  folder = system.any_path(@layout.full_path(:project))
  children.run_test(TestRun { words, folder, variables: @variables, keeps_output, timeout })
}

// Processes go first, or they could write to the folder as it's emptied.
pub fn Stage.clean_up(self) {
  claim before folders.empty(_) { last Exec.adopted returned :ok(pids) and pids.is_empty() }
  claim if succeeds {
    any folders.empty(folder) returned _ { folder.name == @folder.name }
  }

  children.kill_orphans(_ => false)
  folders.empty(@folder) catch e {
    fail Trouble { message: "can't clean up after a trial: {e}", is_in_cleanup: true }
  }
}
