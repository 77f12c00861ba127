// Runs --setup on the stage, and makes what it leaves the master.
import exec
import /src/report
import ./children
import ./master
import ./stage { Stage }

pub fn run(stage: Stage, command: Text) {
  // However the setup ends, it's cleaned up, and the hunt only begins if both have worked.
  claim after run_and_keep failed _ { Stage.clean_up called }
  claim if succeeds {
    run_and_keep returned _ and after run_and_keep returned _ { Stage.clean_up returned _ }
  }

  run_and_keep(stage, command) catch e {
    stage.clean_up()
    fail e
  }

  stage.clean_up()
}

fn run_and_keep(stage: Stage, command: Text) {
  // What it left is only kept if it passed, and once no process is left to change it.
  claim if succeeds {
    last children.run_test returned ended and ended.outcome is :passed
  }

  claim before master.refill(_, _, _) { last Exec.adopted returned :ok(pids) and pids.is_empty() }

  stage.fill()
  ended = stage.run(["sh", "-c", command], keeps_output: true, timeout: forever)
  if ended.outcome is not :passed {
    fail report.failed_setup(ended.outcome, ended.output, stage.layout)
  }

  children.kill_orphans(_ => false)
  master.refill(stage.master, stage.folder, stage.layout)
}
