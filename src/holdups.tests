// Hunts in which the hunter's own work holds up the victim, while a leftover process runs out of
// time. Times are milliseconds.
import ./causes { Diagnosis }
import ./leftovers { Leftover, Selection, Survey }
import ./samples { daemon, new_file, pollution_of, progress_after, whole_hunt }
import ./trials { Lab, Outcome, Ran, Replay }

type Length = Int where 0 <= it <= 3000
type Lifetime = Int where 1 <= it <= 5000
type Lengths = List<Length> where it.size <= 4

// The first test leaves a process and some harmless files. The victim fails if the process
// is running when it starts.
type BusyLab {
  lifetime: Lifetime,
  scan_length: Length,       // to compare the files
  removal_lengths: Lengths,  // one for each file
}

fn server() -> Leftover { daemon("server") }

BusyLab is Lab {
  fn run(edit self, tests: [Int], pauses: [Duration], selection: Selection?) -> Replay {
    earlier = tests.map(test => Ran { outcome: :passed, left_process: test == 0 })
    if not tests.has(0) { return Replay { outcome: :passed, output: "", earlier } }

    var now = pauses[0].ms(), survey = Survey {}, removal = 0
    if selection is some(chosen) {
      var files = List<Leftover>()
      if chosen.scope is :everything {
        now += @scan_length
        files = List.filled_by(@removal_lengths.size, at => new_file("file{at}"))
      }

      survey = chosen.apply(if now < @lifetime { files + [server()] } else { files })
      for at, file in files {
        if survey.removed.has(file) { removal += @removal_lengths[at] }
      }

      now += max(removal, chosen.least_length.ms())
    }

    is_harmed = now < @lifetime and not survey.removed.has(server())
    outcome: Outcome = if is_harmed { :exited(1) } else { :passed }
    Replay { outcome, output: "", earlier, survey, removal_length: Duration.from_ms(removal) }
  }
}

fn named_in(lab: BusyLab) -> List<Leftover> {
  pollution_of(whole_hunt(lab, 1, 2)).diagnosis.named()
}

test "however long files take to compare, the process is the cause" (
  lifetime: Lifetime,
  scan_length: Length,
  removal_lengths: Lengths,
) {
  expect named_in(BusyLab { lifetime, scan_length, removal_lengths }) == [server()]
}

test "however long a harmless file takes to remove, it isn't blamed" (
  lifetime: Lifetime,
  removal_lengths: Lengths,
) {
  expect named_in(BusyLab { lifetime, scan_length: 0, removal_lengths }) == [server()]
}

test "a stopped hunt has the cause that was found when only processes were tried" {
  lab = BusyLab { lifetime: 100, scan_length: 500, removal_lengths: [] }
  var trial_count = 0, latest: Diagnosis? = none
  while progress_after(trial_count, lab, 2, 2) is some(progress) {
    latest = progress.diagnosis
    trial_count += 1
  }

  expect latest is some(found) and found.scope is :processes and found.named() == [server()]
}
