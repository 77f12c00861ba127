import cli
import io
import system
import ./order

// Finds the earlier test, and the leftover file or process, that makes a later test fail.
data Options {
  project: cli.File,  // the project's folder, which is only read
  order: cli.File,    // a file that lists the tests in the failing order, one on each line
  command: Words,     // runs one test, whose name replaces {} or else is added at the end
  victim: Text?,      // the test that fails, if it isn't the last in ORDER
}

type Words = List<Text> where it.size > 0

Options is cli.Cli {
  project as "PROJECT", order as "ORDER", command as "COMMAND", victim as "--victim TEST"
}

fn report_trouble(message: Str) -> u8 {
  io.report(2, "pollution-hunter: {system.unquoted_line(message)}")
}

fn run(options: Options) -> u8 {
  tests = order.parse(io.read(options.order.path()), options.victim) catch e {
    return match e {
      order.OrderError(problem) => report_trouble(problem.message)
      io.Error(problem) => report_trouble("{problem}")
    }
  }

  Console.print("{tests.victim} runs after {tests.earlier.size.with_noun("test", "tests")}")
  0
}

fn main() -> u8 {
  options = cli.read<Options>("pollution-hunter") catch e { return cli.report(e) }
  run(options)
}
