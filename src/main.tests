// Runs the real main, here and for other modules' tests. The scripts in test/ give it real
// profiles.
import ./recording { run_of }

with main

// Has the loader answer with these two runs, and returns the exit code.
pub fn run_main(before: [Text], after: [Text], options: Str) -> u8 {
  run_main_on(run_of(before), run_of(after), options)
}

pub fn run_main_on(before: Profile, after: Profile, options: Str) -> u8 {
  Env.arguments = ". before.prof after.prof {options}".words().map(word => "{word}")
  Pstats.load.answer_next(records_of(before))
  Pstats.load.answer_next(records_of(after))
  main()
}

fn records_of(run: Profile) -> List<loader.FunctionRecord> {
  run.functions.map(function => loader.FunctionRecord {
    site: function.site,
    calls: function.calls,
    primitive_calls: function.primitive_calls,
    seconds: in_seconds(function.times),
    callers: function.callers.map(caller => loader.CallerRecord {
      caller: caller.position,
      calls: caller.calls,
      seconds: caller.times.map(in_seconds),
    }),
  })
}

fn in_seconds(times: profile.Times) -> loader.Seconds {
  loader.Seconds { own: F64(times.own) / 1e9, cumulative: F64(times.cumulative) / 1e9 }
}

pub fn full_report(before: Profile, after: Profile, options: Str = "") -> Text {
  expect run_main_on(before, after, options) == 0
  Stdout.out.utf8_lossy()
}

pub fn brief(before: [Text], after: [Text], options: Str = "") -> Text {
  expect run_main(before, after, "--brief {options}") == 0
  Stdout.out.utf8_lossy()
}

// Returns the lines under YOUR CODE. It has to follow the difference, and change nothing else.
pub fn your_code(
  before: [Text],
  after: [Text],
  mine: Str = "--mine job.py",
  options: Str = "",
) -> Text {
  Stdout.out.clear()
  expect run_main(before, after, options) == 0
  plain = Stdout.out.utf8_lossy()
  expect run_main(before, after, "{mine} {options}") == 0
  output = Stdout.out.utf8_lossy()
  lines = output[plain.size..].lines()
  last = lines.find_where(line => line.ends_with("  in all")) else panic("it ends with a total")
  expect lines[3] == "" and lines[4].trim() == "YOUR CODE"
  expect lines[..3] + lines[last + 1..] == plain.lines()
  lines[5..last + 1].join("\n")
}

test "a missing profile is refused" {
  Env.arguments = ["profiles", "a.prof", "b.prof"]
  expect main() == 1
  expect Log.lines == ["where-time-went: can't use a.prof in profiles: no such file or directory"]
  expect Stdout.out == ""
}

test "a profile with impossible numbers is refused" {
  Env.arguments = ["profiles", "a.prof", "b.prof"]
  Pstats.load.answer_next([
    loader.FunctionRecord {
      site: loader.Site { file: "job.py", line: 1, name: "main" },
      calls: -1,
      primitive_calls: 1,
      seconds: loader.Seconds { own: 1.0, cumulative: 1.0 },
      callers: [],
    },
  ])
  expect main() == 1
  expect Log.lines == [
    "where-time-went: can't use a.prof in profiles: a count of calls in it is negative or too large",
  ]
}

test "a wrong command line is refused" {
  arguments = each("dir a", "dir a b --top 0", "dir a b --noise=-1ms", "dir a b --noise 5")
  Env.arguments = arguments.words().map(word => "{word}")
  expect main() == 2
}

test "--brief refuses the command lines that the full report does" {
  job: List<Text> = ["main 1 100"]
  expect run_main(job, job, "--brief --mine elsewhere") == 2
  expect Log.lines == ["where-time-went: no file in either profile is selected by --mine elsewhere"]

  Env.arguments = ["dir", "a", "b", "--brief", "--depth", "0"]
  expect main() == 2
  expect Stdout.out == ""
}
