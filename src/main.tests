// Runs the real main, here and for other modules' tests. The scripts in test/ give it real
// profiles.
import ./recording { edited, ms, run_of }

with main

// Has the loader answer with these two runs, and returns the exit code.
pub fn run_main(before: [Text], after: [Text], options: Str) -> u8 {
  run_main_on(run_of(before), run_of(after), options)
}

pub fn run_main_on(before: Profile, after: Profile, options: Str) -> u8 {
  Env.arguments = ". before.prof after.prof {options}".words().map(word => "{word}")
  Pstats.load.answer_next(records_of(before))
  Pstats.load.answer_next(records_of(after))
  main()
}

fn records_of(run: Profile) -> List<loader.FunctionRecord> {
  run.functions.map(function => loader.FunctionRecord {
    site: function.site,
    calls: function.calls,
    primitive_calls: function.primitive_calls,
    seconds: in_seconds(function.times),
    callers: function.callers.map(caller => loader.CallerRecord {
      caller: caller.position,
      calls: caller.calls,
      seconds: caller.times.map(in_seconds),
    }),
  })
}

fn in_seconds(times: profile.Times) -> loader.Seconds {
  loader.Seconds { own: F64(times.own) / 1e9, cumulative: F64(times.cumulative) / 1e9 }
}

pub fn full_report(before: Profile, after: Profile, options: Str = "") -> Text {
  expect run_main_on(before, after, options) == 0
  Stdout.out.utf8_lossy()
}

pub fn brief(before: [Text], after: [Text], options: Str = "") -> Text {
  expect run_main(before, after, "--brief {options}") == 0
  Stdout.out.utf8_lossy()
}

// Returns the lines under YOUR CODE. It has to follow the difference, and change nothing else.
pub fn your_code(
  before: [Text],
  after: [Text],
  mine: Str = "--mine job.py",
  options: Str = "",
) -> Text {
  Stdout.out.clear()
  expect run_main(before, after, options) == 0
  plain = Stdout.out.utf8_lossy()
  expect run_main(before, after, "{mine} {options}") == 0
  output = Stdout.out.utf8_lossy()
  lines = output[plain.size..].lines()
  last = lines.find_where(line => line.ends_with("  in all")) else panic("it ends with a total")
  expect lines[3] == "" and lines[4].trim() == "YOUR CODE"
  expect lines[..3] + lines[last + 1..] == plain.lines()
  lines[5..last + 1].join("\n")
}

test "a missing profile is refused" {
  Env.arguments = ["profiles", "a.prof", "b.prof"]
  expect main() == 1
  expect Log.lines == ["where-time-went: can't use a.prof in profiles: no such file or directory"]
  expect Stdout.out == ""
}

test "a profile with impossible numbers is refused" {
  Env.arguments = ["profiles", "a.prof", "b.prof"]
  Pstats.load.answer_next([
    loader.FunctionRecord {
      site: loader.Site { file: "job.py", line: 1, name: "main" },
      calls: -1,
      primitive_calls: 1,
      seconds: loader.Seconds { own: 1.0, cumulative: 1.0 },
      callers: [],
    },
  ])
  expect main() == 1
  expect Log.lines == [
    "where-time-went: can't use a.prof in profiles: a count of calls in it is negative or too large",
  ]
}

test "a wrong command line is refused" {
  arguments = each("dir a", "dir a b --top 0", "dir a b --noise=-1ms", "dir a b --noise 5")
  Env.arguments = arguments.words().map(word => "{word}")
  expect main() == 2
}

test "a path that selects no file is named, and there's no report" {
  job: List<Text> = ["main lib/log.py:debug:1 60 60"]
  expect run_main(job, job, "--mine job.py --mine lib/lo --mine jo") == 2
  expect Log.lines
    == ["where-time-went: no file in either profile is selected by --mine lib/lo or --mine jo"]
  expect Stdout.out == ""
}

// Client and Row are dataclasses. cProfile kept Row's `__init__`, and gave it Client's callees too.
fn with_shared_record(connections: Int) -> Profile {
  connect = "main wrapper:3 connect:7"
  sound = run_of([
    "{connect} wrapper:3 {connections} 0",
    "{connect} wrapper:3 log:5 {connections} 0",
    "{connect} Client {connections} 0",
    "{connect} Client lib/tls.py:context:1 {connections} {50 * connections}",
    "main wrapper:3 tabulate:9 <string>:__init__:2 wrapper:3 log:5 1 0",
  ])
  recording.with_lost_record(sound, lost: "Client", kept: "__init__")
}

test "a record that two dataclasses shared gets a warning, though it's in a recursion" {
  expect run_main_on(with_shared_record(20), with_shared_record(60), "--brief") == 0
  expect Stdout.out.utf8_lossy() == """
     1.000 s  before
     3.000 s  after
    +2.000 s  difference (+200.0%)

    +2.000 s  1. context (lib/tls.py:1): called more often
    +0.000 s  everything else
              before: WARNING: its times don't add up
              after: WARNING: its times don't add up

    """

  expect run_main_on(with_shared_record(20), with_shared_record(60), "") == 0
  expect Stdout.out.utf8_lossy().lines().last_items(4).map(line => line.trim()) == [
    "before: WARNING: its times don't add up",
    "__init__ (<string>:2): it took 1.000 s less than its parts add up to",
    "after: WARNING: its times don't add up",
    "__init__ (<string>:2): it took 3.000 s less than its parts add up to",
  ]
}

test "a library isn't mine because its file is named like one that I stopped using" {
  summarize = "app/job.py:main:1 app/job.py:summarize:3"
  fetch = "app/job.py:main:1 app/job.py:fetch:5"
  output = brief(
    [
      "{summarize} 1 700",
      "{summarize} app/helpers/__init__.py:note:1 app/helpers/__init__.py:__init__:3 1 0",
      "{fetch} 1 300",
      "{fetch} app/utils.py:cached:1 1 0",
    ],
    [
      "{summarize} 1 700",
      "{summarize} lib/logging/__init__.py:warning:1 1 300",
      "{summarize} lib/logging/__init__.py:warning:1 lib/logging/__init__.py:__init__:4 1 500",
      "{fetch} 1 300",
      "{fetch} lib/web/utils.py:download:1 1 200",
    ],
    "--mine app",
  )
  expect output == """
     1.000 s  before
     2.000 s  after
    +1.000 s  difference (+100.0%)

    +0.800 s  1. summarize (app/job.py:3): costs more per call
    +0.200 s  2. fetch (app/job.py:5): costs more per call
    +0.000 s  everything else

    """
}

fn hint_for(path: Str) -> Text {
  "where-time-went: {path} spans a run but isn't counted as yours; if it is, add --mine {path}"
}

test "a script that --mine left out is named on standard error" {
  script = "~:exec:0 job.py:<module>:1"
  output = brief(
    ["{script} /project/store.py:save:1 1 900", "{script} load 1 100"],
    ["{script} /project/store.py:save:1 1 900", "{script} load 1 500"],
    "--mine /project",
  )
  expect output == """
     1.000 s  before
     1.400 s  after
    +0.400 s  difference (+40.0%)

    +0.400 s  everything else

    """
  expect Log.lines == [hint_for("job.py")]
}

// A run of 2 s, of which `outside` ms are around the script, and `idle` ms are in an import.
fn scripted(file: Str, outside: Int, idle: Int) -> List<Text> {
  [
    "~:exec:0 1 {outside}",
    "~:exec:0 {file}:<module>:1 app/store.py:save:1 1 {2000 - outside - idle}",
    "~:exec:0 {file}:<module>:1 lib/chart.py:<module>:1 1 {idle}",
  ]
}

test "just the scripts that aren't mine and span a run are named, if none's charge changed" {
  files = each(
    ("job.py", "job.py"),
    ("old.py", "new.py"),
    ("<string>", "job.py"),
    ("job.py", "app/job.py"),  // These are matched, so both are mine.
  )
  outside = each((10, 10), (10, 11), (11, 10), (11, 11))
  change = each(-51, -50, 50, 51)
  before = scripted(files.0, outside.0, 100)
  after = scripted(files.1, outside.1, 100 + change + outside.0 - outside.1)
  options = "--mine app --noise 50ms {each("", "--brief")}"
  expect run_main(before, after, options) == 0
  expect not Stdout.out.contains("--mine")

  var expected = Set<Text>()
  if change.abs() > 50 and files.1 != "app/job.py" {
    if outside.0 == 10 and files.0 != "<string>" { expected.add(hint_for(files.0)) }
    if outside.1 == 10 { expected.add(hint_for(files.1)) }
  }

  expect Log.lines == expected.keys()
}

test "time that a profile lost is unexplained in both sections, and gets a warning" {
  lossy = edited(run_of(["main load:3 1 1300"]), functions => {
    functions[0].times.cumulative += 500 * ms
  })

  expect run_main_on(run_of(["main load:3 1 1000"]), lossy, "--mine job.py") == 0
  expect Stdout.out.utf8_lossy() == """
     1.000 s  before
     1.800 s  after
    +0.800 s  difference (+80.0%)

              YOUR CODE
    +0.300 s  1. load (job.py:3)
                 costs more per call
                 calls 1 -> 1, charged per call 1.000 s -> 1.300 s
                 made up of:
                   +0.300 s  its own time

    +0.000 s  charged to none of your functions
    +0.500 s  unexplained
    +0.800 s  in all

              SLOWDOWNS
    +0.300 s  1. load (job.py:3)
                 costs more per call
                 calls 1 -> 1, own time per call 1.000 s -> 1.300 s
                 called from:
                   +0.300 s  main (job.py:1)

              ACCOUNT
    +0.300 s  1 slowdown
    +0.000 s  0 speedups
    +0.000 s  unexplained: changes within the noise threshold of 9.000 ms each
    +0.500 s  unexplained: time that the profiles give to no function
    +0.800 s  in all

              CHECKS
              before: its times add up
              after: WARNING: its times don't add up
                 main (job.py:1): 500.000 ms of its time is in no function's record

    """
}

test "a whole report with both reasons, callers past --depth and a line for rounding" {
  before = run_of([
    "main orders:3 load:5 parse:6 1 600",
    "main refunds:4 load:5 parse:6 1 400",
    "main fetch:8 1 100",
    "main save:10 4 400",
  ])
  after = run_of([
    "main refunds:4 load:5 parse:6 1 700",
    "main orders:3 load:5 parse:6 1 1500.4",
    "main fetch:8 2 500.4",
    "main save:10 2 200",
  ])
  expect full_report(before, after, "--depth 2") == """
     1.500 s  before
     2.901 s  after
    +1.401 s  difference (+93.4%)

              SLOWDOWNS
    +1.200 s  1. parse (job.py:6)
                 costs more per call
                 calls 2 -> 2, own time per call 500.000 ms -> 1.100 s
                 called from:
                   +1.200 s  load (job.py:5)
                     +0.900 s  orders (job.py:3) [estimated] ...
                     +0.300 s  refunds (job.py:4) [estimated] ...

    +0.400 s  2. fetch (job.py:8)
                 called more often, and costs more per call
                 calls 1 -> 2, own time per call 100.000 ms -> 250.200 ms
                 estimated: +0.250 s from the number of calls, +0.150 s from their cost
                 called from:
                   +0.400 s  main (job.py:1)

              SPEEDUPS
    -0.200 s  1. save (job.py:10)
                 called less often
                 calls 4 -> 2, own time per call 100.000 ms -> 100.000 ms
                 estimated: -0.200 s from the number of calls, +0.000 s from their cost

              ACCOUNT
    +1.600 s  2 slowdowns
    -0.200 s  1 speedup
    +0.000 s  unexplained: changes within the noise threshold of 14.504 ms each
    +0.001 s  rounding
    +1.401 s  in all

              CHECKS
              before: its times add up
              after: its times add up

    """
}

test "a profile with three kinds of gap gets a report, with the worst gap first" {
  sound = run_of(["main load:3 1 1000", "main save:5 1 1100", "main ping:7 3 900"])
  damaged = edited(sound, functions => {
    functions[1].times.own = 800 * ms
    functions[2].times.cumulative = 800 * ms
    functions[3].calls = 1
    functions[3].primitive_calls = 1
  })

  expect full_report(sound, damaged) == """
     3.000 s  before
     3.000 s  after
    +0.000 s  difference (+0.0%)

              SPEEDUPS
    -0.200 s  1. load (job.py:3)
                 costs less per call
                 calls 1 -> 1, own time per call 1.000 s -> 800.000 ms

              ACCOUNT
    +0.000 s  0 slowdowns
    -0.200 s  1 speedup
    +0.000 s  unexplained: changes within the noise threshold of 15.000 ms each
    +0.200 s  unexplained: time that the profiles give to no function
    +0.000 s  in all

              CHECKS
              before: its times add up
              after: WARNING: its times don't add up
                 save (job.py:5): it took 300.000 ms less than its parts add up to
                 load (job.py:3): its own time is 200.000 ms off from its callers' records
                 ping (job.py:7): its callers made 2 calls more than it got

    """
}

test "--brief refuses the command lines that the full report does" {
  job: List<Text> = ["main 1 100"]
  expect run_main(job, job, "--brief --mine elsewhere") == 2
  expect Log.lines == ["where-time-went: no file in either profile is selected by --mine elsewhere"]

  Env.arguments = ["dir", "a", "b", "--brief", "--depth", "0"]
  expect main() == 2
  expect Stdout.out == ""
}
