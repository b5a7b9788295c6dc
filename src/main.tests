// These run the real main. The scripts in test/ give it real profiles.
import system { FakeEnv, FakeLog, FakeStdout }

with Env = FakeEnv.new(), Log = FakeLog.new(), Stdout, Console = FakeStdout.new()

test "a missing profile is refused" {
  Env.arguments = ["profiles", "a.prof", "b.prof"]
  expect main() == 1
  expect Log.lines == ["where-time-went: can't use a.prof in profiles: no such file or directory"]
  expect Stdout.out == ""
}

test "a profile with impossible numbers is refused" {
  Env.arguments = ["profiles", "a.prof", "b.prof"]
  Pstats.load.answer_next([
    loader.FunctionRecord {
      site: loader.Site { file: "job.py", line: 1, name: "main" },
      calls: -1,
      primitive_calls: 1,
      seconds: loader.Seconds { own: 1.0, cumulative: 1.0 },
      callers: [],
    },
  ])
  expect main() == 1
  expect Log.lines == [
    "where-time-went: can't use a.prof in profiles: a count of calls in it is negative or too large",
  ]
}

test "a wrong command line is refused" {
  arguments = each("dir a", "dir a b --top 0", "dir a b --noise=-1ms", "dir a b --noise 5")
  Env.arguments = arguments.words().map(word => "{word}")
  expect main() == 2
}
