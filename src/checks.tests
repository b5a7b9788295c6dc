// What the report says about damaged profiles. audit.tests checks which gaps are found.
import ./account { Account }
import ./comparison { Comparison }
import ./main { full_report, run_main_on }
import ./profile { Profile }
import ./reading { trimmed_lines }
import ./recording { edited, ms, run_of, without_callers }
import ./report { Detail, render }

with main

// Returns the lines under CHECKS, without their indents.
fn checks_of(before: Profile, after: Profile, noise: profile.Amount = 0) -> List<Text> {
  compared = Comparison(before, after)
  report = render(compared, Account(compared, noise), Detail { top: 2, depth: 2 })
  (_, some(checks)) = report.cut_text("CHECKS\n") else panic("every report has checks")
  trimmed_lines(checks)
}

test "each profile gets its own verdict, whatever the noise threshold" {
  sound = run_of(["main 1 100", "main load 1 900"])
  bad = edited(sound, functions => { functions[0].times.cumulative += 50 * ms })
  gap = "main (job.py:1): 50.000 ms of its time is in no function's record"
  noise = each(0, 1000 * ms)
  expect checks_of(bad, sound, noise)
    == ["before: WARNING: its times don't add up", gap, "after: its times add up"]
  expect checks_of(sound, bad, noise)
    == ["before: its times add up", "after: WARNING: its times don't add up", gap]
}

test "each kind of gap is put in words, and those that don't fit are counted" {
  sound = run_of(["main a 1 100", "main b 1 100", "main c 3 100"])
  expect checks_of(sound, edited(sound, functions => { functions[3].calls = 1 }))[2..]
    == ["c (job.py:1): its callers made 2 calls more than it got"]

  bad = edited(sound, functions => {
    functions[1].times.own -= 20 * ms
    functions[2].times.cumulative -= 30 * ms
    functions[3].calls = 1
  })

  expect checks_of(sound, bad)[2..] == [
    "b (job.py:1): it took 30.000 ms less than its parts add up to",
    "a (job.py:1): its own time is 20.000 ms off from its callers' records",
    "1 more (see --top)",
  ]
}

test "a profile without callers says what it can't show" {
  sound = run_of(["main a 1 100"])
  expect checks_of(without_callers(sound), sound) == [
    "before: its times add up",
    "it records no callers, so it shows no recursions or callers' shares",
    "after: its times add up",
  ]
}

test "a profile with three kinds of gap gets a report, with the worst gap first" {
  sound = run_of(["main load:3 1 1000", "main save:5 1 1100", "main ping:7 3 900"])
  damaged = edited(sound, functions => {
    functions[1].times.own = 800 * ms
    functions[2].times.cumulative = 800 * ms
    functions[3].calls = 1
    functions[3].primitive_calls = 1
  })

  expect full_report(sound, damaged) == """
     3.000 s  before
     3.000 s  after
    +0.000 s  difference (+0.0%)

              SPEEDUPS
    -0.200 s  1. load (job.py:3)
                 costs less per call
                 calls 1 -> 1, own time per call 1.000 s -> 800.000 ms

              ACCOUNT
    +0.000 s  0 slowdowns
    -0.200 s  1 speedup
    +0.000 s  unexplained: changes within the noise threshold of 15.000 ms each
    +0.200 s  unexplained: time that the profiles give to no function
    +0.000 s  in all

              CHECKS
              before: its times add up
              after: WARNING: its times don't add up
                 save (job.py:5): it took 300.000 ms less than its parts add up to
                 load (job.py:3): its own time is 200.000 ms off from its callers' records
                 ping (job.py:7): its callers made 2 calls more than it got

    """
}

// Client and Row are dataclasses. cProfile kept Row's `__init__`, and gave it Client's callees too.
fn with_shared_record(connections: Int) -> Profile {
  connect = "main wrapper:3 connect:7"
  sound = run_of([
    "{connect} wrapper:3 {connections} 0",
    "{connect} wrapper:3 log:5 {connections} 0",
    "{connect} Client {connections} 0",
    "{connect} Client lib/tls.py:context:1 {connections} {50 * connections}",
    "main wrapper:3 tabulate:9 <string>:__init__:2 wrapper:3 log:5 1 0",
  ])
  recording.with_lost_record(sound, lost: "Client", kept: "__init__")
}

test "a record that two dataclasses shared gets a warning, though it's in a recursion" {
  expect run_main_on(with_shared_record(20), with_shared_record(60), "--brief") == 0
  expect Stdout.out.utf8_lossy() == """
     1.000 s  before
     3.000 s  after
    +2.000 s  difference (+200.0%)

    +2.000 s  1. context (lib/tls.py:1): called more often
    +0.000 s  everything else
              before: WARNING: its times don't add up
              after: WARNING: its times don't add up

    """

  expect run_main_on(with_shared_record(20), with_shared_record(60), "") == 0
  expect Stdout.out.utf8_lossy().lines().last_items(4).map(line => line.trim()) == [
    "before: WARNING: its times don't add up",
    "__init__ (<string>:2): it took 1.000 s less than its parts add up to",
    "after: WARNING: its times don't add up",
    "__init__ (<string>:2): it took 3.000 s less than its parts add up to",
  ]
}

test "time that a profile lost is unexplained in both sections, and gets a warning" {
  lossy = edited(run_of(["main load:3 1 1300"]), functions => {
    functions[0].times.cumulative += 500 * ms
  })

  expect run_main_on(run_of(["main load:3 1 1000"]), lossy, "--mine job.py") == 0
  expect Stdout.out.utf8_lossy() == """
     1.000 s  before
     1.800 s  after
    +0.800 s  difference (+80.0%)

              YOUR CODE
    +0.300 s  1. load (job.py:3)
                 costs more per call
                 calls 1 -> 1, charged per call 1.000 s -> 1.300 s
                 made up of:
                   +0.300 s  its own time

    +0.000 s  charged to none of your functions
    +0.500 s  unexplained
    +0.800 s  in all

              SLOWDOWNS
    +0.300 s  1. load (job.py:3)
                 costs more per call
                 calls 1 -> 1, own time per call 1.000 s -> 1.300 s
                 called from:
                   +0.300 s  main (job.py:1)

              ACCOUNT
    +0.300 s  1 slowdown
    +0.000 s  0 speedups
    +0.000 s  unexplained: changes within the noise threshold of 9.000 ms each
    +0.500 s  unexplained: time that the profiles give to no function
    +0.800 s  in all

              CHECKS
              before: its times add up
              after: WARNING: its times don't add up
                 main (job.py:1): 500.000 ms of its time is in no function's record

    """
}
