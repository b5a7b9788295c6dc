import ./decorators { Timed, job_comparison }
import ./reading { figures, line_after, trimmed_lines }
import ./recording { Sample, edited, ms, run_of, sampled, without_caller_times, without_callers }
import ./scribbles { Scribble, scribbled }

pub fn report_of(before: [Text], after: [Text], top: Limit = 5) -> Text {
  compared = Comparison(run_of(before), run_of(after))
  render(compared, Account(compared, 10 * ms), Detail { top, depth: 2 })
}

pub fn job_report(job: [Timed], top: Limit = 5, noise: profile.Amount = 10 * ms) -> Text {
  compared = job_comparison(job)
  render(compared, Account(compared, noise), Detail { top, depth: 1 })
}

// The user's file is job.py.
fn report_with_bill(compared: Comparison, noise: profile.Amount, top: Limit) -> Text {
  bill = Bill(compared, Set.of(["job.py"]), noise)
  render(compared, Account(compared, noise), Detail { top, depth: 2 }, bill)
}

// Findings and their reasons

test "a whole report" {
  report = report_of(
    ["main 1 100", "main split:10 100 1000", "main fetch:20 10 1000", "main save:30 1 500"],
    ["main 1 105", "main split:14 100 4000", "main fetch:24 30 3300", "main log:40 2 50"],
  )
  expect report == """
     2.600 s  before
     7.455 s  after
    +4.855 s  difference (+186.7%)

              SLOWDOWNS
    +3.000 s  1. split (job.py:14, was line 10)
                 costs more per call
                 calls 100 -> 100, own time per call 10.000 ms -> 40.000 ms
                 called from:
                   +3.000 s  main (job.py:1)

    +2.300 s  2. fetch (job.py:24, was line 20)
                 called more often
                 calls 10 -> 30, own time per call 100.000 ms -> 110.000 ms
                 estimated: +2.200 s from the number of calls, +0.100 s from their cost
                 called from:
                   +2.300 s  main (job.py:1)

    +0.050 s  3. log (job.py:40)
                 new: it didn't run before
                 calls 0 -> 2, own time per call none -> 25.000 ms
                 called from:
                   +0.050 s  main (job.py:1)

              SPEEDUPS
    -0.500 s  1. save (job.py:30)
                 gone: it no longer runs
                 calls 1 -> 0, own time per call 500.000 ms -> none

              ACCOUNT
    +5.350 s  3 slowdowns
    -0.500 s  1 speedup
    +0.005 s  unexplained: changes within the noise threshold of 10.000 ms each
    +4.855 s  in all

              CHECKS
              before: its times add up
              after: its times add up

    """
}

test "a recursion is one finding, which is named after its culprit" {
  report = report_of(
    ["main even odd even 9 1000", "main even odd 9 1000"],
    ["main even odd even 9 1020", "main even odd 9 3000"],
    top: 1,
  )
  expect report.contains("+2.020 s  1. odd (job.py:1) and 1 other in a recursion\n")
  expect report.contains("+2.000 s  odd (job.py:1): costs more per call\n")
  expect report.contains("+0.020 s  1 more\n")
}

test "a recursion that got faster is named after the member that saved most, which comes first" {
  report = report_of(
    ["main even odd even 9 1000", "main even odd 9 3000"],
    ["main even odd even 9 1500", "main even odd 9 1000"],
  )
  expect report.contains("-1.500 s  difference (-37.5%)\n")
  expect report.contains("-1.500 s  1. odd (job.py:1) and 1 other in a recursion\n")
  expect line_after("in the recursion:", report) == "-2.000 s  odd (job.py:1): costs less per call"
}

test "more calls to a recursion's costly member aren't taken for costlier calls" {
  report = report_of(
    ["main cheap costly cheap 999 1", "main cheap costly 1 1000"],
    ["main cheap costly cheap 999 1", "main cheap costly 3 3000"],
  )
  expect report.contains("costly (job.py:1): called more often\n")
  expect not report.contains("costs more")
}

test "a slowdown and the speedup that undoes it each get the right words" {
  (slow, of_slowdown, of_speedup) = each(
    ("main f 30 3000", "called more often", "called less often"),
    ("main f 10 3000", "costs more per call", "costs less per call"),
    (
      "main f 20 4000",
      "called more often, and costs more per call",
      "called less often, and costs less per call",
    ),
  )
  expect line_after("1. f (", report_of(["main f 10 1000"], [slow])) == of_slowdown
  expect line_after("1. f (", report_of([slow], ["main f 10 1000"])) == of_speedup
}

test "a recursion's members each get their own reason, even against the group's direction" {
  report =
    report_of(["main a b a 9 1000", "main a b 30 3000"], ["main a b a 9 9000", "main a b 10 1000"])
  expect report.contains("+8.000 s  a (job.py:1): costs more per call\n")
  expect report.contains("-2.000 s  b (job.py:1): called less often\n")
}

test "an estimated share is labeled, and a measured one isn't" {
  report = report_of(
    ["main a load f 1 1000", "main b load f 1 1000"],
    ["main a load f 1 1000", "main b load 4 0", "main b load f 4 4000"],
  )
  expect report.contains("  +3.000 s  load (job.py:1), calls 2 -> 5\n")
  expect report.contains("    +3.000 s  b (job.py:1) [estimated] ...\n")
}

test "small shares that are put together are labeled if they're estimates" {
  report = report_of(
    ["a load f 1 0", "b load f 1 0", "c load f 1 0"],
    ["a load f 1 2000", "b load f 1 20", "c load f 1 10"],
  )
  expect report.contains("    +0.030 s  2 other callers [estimated]\n")
  expect report_of(["a f 1 0", "b f 1 0", "c f 1 0"], ["a f 1 2000", "b f 1 20", "c f 1 10"])
    .contains("  +0.030 s  2 other callers\n")
}

test "a direct caller's share is labeled if either profile only counted callers" {
  before = run_of(["a f 1 1000", "b f 1 1000"])
  after = run_of(["a f 1 1000", "b f 1 3000"])
  compared = if each(true, false) {
    Comparison(without_caller_times(before), after)
  } else {
    Comparison(before, without_caller_times(after))
  }

  report = render(compared, Account(compared, 0), Detail { top: 5, depth: 2 })
  expect line_after("called from:", report).ends_with(" (job.py:1) [estimated]")
}

// Returns the lines under CHECKS, without their indents.
fn checks_of(before: Profile, after: Profile, noise: profile.Amount = 0) -> List<Text> {
  compared = Comparison(before, after)
  report = render(compared, Account(compared, noise), Detail { top: 2, depth: 2 })
  (_, some(checks)) = report.cut_text("CHECKS\n") else panic("every report has checks")
  trimmed_lines(checks)
}

test "each profile gets its own verdict, whatever the noise threshold" {
  sound = run_of(["main 1 100", "main load 1 900"])
  bad = edited(sound, functions => { functions[0].times.cumulative += 50 * ms })
  gap = "main (job.py:1): 50.000 ms of its time is in no function's record"
  noise = each(0, 1000 * ms)
  expect checks_of(bad, sound, noise)
    == ["before: WARNING: its times don't add up", gap, "after: its times add up"]
  expect checks_of(sound, bad, noise)
    == ["before: its times add up", "after: WARNING: its times don't add up", gap]
}

test "each kind of gap is put in words, and those that don't fit are counted" {
  sound = run_of(["main a 1 100", "main b 1 100", "main c 3 100"])
  expect checks_of(sound, edited(sound, functions => { functions[3].calls = 1 }))[2..]
    == ["c (job.py:1): its callers made 2 calls more than it got"]

  bad = edited(sound, functions => {
    functions[1].times.own -= 20 * ms
    functions[2].times.cumulative -= 30 * ms
    functions[3].calls = 1
  })

  expect checks_of(sound, bad)[2..] == [
    "b (job.py:1): it took 30.000 ms less than its parts add up to",
    "a (job.py:1): its own time is 20.000 ms off from its callers' records",
    "1 more (see --top)",
  ]
}

test "a profile without callers says what it can't show" {
  sound = run_of(["main a 1 100"])
  expect checks_of(without_callers(sound), sound) == [
    "before: its times add up",
    "it records no callers, so it shows no recursions or callers' shares",
    "after: its times add up",
  ]
}

test "a name can't drive the terminal" {
  expect not report_of(["f 1 0"], ["\u{1b}[2J 1 100"]).has(0x1b)
}

test "the figures add up as they're printed" (
  earlier: List<Sample>,
  later: List<Sample>,
  noise: u16,
  top: u8,
) {
  compared = Comparison(sampled(earlier), sampled(later))
  report = render(compared, Account(compared, noise), Detail { top: 1 + top % 4, depth: 9 })
  totals = figures(report, "")
  summary = figures(report, "ACCOUNT")
  expect totals[2] == totals[1] - totals[0]
  expect summary[0] == figures(report, "SLOWDOWNS").sum()
  expect summary[1] == figures(report, "SPEEDUPS").sum()
  expect summary[..summary.size - 1].sum() == totals[2] and summary.last() == totals[2]

  // At most 14 figures were rounded, by half a tick each.
  if report.contains("rounding") { expect summary[summary.size - 2].abs() <= 7 }
}

test "profiles that make no sense still get a report that adds up" (
  earlier: List<Scribble>,
  later: List<Scribble>,
  is_huge: Bool,
) {
  scale = if is_huge { profile.max_amount / 1000 } else { ms }
  compared = Comparison(scribbled(earlier, scale), scribbled(later, scale)) catch :too_large {
    return
  }

  summary = figures(render(compared, Account(compared, 0), Detail { top: 9, depth: 9 }), "ACCOUNT")
  expect summary[..summary.size - 1].sum() == summary[summary.size - 1]
}
