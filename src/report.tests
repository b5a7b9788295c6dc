// The findings and the account. The other sections' tests are in your_code.tests, unranked.tests
// and checks.tests, and the marks on matches are in guesses.tests.
import ./decorators { Timed, job_comparison }
import ./main { full_report }
import ./reading { figures, line_after }
import ./recording { Sample, ms, run_of, sampled, without_caller_times }
import ./scribbles { Scribble, scribbled }

with main

pub fn report_of(before: [Text], after: [Text], top: Limit = 5) -> Text {
  compared = Comparison(run_of(before), run_of(after))
  render(compared, Account(compared, 10 * ms), Detail { top, depth: 2 })
}

pub fn job_report(job: [Timed], top: Limit = 5, noise: profile.Amount = 10 * ms) -> Text {
  compared = job_comparison(job)
  render(compared, Account(compared, noise), Detail { top, depth: 1 })
}

// The user's file is job.py.
fn report_with_bill(compared: Comparison, noise: profile.Amount, top: Limit) -> Text {
  bill = Bill(compared, Set.of(["job.py"]), noise)
  render(compared, Account(compared, noise), Detail { top, depth: 2 }, bill)
}

// Findings and their reasons

test "a whole report" {
  report = report_of(
    ["main 1 100", "main split:10 100 1000", "main fetch:20 10 1000", "main save:30 1 500"],
    ["main 1 105", "main split:14 100 4000", "main fetch:24 30 3300", "main log:40 2 50"],
  )
  expect report == """
     2.600 s  before
     7.455 s  after
    +4.855 s  difference (+186.7%)

              SLOWDOWNS
    +3.000 s  1. split (job.py:14, was line 10)
                 costs more per call
                 calls 100 -> 100, own time per call 10.000 ms -> 40.000 ms
                 called from:
                   +3.000 s  main (job.py:1)

    +2.300 s  2. fetch (job.py:24, was line 20)
                 called more often
                 calls 10 -> 30, own time per call 100.000 ms -> 110.000 ms
                 estimated: +2.200 s from the number of calls, +0.100 s from their cost
                 called from:
                   +2.300 s  main (job.py:1)

    +0.050 s  3. log (job.py:40)
                 new: it didn't run before
                 calls 0 -> 2, own time per call none -> 25.000 ms
                 called from:
                   +0.050 s  main (job.py:1)

              SPEEDUPS
    -0.500 s  1. save (job.py:30)
                 gone: it no longer runs
                 calls 1 -> 0, own time per call 500.000 ms -> none

              ACCOUNT
    +5.350 s  3 slowdowns
    -0.500 s  1 speedup
    +0.005 s  unexplained: changes within the noise threshold of 10.000 ms each
    +4.855 s  in all

              CHECKS
              before: its times add up
              after: its times add up

    """
}

test "a whole report with both reasons, callers past --depth and a line for rounding" {
  before = run_of([
    "main orders:3 load:5 parse:6 1 600",
    "main refunds:4 load:5 parse:6 1 400",
    "main fetch:8 1 100",
    "main save:10 4 400",
  ])
  after = run_of([
    "main refunds:4 load:5 parse:6 1 700",
    "main orders:3 load:5 parse:6 1 1500.4",
    "main fetch:8 2 500.4",
    "main save:10 2 200",
  ])
  expect full_report(before, after, "--depth 2") == """
     1.500 s  before
     2.901 s  after
    +1.401 s  difference (+93.4%)

              SLOWDOWNS
    +1.200 s  1. parse (job.py:6)
                 costs more per call
                 calls 2 -> 2, own time per call 500.000 ms -> 1.100 s
                 called from:
                   +1.200 s  load (job.py:5)
                     +0.900 s  orders (job.py:3) [estimated] ...
                     +0.300 s  refunds (job.py:4) [estimated] ...

    +0.400 s  2. fetch (job.py:8)
                 called more often, and costs more per call
                 calls 1 -> 2, own time per call 100.000 ms -> 250.200 ms
                 estimated: +0.250 s from the number of calls, +0.150 s from their cost
                 called from:
                   +0.400 s  main (job.py:1)

              SPEEDUPS
    -0.200 s  1. save (job.py:10)
                 called less often
                 calls 4 -> 2, own time per call 100.000 ms -> 100.000 ms
                 estimated: -0.200 s from the number of calls, +0.000 s from their cost

              ACCOUNT
    +1.600 s  2 slowdowns
    -0.200 s  1 speedup
    +0.000 s  unexplained: changes within the noise threshold of 14.504 ms each
    +0.001 s  rounding
    +1.401 s  in all

              CHECKS
              before: its times add up
              after: its times add up

    """
}

test "a recursion is one finding, which is named after its culprit" {
  report = report_of(
    ["main even odd even 9 1000", "main even odd 9 1000"],
    ["main even odd even 9 1020", "main even odd 9 3000"],
    top: 1,
  )
  expect report.contains("+2.020 s  1. odd (job.py:1) and 1 other in a recursion\n")
  expect report.contains("+2.000 s  odd (job.py:1): costs more per call\n")
  expect report.contains("+0.020 s  1 more\n")
}

test "a recursion that got faster is named after the member that saved most, which comes first" {
  report = report_of(
    ["main even odd even 9 1000", "main even odd 9 3000"],
    ["main even odd even 9 1500", "main even odd 9 1000"],
  )
  expect report.contains("-1.500 s  difference (-37.5%)\n")
  expect report.contains("-1.500 s  1. odd (job.py:1) and 1 other in a recursion\n")
  expect line_after("in the recursion:", report) == "-2.000 s  odd (job.py:1): costs less per call"
}

test "more calls to a recursion's costly member aren't taken for costlier calls" {
  report = report_of(
    ["main cheap costly cheap 999 1", "main cheap costly 1 1000"],
    ["main cheap costly cheap 999 1", "main cheap costly 3 3000"],
  )
  expect report.contains("costly (job.py:1): called more often\n")
  expect not report.contains("costs more")
}

test "a slowdown and the speedup that undoes it each get the right words" {
  (slow, of_slowdown, of_speedup) = each(
    ("main f 30 3000", "called more often", "called less often"),
    ("main f 10 3000", "costs more per call", "costs less per call"),
    (
      "main f 20 4000",
      "called more often, and costs more per call",
      "called less often, and costs less per call",
    ),
  )
  expect line_after("1. f (", report_of(["main f 10 1000"], [slow])) == of_slowdown
  expect line_after("1. f (", report_of([slow], ["main f 10 1000"])) == of_speedup
}

test "a recursion's members each get their own reason, even against the group's direction" {
  report =
    report_of(["main a b a 9 1000", "main a b 30 3000"], ["main a b a 9 9000", "main a b 10 1000"])
  expect report.contains("+8.000 s  a (job.py:1): costs more per call\n")
  expect report.contains("-2.000 s  b (job.py:1): called less often\n")
}

// Callers

test "an estimated share is labeled, and a measured one isn't" {
  report = report_of(
    ["main a load f 1 1000", "main b load f 1 1000"],
    ["main a load f 1 1000", "main b load 4 0", "main b load f 4 4000"],
  )
  expect report.contains("  +3.000 s  load (job.py:1), calls 2 -> 5\n")
  expect report.contains("    +3.000 s  b (job.py:1) [estimated] ...\n")
}

test "small shares that are put together are labeled if they're estimates" {
  report = report_of(
    ["a load f 1 0", "b load f 1 0", "c load f 1 0"],
    ["a load f 1 2000", "b load f 1 20", "c load f 1 10"],
  )
  expect report.contains("    +0.030 s  2 other callers [estimated]\n")
  expect report_of(["a f 1 0", "b f 1 0", "c f 1 0"], ["a f 1 2000", "b f 1 20", "c f 1 10"])
    .contains("  +0.030 s  2 other callers\n")
}

test "a direct caller's share is labeled if either profile only counted callers" {
  before = run_of(["a f 1 1000", "b f 1 1000"])
  after = run_of(["a f 1 1000", "b f 1 3000"])
  compared = if each(true, false) {
    Comparison(without_caller_times(before), after)
  } else {
    Comparison(before, without_caller_times(after))
  }

  report = render(compared, Account(compared, 0), Detail { top: 5, depth: 2 })
  expect line_after("called from:", report).ends_with(" (job.py:1) [estimated]")
}

// Any input at all

test "a name can't drive the terminal" {
  expect not report_of(["f 1 0"], ["\u{1b}[2J 1 100"]).has(0x1b)
}

test "the figures add up as they're printed" (
  earlier: List<Sample>,
  later: List<Sample>,
  noise: u16,
  top: u8,
) {
  compared = Comparison(sampled(earlier), sampled(later))
  report = render(compared, Account(compared, noise), Detail { top: 1 + top % 4, depth: 9 })
  totals = figures(report, "")
  summary = figures(report, "ACCOUNT")
  expect totals[2] == totals[1] - totals[0]
  expect summary[0] == figures(report, "SLOWDOWNS").sum()
  expect summary[1] == figures(report, "SPEEDUPS").sum()
  expect summary[..summary.size - 1].sum() == totals[2] and summary.last() == totals[2]

  // At most 14 figures were rounded, by half a tick each.
  if report.contains("rounding") { expect summary[summary.size - 2].abs() <= 7 }
}

test "profiles that make no sense still get a report that adds up" (
  earlier: List<Scribble>,
  later: List<Scribble>,
  is_huge: Bool,
) {
  scale = if is_huge { profile.max_amount / 1000 } else { ms }
  compared = Comparison(scribbled(earlier, scale), scribbled(later, scale)) catch :too_large {
    return
  }

  summary = figures(render(compared, Account(compared, 0), Detail { top: 9, depth: 9 }), "ACCOUNT")
  expect summary[..summary.size - 1].sum() == summary[summary.size - 1]
}
