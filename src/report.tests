import ./decorators {
  Drawn, SmallNoise, SmallTop, Timed, decorated, drawn_job, job_comparison, plain, with_faster_save,
}
import ./matching { Doubt }
import ./reading { figures, line_after, not_ranked, slowdowns_shown, trimmed_lines }
import ./recording { Sample, edited, ms, run_of, sampled, without_caller_times, without_callers }
import ./scribbles { Scribble, scribbled }

fn report_of(before: [Text], after: [Text], top: Limit = 5) -> Text {
  compared = Comparison(run_of(before), run_of(after))
  render(compared, Account(compared, 10 * ms), Detail { top, depth: 2 })
}

test "a whole report" {
  report = report_of(
    ["main 1 100", "main split:10 100 1000", "main fetch:20 10 1000", "main save:30 1 500"],
    ["main 1 105", "main split:14 100 4000", "main fetch:24 30 3300", "main log:40 2 50"],
  )
  expect report == """
     2.600 s  before
     7.455 s  after
    +4.855 s  difference (+186.7%)

              SLOWDOWNS
    +3.000 s  1. split (job.py:14, was line 10)
                 costs more per call
                 calls 100 -> 100, own time per call 10.000 ms -> 40.000 ms
                 called from:
                   +3.000 s  main (job.py:1)

    +2.300 s  2. fetch (job.py:24, was line 20)
                 called more often
                 calls 10 -> 30, own time per call 100.000 ms -> 110.000 ms
                 estimated: +2.200 s from the number of calls, +0.100 s from their cost
                 called from:
                   +2.300 s  main (job.py:1)

    +0.050 s  3. log (job.py:40)
                 new: it didn't run before
                 calls 0 -> 2, own time per call none -> 25.000 ms
                 called from:
                   +0.050 s  main (job.py:1)

              SPEEDUPS
    -0.500 s  1. save (job.py:30)
                 gone: it no longer runs
                 calls 1 -> 0, own time per call 500.000 ms -> none

              ACCOUNT
    +5.350 s  3 slowdowns
    -0.500 s  1 speedup
    +0.005 s  unexplained: changes within the noise threshold of 10.000 ms each
    +4.855 s  in all

              CHECKS
              before: its times add up
              after: its times add up

    """
}

test "a recursion is one finding, which is named after its culprit" {
  report = report_of(
    ["main even odd even 9 1000", "main even odd 9 1000"],
    ["main even odd even 9 1020", "main even odd 9 3000"],
    top: 1,
  )
  expect report.contains("+2.020 s  1. odd (job.py:1) and 1 other in a recursion\n")
  expect report.contains("+2.000 s  odd (job.py:1): costs more per call\n")
  expect report.contains("+0.020 s  1 more\n")
}

test "a recursion that got faster is named after the member that saved most, which comes first" {
  report = report_of(
    ["main even odd even 9 1000", "main even odd 9 3000"],
    ["main even odd even 9 1500", "main even odd 9 1000"],
  )
  expect report.contains("-1.500 s  difference (-37.5%)\n")
  expect report.contains("-1.500 s  1. odd (job.py:1) and 1 other in a recursion\n")
  expect line_after("in the recursion:", report) == "-2.000 s  odd (job.py:1): costs less per call"
}

test "more calls to a recursion's costly member aren't taken for costlier calls" {
  report = report_of(
    ["main cheap costly cheap 999 1", "main cheap costly 1 1000"],
    ["main cheap costly cheap 999 1", "main cheap costly 3 3000"],
  )
  expect report.contains("costly (job.py:1): called more often\n")
  expect not report.contains("costs more")
}

test "a slowdown and the speedup that undoes it each get the right words" {
  (slow, of_slowdown, of_speedup) = each(
    ("main f 30 3000", "called more often", "called less often"),
    ("main f 10 3000", "costs more per call", "costs less per call"),
    (
      "main f 20 4000",
      "called more often, and costs more per call",
      "called less often, and costs less per call",
    ),
  )
  expect line_after("1. f (", report_of(["main f 10 1000"], [slow])) == of_slowdown
  expect line_after("1. f (", report_of([slow], ["main f 10 1000"])) == of_speedup
}

test "a recursion's members each get their own reason, even against the group's direction" {
  report =
    report_of(["main a b a 9 1000", "main a b 30 3000"], ["main a b a 9 9000", "main a b 10 1000"])
  expect report.contains("+8.000 s  a (job.py:1): costs more per call\n")
  expect report.contains("-2.000 s  b (job.py:1): called less often\n")
}

test "namesakes that are compared as one get no reason, since their average call misleads" {
  alone: List<Text> = ["main f:2 100 1000"]
  joined: List<Text> = ["main f:2 1 5000", "main f:5 100 1000"]
  report = report_of(alone, joined)
  expect line_after("1. f (job.py:2,5, was line 2) [uncertain match]", report)
    == "took longer in all"
  expect report.contains("calls 100 -> 101, own time per call 10.000 ms -> 59.406 ms\n")
  expect not report.contains("from their cost")
  expect line_after("1. f (", report_of(joined, alone)) == "took less time in all"
}

test "an uncertain match is marked, and is never called new" {
  report = report_of(["a f:10 1 5000"], ["a f:20 1 6000", "b f:10 1 500"])
  expect report.contains("1. f (job.py:20, was line 10) [uncertain match]\n")
  expect report.contains("2. f (job.py:10) [uncertain match]\n")
  expect report.contains("uncertain: the other run has functions of this name")
  expect not report.contains("new")
}

test "a function in another checkout isn't new because a new library has a file of that name" {
  report = report_of(
    ["/41/utils.py:crunch:3 1 40000"],
    ["/42/utils.py:crunch:5 1 40000", "/lib/email/utils.py:formatdate:9 1 1000"],
  )
  expect report.contains("+1.000 s  1. formatdate (/lib/email/utils.py:9)\n")
  expect report.contains("0 speedups")
}

fn stacks_in(text: Str) -> List<Text> { text.split(',').map(stack => "{stack}") }

test "every kind of guess is marked and explained" {
  (doubt, before, after) = each(
    (Doubt.unnamed, "m <lambda>:3 1 100", "m <lambda>:4 1 900"),
    (:other_callers, "a f:3 1 100", "b f:4 1 900"),
    (:out_of_step, "m:9 f:3 1 100", "m:9 f:6 1 900"),
    (:other_path, "/41/a.py:f:3 1 100", "/42/a.py:f:3 1 900"),
    (:other_file, "/41/a.py:f:3 1 100", "/42/a.py:f:3 1 100, /lib/a.py:f:3 1 900"),
    (:shared_site, "m <string>:f:2 1 100", "m <string>:f:2 1 900"),
    (:namesakes, "m f:3 1 100, m f:5 1 1", "m f:4 1 900, m f:6 1 1"),
    (:pooled, "m f:3 1 100", "m f:3 1 900, m f:5 1 100"),
    (:unpaired, "a f:3 1 100", "a f:3 1 100, b f:5 1 900"),
  )
  report = report_of(stacks_in(before), stacks_in(after))
  expect report.lines().any(line => line.contains(" 1. ") and line.ends_with(" [uncertain match]"))
  expect report.contains("uncertain: {doubt.explanation}\n")
}

test "a recursion is marked if any of its members is uncertain" {
  report = report_of(["f <lambda>:3 f 1 1000"], ["f <lambda>:4 f 1 2000"])
  expect report.contains("and 1 other in a recursion [has uncertain matches]\n")
  expect report_of(["f g <lambda>:3 f 1 1000"], ["f g <lambda>:4 f 1 2000"])
    .contains("and 2 others in a recursion [has uncertain matches]\n")
}

test "an uncertain caller is marked at every level, and a certain one isn't" {
  report = report_of(["a:5 <lambda>:3 f 1 1000"], ["a:6 <lambda>:4 f 1 2000"])
  expect report.contains("1. f (job.py:1)\n")
  expect report.contains("  +1.000 s  <lambda> (job.py:4, was line 3) [uncertain match]\n")
  expect report.contains("    +1.000 s  a (job.py:6, was line 5)\n")

  higher = report_of(["<lambda>:3 a:5 f 1 1000"], ["<lambda>:4 a:6 f 1 2000"])
  expect higher.contains("    +1.000 s  <lambda> (job.py:4, was line 3) [uncertain match]\n")
}

test "an uncertain speedup is marked, and is never called gone" {
  report = report_of(["a f:20 1 6000", "b f:10 1 500"], ["a f:10 1 5000"])
  expect report.contains("1. f (job.py:10, was line 20) [uncertain match]\n")
  expect line_after("2. f (job.py:10) [uncertain match]", report) == "only found in the earlier run"
}

test "an uncertain member of a recursion is marked on its own line" {
  report = report_of(
    ["f <lambda>:3 f 1 1000", "f <lambda>:3 1 1000"],
    ["f <lambda>:4 f 1 3000", "f <lambda>:4 1 2000"],
  )
  expect report.contains("<lambda> (job.py:4, was line 3) [uncertain match]: costs more per call\n")
  expect report.contains("uncertain: it has no name of its own, and its line changed\n")
}

test "a guess that namesakes traded places is marked, though it leaves nothing to rank" {
  report = report_of(["m f:2 1 1000", "m f:5 1 20000"], ["m f:2 1 20000", "m f:5 1 1000"])
  expect report.contains("0 slowdowns")
  expect report.contains("f (job.py:2, was line 5) [uncertain match]\n")
}

test "a slowdown in a recursion is shown, though another member's speedup cancels it" {
  report = report_of(
    ["wrap parse wrap 1 0", "wrap save wrap 1 0", "wrap parse 1 1000", "wrap save 1 20000"],
    ["wrap parse wrap 1 0", "wrap save wrap 1 0", "wrap parse 1 20000", "wrap save 1 1000"],
  )
  expect report.contains("0 slowdowns")
  expect report.contains("+19.000 s  parse (job.py:1): costs more per call\n")
}

test "what's not ranked leaves out findings and quick namesakes, and has slowdowns first" {
  report = report_of(
    [
      "m f:2 1 50", "m f:5 1 900", "m f:8 1 100", "m g:2 1 10", "m g:5 1 1", "m a b a 1 10",
      "m a b 1 40",
    ],
    [
      "m f:3 1 50", "m f:6 1 900", "m f:9 1 700", "m g:3 1 10", "m g:6 1 1", "m a b a 1 40",
      "m a b 1 5",
    ],
    top: 3,
  )
  (_, some(rest)) = report.cut_text("NOT RANKED\n") else panic("it's in the report")
  expect rest.lines()[..8].map(line => line.trim()) == [
    "+0.030 s  a (job.py:1): costs more per call",
    "the rest of its recursion cancels this",
    "-0.035 s  b (job.py:1): costs less per call",
    "the rest of its recursion cancels this",
    "f (job.py:6, was line 5) [uncertain match]",
    "own time 0.900 s -> 0.900 s, but a namesake could be hiding its change",
    "1 more (see --top)",
    "",
  ]
}

test "namesakes that are compared as one are marked, though their total didn't change" {
  report = report_of(["m f:2 1 900"], ["m f:2 1 100", "m f:5 1 800"])
  expect line_after("NOT RANKED", report) == "f (job.py:2,5, was line 2) [uncertain match]"
}

test "an estimated share is labeled, and a measured one isn't" {
  report = report_of(
    ["main a load f 1 1000", "main b load f 1 1000"],
    ["main a load f 1 1000", "main b load 4 0", "main b load f 4 4000"],
  )
  expect report.contains("  +3.000 s  load (job.py:1), calls 2 -> 5\n")
  expect report.contains("    +3.000 s  b (job.py:1) [estimated] ...\n")
}

test "small shares that are put together are labeled if they're estimates" {
  report = report_of(
    ["a load f 1 0", "b load f 1 0", "c load f 1 0"],
    ["a load f 1 2000", "b load f 1 20", "c load f 1 10"],
  )
  expect report.contains("    +0.030 s  2 other callers [estimated]\n")
  expect report_of(["a f 1 0", "b f 1 0", "c f 1 0"], ["a f 1 2000", "b f 1 20", "c f 1 10"])
    .contains("  +0.030 s  2 other callers\n")
}

test "a direct caller's share is labeled if either profile only counted callers" {
  before = run_of(["a f 1 1000", "b f 1 1000"])
  after = run_of(["a f 1 1000", "b f 1 3000"])
  compared = if each(true, false) {
    Comparison(without_caller_times(before), after)
  } else {
    Comparison(before, without_caller_times(after))
  }

  report = render(compared, Account(compared, 0), Detail { top: 5, depth: 2 })
  expect line_after("called from:", report).ends_with(" (job.py:1) [estimated]")
}

// Returns the lines under CHECKS, without their indents.
fn checks_of(before: Profile, after: Profile, noise: profile.Amount = 0) -> List<Text> {
  compared = Comparison(before, after)
  report = render(compared, Account(compared, noise), Detail { top: 2, depth: 2 })
  (_, some(checks)) = report.cut_text("CHECKS\n") else panic("every report has checks")
  trimmed_lines(checks)
}

test "each profile gets its own verdict, whatever the noise threshold" {
  sound = run_of(["main 1 100", "main load 1 900"])
  bad = edited(sound, functions => { functions[0].times.cumulative += 50 * ms })
  gap = "main (job.py:1): 50.000 ms of its time is in no function's record"
  noise = each(0, 1000 * ms)
  expect checks_of(bad, sound, noise)
    == ["before: WARNING: its times don't add up", gap, "after: its times add up"]
  expect checks_of(sound, bad, noise)
    == ["before: its times add up", "after: WARNING: its times don't add up", gap]
}

test "each kind of gap is put in words, and those that don't fit are counted" {
  sound = run_of(["main a 1 100", "main b 1 100", "main c 3 100"])
  expect checks_of(sound, edited(sound, functions => { functions[3].calls = 1 }))[2..]
    == ["c (job.py:1): its callers made 2 calls more than it got"]

  bad = edited(sound, functions => {
    functions[1].times.own -= 20 * ms
    functions[2].times.cumulative -= 30 * ms
    functions[3].calls = 1
  })

  expect checks_of(sound, bad)[2..] == [
    "b (job.py:1): it took 30.000 ms less than its parts add up to",
    "a (job.py:1): its own time is 20.000 ms off from its callers' records",
    "1 more (see --top)",
  ]
}

test "a profile without callers says what it can't show" {
  sound = run_of(["main a 1 100"])
  expect checks_of(without_callers(sound), sound) == [
    "before: its times add up",
    "it records no callers, so it shows no recursions or callers' shares",
    "after: its times add up",
  ]
}

test "a name can't drive the terminal" {
  expect not report_of(["f 1 0"], ["\u{1b}[2J 1 100"]).has(0x1b)
}

test "the figures add up as they're printed" (
  earlier: List<Sample>,
  later: List<Sample>,
  noise: u16,
  top: u8,
) {
  compared = Comparison(sampled(earlier), sampled(later))
  report = render(compared, Account(compared, noise), Detail { top: 1 + top % 4, depth: 9 })
  totals = figures(report, "")
  summary = figures(report, "ACCOUNT")
  expect totals[2] == totals[1] - totals[0]
  expect summary[0] == figures(report, "SLOWDOWNS").sum()
  expect summary[1] == figures(report, "SPEEDUPS").sum()
  expect summary[..summary.size - 1].sum() == totals[2] and summary.last() == totals[2]

  // At most 14 figures were rounded, by half a tick each.
  if report.contains("rounding") { expect summary[summary.size - 2].abs() <= 7 }
}

test "profiles that make no sense still get a report that adds up" (
  earlier: List<Scribble>,
  later: List<Scribble>,
  is_huge: Bool,
) {
  scale = if is_huge { profile.max_amount / 1000 } else { ms }
  compared = Comparison(scribbled(earlier, scale), scribbled(later, scale)) catch :too_large {
    return
  }

  summary = figures(render(compared, Account(compared, 0), Detail { top: 9, depth: 9 }), "ACCOUNT")
  expect summary[..summary.size - 1].sum() == summary[summary.size - 1]
}

// Each stack takes 0, 1 or 2 seconds in each run, so that changes often cancel.
test "a function whose own time changed is named, or is in a group that's ranked" (
  timed: List<(Sample, u8, u8)>,
) {
  before =
    sampled(timed.map(((sample, own, _)) => Sample { ..sample, own: u32(own % 3) * 1_000_000_000 }))
  after =
    sampled(timed.map(((sample, _, own)) => Sample { ..sample, own: u32(own % 3) * 1_000_000_000 }))
  compared = Comparison(before, after)
  account = Account(compared, 10 * ms)
  report = render(compared, account, Detail { top: 9, depth: 1 })
  for position, function in after.functions {
    if function.times.own == before.functions[position].times.own { continue }
    group = compared.after.group_of[position]
    is_ranked = (account.slowdowns + account.speedups).any(finding => finding.group == group)
    is_named = report.contains("{function.site.name} (job.py:{function.site.line}")
    expect is_ranked or is_named or report.contains("was line {function.site.line})")
  }
}

fn job_report(job: [Timed], top: Limit = 5, noise: profile.Amount = 10 * ms) -> Text {
  compared = job_comparison(job)
  render(compared, Account(compared, noise), Detail { top, depth: 1 })
}

test "a large slowdown is named, though its recursion is past --top" {
  report = job_report([
    decorated("parse:8", 1000, 20000),
    decorated("save:12", 19500, 1000),
    plain("fetch:16", 1000, 2400),
    plain("clean:18", 1000, 2300),
    plain("merge:20", 1000, 2200),
    plain("render:22", 1000, 2100),
    plain("upload:24", 1000, 2000),
  ])
  expect figures(report, "SLOWDOWNS") == [1400, 1300, 1200, 1100, 1000, 500]
  expect figures(report, "ACCOUNT") == [6500, 0, 0, 6500]
  expect report.contains("""
    +6.500 s  in all

              NOT RANKED
              +19.000 s  parse (job.py:8): costs more per call
                 its recursion as a whole changed by +0.500 s

              CHECKS
    """)
}

test "a slowdown is listed, though its recursion is a speedup" {
  report = job_report(with_faster_save(20000, 8000))
  expect figures(report, "ACCOUNT") == [7000, -5000, 0, 2000]
  expect not_ranked(report) == [
    "+19.000 s  parse (job.py:8): costs more per call",
    "its recursion as a whole changed by -5.000 s",
  ]
}

test "a member that slowed less than those shown is listed if there'd have been room for it" {
  expect not_ranked(job_report(with_faster_save(3000, 8000))) == [
    "+2.000 s  parse (job.py:8): costs more per call",
    "its recursion as a whole changed by -22.000 s",
  ]
}

test "a member that slowed by just the noise isn't listed" {
  expect not_ranked(job_report(with_faster_save(3000, 8000), noise: 2000 * ms)) == []
}

test "a member that only ties with the last slowdown shown isn't listed" {
  expect not_ranked(job_report(with_faster_save(20000, 20000), top: 1)) == []
}

test "a member isn't listed if its recursion has an entry under the slowdowns" {
  report = job_report([
    decorated("parse:8", 1000, 20000),
    decorated("save:12", 19500, 1000),
    plain("fetch:16", 1000, 2000),
  ])
  expect report.contains("+0.500 s  2. parse (job.py:8) and 2 others in a recursion\n")
  expect not_ranked(report) == []
}

test "a speedup can't crowd a slowdown out of what's not ranked" {
  job = [
    decorated("parse:8", 1000, 20000),
    decorated("save:12", 21000, 1000),
    decorated("load:16", 1000, 2000),
    plain("fetch:20", 1000, 4000),
  ]
  expect not_ranked(job_report(job, top: 2)) == [
    "+19.000 s  parse (job.py:8): costs more per call",
    "the rest of its recursion cancels this",
    "+1.000 s  load (job.py:16): costs more per call",
    "the rest of its recursion cancels this",
    "1 more (see --top)",
  ]
}

test "an uncertain member of a recursion that's a speedup is marked where it's not ranked" {
  report = report_of(
    ["f <lambda>:3 f 1 9000", "f <lambda>:3 1 1000"],
    ["f <lambda>:4 f 1 1000", "f <lambda>:4 1 3000"],
  )
  expect not_ranked(report) == [
    "+2.000 s  <lambda> (job.py:4, was line 3) [uncertain match]: costs more per call",
    "its recursion as a whole changed by -6.000 s",
  ]
}

test "the function that slowed most is named as a slowdown, unless all those shown are as large" (
  drawn: List<Drawn>,
  top: SmallTop,
  noise: SmallNoise,
) {
  job = drawn_job(drawn)
  report = job_report(job, top, noise * 1000 * ms)
  most = job.map(function => function.added()).max() else never
  if most <= noise * 1000 { return }

  shown = slowdowns_shown(report)
  blaming = shown.map(entry => entry.1) + not_ranked(report)
  is_named = job.any(function => {
    function.added() == most and blaming.any(line => function.is_named_in(line))
  })

  expect is_named or (shown.size == top and shown.all(entry => entry.0 >= most))
}

test "what's not ranked is just the members that their recursions hide, and isn't counted again" (
  drawn: List<Drawn>,
  top: SmallTop,
  noise: SmallNoise,
) {
  job = drawn_job(drawn)
  threshold = noise * 1000
  report = job_report(job, top, threshold * ms)
  shown = slowdowns_shown(report)

  // Each function that should be listed, with the note that should be under it.
  var hidden = List<(Timed, Text)>()
  for function in job.filter(function => function.decorator is not none) {
    recursion = job.filter(other => other.decorator == function.decorator)
    net = recursion.sum(member => member.added())
    has_entry = shown.any(entry => recursion.any(member => member.is_named_in(entry.1)))
    would_rank = shown.size < top or shown.any(entry => function.added() > entry.0)
    if net.abs() <= threshold {
      if function.added().abs() > threshold {
        hidden.push((function, "the rest of its recursion cancels this"))
      }
    } else if function.added() > threshold and not has_entry and would_rank {
      hidden.push((function, "its recursion as a whole changed by {Unit.seconds.signed(net)}"))
    }
  }

  hidden.sort_by(((function, _)) => (function.added() < 0, -function.added().abs()))
  lines = not_ranked(report)
  count = min(hidden.size, top)
  expect lines.size >= 2 * count
  for rank in 0..count {
    // Those that tie may come in any order.
    line = lines[2 * rank]
    expect lines.count(other => other == line) == 1
    expect line.starts_with("{Unit.seconds.signed(hidden[rank].0.added())}  ")
    expect hidden.any(
      ((function, note)) => function.is_named_in(line) and note == lines[2 * rank + 1]
    )
  }

  more: List<Text> = if hidden.size > top { ["{hidden.size - top} more (see --top)"] } else { [] }
  expect lines[2 * count..] == more

  difference = job.sum(function => function.added())
  [slowdowns, speedups, remainder, in_all] =
    figures(report, "ACCOUNT") else panic("nothing is rounded")
  expect slowdowns + speedups + remainder == difference and in_all == difference
}

// The user's file is job.py.
fn report_with_bill(compared: Comparison, noise: profile.Amount, top: Limit) -> Text {
  bill = Bill(compared, Set.of(["job.py"]), noise)
  render(compared, Account(compared, noise), Detail { top, depth: 2 }, bill)
}
