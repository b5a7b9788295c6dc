// What NOT RANKED lists, so that no recursion hides a slowdown.
import ./account { Account }
import ./comparison { Comparison }
import ./decorators {
  Drawn, SmallNoise, SmallTop, Timed, decorated, drawn_job, plain, with_faster_save,
}
import ./reading { figures, not_ranked, slowdowns_shown }
import ./recording { Sample, ms, sampled }
import ./report { Detail, job_report, render, report_of }
import ./units { Unit }

test "a slowdown in a recursion is shown, though another member's speedup cancels it" {
  report = report_of(
    ["wrap parse wrap 1 0", "wrap save wrap 1 0", "wrap parse 1 1000", "wrap save 1 20000"],
    ["wrap parse wrap 1 0", "wrap save wrap 1 0", "wrap parse 1 20000", "wrap save 1 1000"],
  )
  expect report.contains("0 slowdowns")
  expect report.contains("+19.000 s  parse (job.py:1): costs more per call\n")
}

test "what's not ranked leaves out findings and quick namesakes, and has slowdowns first" {
  report = report_of(
    [
      "m f:2 1 50", "m f:5 1 900", "m f:8 1 100", "m g:2 1 10", "m g:5 1 1", "m a b a 1 10",
      "m a b 1 40",
    ],
    [
      "m f:3 1 50", "m f:6 1 900", "m f:9 1 700", "m g:3 1 10", "m g:6 1 1", "m a b a 1 40",
      "m a b 1 5",
    ],
    top: 3,
  )
  (_, some(rest)) = report.cut_text("NOT RANKED\n") else panic("it's in the report")
  expect rest.lines()[..8].map(line => line.trim()) == [
    "+0.030 s  a (job.py:1): costs more per call",
    "the rest of its recursion cancels this",
    "-0.035 s  b (job.py:1): costs less per call",
    "the rest of its recursion cancels this",
    "f (job.py:6, was line 5) [uncertain match]",
    "own time 0.900 s -> 0.900 s, but a namesake could be hiding its change",
    "1 more (see --top)",
    "",
  ]
}

test "a large slowdown is named, though its recursion is past --top" {
  report = job_report([
    decorated("parse:8", 1000, 20000),
    decorated("save:12", 19500, 1000),
    plain("fetch:16", 1000, 2400),
    plain("clean:18", 1000, 2300),
    plain("merge:20", 1000, 2200),
    plain("render:22", 1000, 2100),
    plain("upload:24", 1000, 2000),
  ])
  expect figures(report, "SLOWDOWNS") == [1400, 1300, 1200, 1100, 1000, 500]
  expect figures(report, "ACCOUNT") == [6500, 0, 0, 6500]
  expect report.contains("""
    +6.500 s  in all

              NOT RANKED
              +19.000 s  parse (job.py:8): costs more per call
                 its recursion as a whole changed by +0.500 s

              CHECKS
    """)
}

test "a slowdown is listed, though its recursion is a speedup" {
  report = job_report(with_faster_save(20000, 8000))
  expect figures(report, "ACCOUNT") == [7000, -5000, 0, 2000]
  expect not_ranked(report) == [
    "+19.000 s  parse (job.py:8): costs more per call",
    "its recursion as a whole changed by -5.000 s",
  ]
}

test "a member that slowed less than those shown is listed if there'd have been room for it" {
  expect not_ranked(job_report(with_faster_save(3000, 8000))) == [
    "+2.000 s  parse (job.py:8): costs more per call",
    "its recursion as a whole changed by -22.000 s",
  ]
}

test "a member that slowed by just the noise isn't listed" {
  expect not_ranked(job_report(with_faster_save(3000, 8000), noise: 2000 * ms)) == []
}

test "a member that only ties with the last slowdown shown isn't listed" {
  expect not_ranked(job_report(with_faster_save(20000, 20000), top: 1)) == []
}

test "a member isn't listed if its recursion has an entry under the slowdowns" {
  report = job_report([
    decorated("parse:8", 1000, 20000),
    decorated("save:12", 19500, 1000),
    plain("fetch:16", 1000, 2000),
  ])
  expect report.contains("+0.500 s  2. parse (job.py:8) and 2 others in a recursion\n")
  expect not_ranked(report) == []
}

test "a speedup can't crowd a slowdown out of what's not ranked" {
  job = [
    decorated("parse:8", 1000, 20000),
    decorated("save:12", 21000, 1000),
    decorated("load:16", 1000, 2000),
    plain("fetch:20", 1000, 4000),
  ]
  expect not_ranked(job_report(job, top: 2)) == [
    "+19.000 s  parse (job.py:8): costs more per call",
    "the rest of its recursion cancels this",
    "+1.000 s  load (job.py:16): costs more per call",
    "the rest of its recursion cancels this",
    "1 more (see --top)",
  ]
}

test "an uncertain member of a recursion that's a speedup is marked where it's not ranked" {
  report = report_of(
    ["f <lambda>:3 f 1 9000", "f <lambda>:3 1 1000"],
    ["f <lambda>:4 f 1 1000", "f <lambda>:4 1 3000"],
  )
  expect not_ranked(report) == [
    "+2.000 s  <lambda> (job.py:4, was line 3) [uncertain match]: costs more per call",
    "its recursion as a whole changed by -6.000 s",
  ]
}

// Each stack takes 0, 1 or 2 seconds in each run, so that changes often cancel.
test "a function whose own time changed is named, or is in a group that's ranked" (
  timed: List<(Sample, u8, u8)>,
) {
  before =
    sampled(timed.map(((sample, own, _)) => Sample { ..sample, own: u32(own % 3) * 1_000_000_000 }))
  after =
    sampled(timed.map(((sample, _, own)) => Sample { ..sample, own: u32(own % 3) * 1_000_000_000 }))
  compared = Comparison(before, after)
  account = Account(compared, 10 * ms)
  report = render(compared, account, Detail { top: 9, depth: 1 })
  for position, function in after.functions {
    if function.times.own == before.functions[position].times.own { continue }
    group = compared.after.group_of[position]
    is_ranked = (account.slowdowns + account.speedups).any(finding => finding.group == group)
    is_named = report.contains("{function.site.name} (job.py:{function.site.line}")
    expect is_ranked or is_named or report.contains("was line {function.site.line})")
  }
}

test "the function that slowed most is named as a slowdown, unless all those shown are as large" (
  drawn: List<Drawn>,
  top: SmallTop,
  noise: SmallNoise,
) {
  job = drawn_job(drawn)
  report = job_report(job, top, noise * 1000 * ms)
  most = job.map(function => function.added()).max() else never
  if most <= noise * 1000 { return }

  shown = slowdowns_shown(report)
  blaming = shown.map(entry => entry.1) + not_ranked(report)
  is_named = job.any(function => {
    function.added() == most and blaming.any(line => function.is_named_in(line))
  })

  expect is_named or (shown.size == top and shown.all(entry => entry.0 >= most))
}

test "what's not ranked is just the members that their recursions hide, and isn't counted again" (
  drawn: List<Drawn>,
  top: SmallTop,
  noise: SmallNoise,
) {
  job = drawn_job(drawn)
  threshold = noise * 1000
  report = job_report(job, top, threshold * ms)
  shown = slowdowns_shown(report)

  // Each function that should be listed, with the note that should be under it.
  var hidden = List<(Timed, Text)>()
  for function in job.filter(function => function.decorator is not none) {
    recursion = job.filter(other => other.decorator == function.decorator)
    net = recursion.sum(member => member.added())
    has_entry = shown.any(entry => recursion.any(member => member.is_named_in(entry.1)))
    would_rank = shown.size < top or shown.any(entry => function.added() > entry.0)
    if net.abs() <= threshold {
      if function.added().abs() > threshold {
        hidden.push((function, "the rest of its recursion cancels this"))
      }
    } else if function.added() > threshold and not has_entry and would_rank {
      hidden.push((function, "its recursion as a whole changed by {Unit.seconds.signed(net)}"))
    }
  }

  hidden.sort_by(((function, _)) => (function.added() < 0, -function.added().abs()))
  lines = not_ranked(report)
  count = min(hidden.size, top)
  expect lines.size >= 2 * count
  for rank in 0..count {
    // Those that tie may come in any order.
    line = lines[2 * rank]
    expect lines.count(other => other == line) == 1
    expect line.starts_with("{Unit.seconds.signed(hidden[rank].0.added())}  ")
    expect hidden.any(
      ((function, note)) => function.is_named_in(line) and note == lines[2 * rank + 1]
    )
  }

  more: List<Text> = if hidden.size > top { ["{hidden.size - top} more (see --top)"] } else { [] }
  expect lines[2 * count..] == more

  difference = job.sum(function => function.added())
  [slowdowns, speedups, remainder, in_all] =
    figures(report, "ACCOUNT") else panic("nothing is rounded")
  expect slowdowns + speedups + remainder == difference and in_all == difference
}
