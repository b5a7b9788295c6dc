import random
import ./decorators {
  Drawn, SmallNoise, SmallTop, Timed, drawn_job, job_comparison, plain, with_faster_save,
}
import ./jobs { encoding, run_of_job }
import ./main { brief, full_report }
import ./reading { figures, not_ranked, slowdowns_shown, trimmed_lines }
import ./recording { Sample, edited, ms, run_of, sampled, without_callers }
import ./scribbles { Scribble, partly_mine }

with main

fn brief_of(compared: Comparison, top: Limit = 5, noise: profile.Amount = 10 * ms) -> Text {
  render_brief(compared, Account(compared, noise), Detail { top, depth: 1 })
}

// The user's file is job.py.
fn brief_with_bill(compared: Comparison, noise: profile.Amount, top: Limit) -> Text {
  bill = Bill(compared, Set.of(["job.py"]), noise)
  render_brief(compared, Account(compared, noise), Detail { top, depth: 1 }, bill)
}

// Returns the lines after "everything else", without their indents.
fn footnotes(brief: Str) -> List<Text> {
  (_, some(rest)) = brief.cut_text("  everything else\n") else panic("it's always there")
  trimmed_lines(rest)
}

// The entries, and everything else

test "--brief has a line for each slowdown, and one for everything else" {
  output = brief(
    ["main checksum:3 1 300", "main fetch:5 4 200", "main save:7 1 500"],
    ["main:3 checksum:5 1 800", "main:3 fetch:7 8 400", "main:3 save:9 1 450"],
  )
  expect output == """
     1.000 s  before
     1.650 s  after
    +0.650 s  difference (+65.0%)

    +0.500 s  1. checksum (job.py:5, was line 3): costs more per call
    +0.200 s  2. fetch (job.py:7, was line 5): called more often
    -0.050 s  everything else

    """
}

test "--brief obeys --top, ignores --depth, and is only as wide as its own figures" {
  output = brief(
    ["main checksum:3 1 1000", "main fetch:5 2 2000", "main save:7 1 12000"],
    ["main checksum:3 1 5000", "main fetch:5 5 5000", "main save:7 1 1500"],
    each("--top 1", "--top 1 --depth 1"),
  )
  expect output == """
    15.000 s  before
    11.500 s  after
    -3.500 s  difference (-23.3%)

    +4.000 s  1. checksum (job.py:3): costs more per call
    -7.500 s  everything else

    """
}

test "--brief has everything else, even if --noise leaves no entries" {
  output = brief(
    ["main checksum:3 1 100", "main fetch:5 2 100", "main save:7 1 200"],
    ["main checksum:3 1 130", "main fetch:5 3 150", "main save:7 1 200"],
    "--noise 50ms",
  )
  expect output == """
    400.000 ms  before
    480.000 ms  after
    +80.000 ms  difference (+20.0%)

    +80.000 ms  everything else

    """
}

test "--brief gives a recursion no reason, and has everything else even if it's zero" {
  output = brief(
    ["main walk:3 1 50", "main walk:3 visit:6 1 100", "main walk:3 visit:6 walk:3 1 50"],
    [
      "main walk:3 1 60",
      "main walk:3 visit:6 1 400",
      "main walk:3 visit:6 walk:3 1 60",
      "main verify:9 1 40",
    ],
  )
  expect output == """
     200.000 ms  before
     560.000 ms  after
    +360.000 ms  difference (+180.0%)

    +320.000 ms  1. visit (job.py:6) and 1 other in a recursion
     +40.000 ms  2. verify (job.py:9): new: it didn't run before
      +0.000 ms  everything else

    """
}

test "--brief with --mine lists the charges that grew" {
  output = brief(
    ["main summarize:3 1 200", "main parse:5 3 300", "main save:7 1 500"],
    [
      "main summarize:3 1 200",
      "main summarize:3 lib/log.py:info:1 4 400",
      "main summarize:3 lib/log.py:info:1 lib/log.py:emit:4 4 300",
      "main parse:5 8 800",
      "main save:7 1 350",
    ],
    "--mine job.py",
  )
  expect output == """
     1.000 s  before
     2.050 s  after
    +1.050 s  difference (+105.0%)

    +0.700 s  1. summarize (job.py:3): costs more per call
    +0.500 s  2. parse (job.py:5): called more often
    -0.150 s  everything else

    """
}

test "everything else takes up what rounding the entries left over" {
  after = recording.record(
    [("load:3", 700_400_000), ("store:5", 600_400_000)].map(((name, own)) => {
      recording.Stack { sites: ["main", name].map(recording.site), calls: 1, own }
    })
  )
  expect brief_of(Comparison(run_of(["main load:3 1 500", "main store:5 1 500"]), after)) == """
     1.000 s  before
     1.301 s  after
    +0.301 s  difference (+30.1%)

    +0.200 s  1. load (job.py:3): costs more per call
    +0.100 s  2. store (job.py:5): costs more per call
    +0.001 s  everything else

    """
}

// Marks and warnings

test "a brief entry keeps the marks of a guess and of an estimate" {
  compared = Comparison(
    run_of(["m <lambda>:3 l:sort:1 key 1 0", "m b l:sort:1 key 1 0"]),
    run_of([
      "m <lambda>:4 l:sort:1 key 1 0",
      "m b l:sort:1 key 1 0",
      "m <lambda>:4 1 900",
      "m <lambda>:4 l:sort:1 l:compare:2 1 100",
    ]),
  )
  title = "1. <lambda> (job.py:4, was line 3) [uncertain match]"
  expect brief_of(compared).contains("+0.900 s  {title}: costs more per call\n")
  expect brief_with_bill(compared, 10 * ms, 5)
    .contains("+1.000 s  {title} [estimated]: costs more per call\n")
}

test "everything else is an estimate if an entry above it is" {
  output = brief(encoding(0, 0, 1000), encoding(0, 0, 3000), "--mine job.py")
  expect output == """
     1.022 s  before
     3.022 s  after
    +2.000 s  difference (+195.7%)

    +2.000 s  1. export (job.py:6) [estimated]: costs more per call
    +0.000 s  everything else [estimated]

    """
}

test "where callers weren't timed, --brief marks the shares and everything else" {
  before = recording.without_caller_times(run_of([
    "main orders:3 lib/db.py:fetch:1 3 300",
    "main refunds:4 lib/db.py:fetch:1 1 100",
  ]))
  after = recording.without_caller_times(run_of([
    "main refunds:4 lib/db.py:fetch:1 1 300",
    "main orders:3 lib/db.py:fetch:1 3 900",
  ]))
  expect full_report(before, after, "--brief --mine job.py") == """
     0.400 s  before
     1.200 s  after
    +0.800 s  difference (+200.0%)

    +0.600 s  1. orders (job.py:3) [estimated]: costs more per call
    +0.200 s  2. refunds (job.py:4) [estimated]: costs more per call
    +0.000 s  everything else [estimated]

    """
}

test "the brief form warns about each damaged profile, and says nothing of a sound one" {
  sound = run_of(["main 1 100", "main load 1 900"])
  bad = edited(sound, functions => { functions[0].times.cumulative += 50 * ms })
  expect brief_of(Comparison(sound, bad)) == """
     1.000 s  before
     1.050 s  after
    +0.050 s  difference (+5.0%)

    +0.050 s  everything else
              after: WARNING: its times don't add up

    """
  expect footnotes(brief_of(Comparison(bad, sound))) == ["before: WARNING: its times don't add up"]
  expect footnotes(brief_with_bill(Comparison(bad, bad), 1000 * ms, 1))
    == ["before: WARNING: its times don't add up", "after: WARNING: its times don't add up"]

  expect footnotes(brief_of(Comparison(sound, without_callers(sound)))) == []
}

// The function that a recursion hides

test "the brief form names the function that slowed most, though its recursion is a speedup" {
  expect brief_of(job_comparison(with_faster_save(20000, 8000))) == """
    27.000 s  before
    29.000 s  after
    +2.000 s  difference (+7.4%)

    +7.000 s  1. fetch (job.py:16): costs more per call
    -5.000 s  everything else
              not ranked: +19.000 s  parse (job.py:8): costs more per call
                 its recursion as a whole changed by -5.000 s

    """
}

test "--brief names the function that slowed most, though the whole run got faster" {
  output = brief(
    [
      "main walk:3 1 500",
      "main walk:3 visit:6 1 20000",
      "main walk:3 visit:6 walk:3 1 500",
      "main tidy:9 1 100",
    ],
    [
      "main walk:3 1 8000",
      "main walk:3 visit:6 1 1000",
      "main walk:3 visit:6 walk:3 1 8000",
      "main tidy:9 1 600",
    ],
  )
  expect output == """
    21.100 s  before
    17.600 s  after
    -3.500 s  difference (-16.6%)

    +0.500 s  1. tidy (job.py:9): costs more per call
    -4.000 s  everything else
              not ranked: +15.000 s  walk (job.py:3): costs more per call
                 its recursion as a whole changed by -4.000 s

    """
}

test "a brief form with no entries names the function whose slowdown was canceled" {
  expect footnotes(brief_of(job_comparison(with_faster_save(25000, 1000)))) == [
    "not ranked: +24.000 s  parse (job.py:8): costs more per call",
    "the rest of its recursion cancels this",
  ]
}

test "the brief form only needs a line for a recursion's culprit if --top cuts off its entry" {
  compared = job_comparison(with_faster_save(26000, 8000))
  expect footnotes(brief_of(compared, top: 2)) == []
  expect footnotes(brief_of(compared, top: 1)) == [
    "not ranked: +25.000 s  parse (job.py:8): costs more per call",
    "its recursion as a whole changed by +1.000 s",
  ]
}

test "the brief form leaves out a hidden member if it names a function that slowed as much" {
  job = with_faster_save(20000, each(20000, 21000)) + [plain("clean", 1000, 2000)]
  expect footnotes(brief_of(job_comparison(job))) == []
}

test "the brief form leaves out a hidden member if all its entries are as large" {
  pair = ["a", "b"].map(name => Timed { name, own: (0, 9500), decorator: "cached" })
  expect footnotes(brief_of(job_comparison(with_faster_save(20000, 1000) + pair))) == []
}

test "with a bill, the brief form ranks a recursion's culprit, and doesn't name it twice" {
  brief = brief_with_bill(job_comparison(with_faster_save(20000, 8000)), 10 * ms, 1)
  expect brief.contains("+19.000 s  1. parse (job.py:8): costs more per call\n")
  expect footnotes(brief) == []
}

test "the brief form adds the function that slowed most just when its entries would hide it" (
  drawn: List<Drawn>,
  top: SmallTop,
  noise: SmallNoise,
) {
  job = drawn_job(drawn)
  compared = job_comparison(job)
  brief = if each(true, false) {
    brief_of(compared, top, noise * 1000 * ms)
  } else {
    brief_with_bill(compared, noise * 1000 * ms, top)
  }

  most = job.map(function => function.added()).max() else never
  culprits = job.filter(function => function.added() == most)
  shown = slowdowns_shown(brief)
  is_named = culprits.any(function => shown.any(entry => function.is_named_in(entry.1)))
  are_as_large = shown.size > 0 and shown.all(entry => entry.0 >= most)
  lines = footnotes(brief)
  if most <= noise * 1000 or is_named or are_as_large {
    expect lines == []
  } else {
    in_full = not_ranked(job_report(job, top, noise * 1000 * ms))
    expect lines == ["not ranked: {in_full[0]}", in_full[1]]
    expect culprits.any(function => function.is_named_in(lines[0]))
  }
}

// Agreement with the full report

// Cuts one section of a full report down by hand: the first line of each entry that grew, and then
// its reason. Only a figure that rounds to zero needs its reason to tell which way it went.
fn cut_down(report: Str, section: Str) -> List<Text> {
  lines = trimmed_lines(report)
  start = lines.find(section) else return []
  var entries = List<Text>()
  for at in start + 1..lines.size {
    if lines[at] is "SLOWDOWNS" | "SPEEDUPS" | "ACCOUNT" { break }
    [figure, _, rank, ..] = lines[at].words().list() else continue
    if not figure.starts_with("+") or not rank.ends_with(".") { continue }
    why = lines[at + 1]
    if figure == "+0.000" and ["less", "gone", "earlier"].any(word => why.contains(word)) {
      continue
    }

    entries.push(if why == "in the recursion:" { "{lines[at]}" } else { "{lines[at]}: {why}" })
  }

  entries
}

fn warnings(report: Str) -> List<Text> {
  report.lines().filter(line => line.contains("WARNING")).map(line => "{line.trim()}")
}

fn expect_agreement(compared: Comparison, noise: profile.Amount, top: Limit) {
  full = report_with_bill(compared, noise, top)
  for (brief, section) in [
    (brief_of(compared, top, noise), "SLOWDOWNS"),
    (brief_with_bill(compared, noise, top), "YOUR CODE"),
  ] {
    lines = trimmed_lines(brief)
    last =
      lines.find_where(line => line.contains("  everything else")) else panic("it's always there")
    mark = if lines[..last].any(line => line.contains("[estimated]")) { " [estimated]" } else { "" }
    expect lines[last].ends_with("  everything else{mark}")
    expect lines[..4] == full.lines()[..4].map(line => "{line.trim()}")
    expect lines[4..last] == cut_down(full, section)
    expect warnings(brief) == warnings(full)

    column = figures(brief, "")
    expect column.size == last and column[3..].sum() == column[2]
  }
}

test "the brief form has the full report's entries, and adds up as it's printed" (
  seed: u32,
  noise: u32,
  top: SmallTop,
) {
  var rng = random.new(seed)
  before = run_of_job(jobs.tangled_job(edit rng))
  after = run_of_job(jobs.tangled_job(edit rng))
  expect_agreement(Comparison(before, after), noise % (50 * ms), top)
}

test "the two forms agree on namesakes and tiny times" (
  earlier: List<Sample>,
  later: List<Sample>,
  noise: u16,
  top: SmallTop,
) {
  expect_agreement(Comparison(sampled(earlier), sampled(later)), noise, top)
}

test "the two forms agree on changes that tie or cancel" (
  drawn: List<Drawn>,
  top: SmallTop,
  noise: SmallNoise,
) {
  expect_agreement(job_comparison(drawn_job(drawn)), noise * 1000 * ms, top)
}

test "the two forms agree on profiles that make no sense" (
  earlier: List<Scribble>,
  later: List<Scribble>,
  is_huge: Bool,
) {
  scale = if is_huge { profile.max_amount / 1000 } else { ms }
  compared = Comparison(partly_mine(earlier, scale), partly_mine(later, scale)) catch :too_large {
    return
  }

  expect_agreement(compared, 0, 9)
}
