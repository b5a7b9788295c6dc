import ./jobs { Moment, run_of_job }
import ./main { your_code }
import ./reading { figures, trimmed_lines }
import ./recording { ms }
import ./scribbles { Scribble, partly_mine }

with main

// Who is charged

test "a library's slowdown is charged to the call that I changed" {
  section = your_code(
    [
      "main summarize:3 1 1000",
      "main summarize:3 lib/log.py:debug:1 60 60",
      "main export:6 1 500",
      "main export:6 lib/log.py:dump:10 40 200",
      "main export:6 lib/log.py:dump:10 lib/log.py:render:6 40 600",
    ],
    [
      "main summarize:3 1 1010",
      "main summarize:3 lib/log.py:info:3 60 600",
      "main summarize:3 lib/log.py:info:3 lib/log.py:render:6 60 900",
      "main summarize:3 lib/log.py:info:3 lib/log.py:emit:8 60 1200",
      "main export:6 1 500",
      "main export:6 lib/log.py:dump:10 50 250",
      "main export:6 lib/log.py:dump:10 lib/log.py:render:6 50 750",
    ],
  )
  expect section == """
    +2.650 s  1. summarize (job.py:3)
                 costs more per call
                 calls 1 -> 1, charged per call 1.060 s -> 3.710 s
                 made up of:
                   +2.700 s  info (lib/log.py:3), calls 0 -> 60
                   -0.060 s  debug (lib/log.py:1), calls 60 -> 0
                   +0.010 s  1 more

    +0.200 s  2. export (job.py:6)
                 costs more per call
                 calls 1 -> 1, charged per call 1.300 s -> 1.500 s
                 made up of:
                   +0.200 s  dump (lib/log.py:10), calls 40 -> 50

    +0.000 s  charged to none of your functions
    +0.000 s  unexplained
    +2.850 s  in all
    """
}

test "a function that outside code calls back has its own charge" {
  order = "main report:3 lib/sorting.py:order:1"
  section = your_code(
    [
      "main report:3 1 200",
      "{order} 1 100",
      "{order} lib/sorting.py:compare:4 10 200",
      "{order} price:6 10 100",
      "{order} price:6 lib/db.py:fetch:1 10 500",
    ],
    [
      "main report:3 1 200",
      "{order} 1 100",
      "{order} lib/sorting.py:compare:4 10 700",
      "{order} price:6 10 300",
      "{order} price:6 lib/db.py:fetch:1 10 3500",
    ],
  )
  expect section == """
    +3.200 s  1. price (job.py:6)
                 costs more per call
                 calls 10 -> 10, charged per call 60.000 ms -> 380.000 ms
                 made up of:
                   +3.000 s  fetch (lib/db.py:1), calls 10 -> 10
                   +0.200 s  its own time

    +0.500 s  2. report (job.py:3)
                 costs more per call
                 calls 1 -> 1, charged per call 500.000 ms -> 1.000 s
                 made up of:
                   +0.500 s  order (lib/sorting.py:1), calls 1 -> 1

    +0.000 s  charged to none of your functions
    +0.000 s  unexplained
    +3.700 s  in all
    """
}

test "functions that recurse through a decorator each rank alone" {
  outer = "main lib/timer.py:wrapper:1"
  inner = "{outer} load:3 lib/timer.py:wrapper:1"
  section = your_code(
    [
      "{outer} 1 10",
      "{outer} load:3 1 4000",
      "{inner} 4 40",
      "{inner} parse:6 4 1000",
      "{inner} parse:6 lib/codec.py:decode:1 4 400",
    ],
    [
      "{outer} 1 110",
      "{outer} load:3 1 1000",
      "{inner} 4 440",
      "{inner} parse:6 4 1000",
      "{inner} parse:6 lib/codec.py:decode:1 4 3400",
    ],
  )
  expect section == """
    +3.000 s  1. parse (job.py:6)
                 costs more per call
                 calls 4 -> 4, charged per call 350.000 ms -> 1.100 s
                 made up of:
                   +3.000 s  decode (lib/codec.py:1), calls 4 -> 4

    +0.100 s  2. main (job.py:1)
                 costs more per call
                 calls 1 -> 1, charged per call 10.000 ms -> 110.000 ms
                 made up of:
                   +0.100 s  wrapper (lib/timer.py:1), calls 1 -> 1

    -2.600 s  3. load (job.py:3)
                 costs less per call
                 calls 1 -> 1, charged per call 4.040 s -> 1.440 s
                 made up of:
                   +0.400 s  wrapper (lib/timer.py:1), calls 4 -> 4
                   -3.000 s  its own time

    +0.000 s  charged to none of your functions
    +0.000 s  unexplained
    +0.500 s  in all
    """
}

test "my code is followed into another checkout" {
  earlier = "/builds/41/app/job.py"
  later = "/builds/42/app/job.py"
  section = your_code(
    [
      "{earlier}:main:1 1 1000",
      "{earlier}:main:1 {earlier}:lookup:4 10 100",
      "{earlier}:main:1 {earlier}:lookup:4 lib/db.py:fetch:1 10 900",
    ],
    [
      "{later}:main:1 1 1000",
      "{later}:main:1 {later}:lookup:6 40 400",
      "{later}:main:1 {later}:lookup:6 lib/db.py:fetch:1 40 3600",
    ],
    "--mine /builds/42/app",
  )
  expect section == """
    +3.000 s  1. lookup (/builds/42/app/job.py:6, was /builds/41/app/job.py:4) [uncertain match]
                 called more often
                 calls 10 -> 40, charged per call 100.000 ms -> 100.000 ms
                 estimated: +3.000 s from the number of calls, +0.000 s from their cost
                 uncertain: its file has a different path in each run
                 made up of:
                   +2.700 s  fetch (lib/db.py:1), calls 10 -> 40
                   +0.300 s  its own time

    +0.000 s  charged to none of your functions
    +0.000 s  unexplained
    +3.000 s  in all
    """
}

test "an entry's reason goes by its charge, and not by its own time" {
  lines = trimmed_lines(
    your_code(
      ["m f 10 1000", "m old l:get:1 1 300"],
      ["m f 10 500", "m f l:get:1 10 2500", "m fresh l:get:1 1 100"],
      options: "--noise 10ms",
    )
  )
  expect lines[1] == "costs more per call"
  expect lines.has("new: it didn't run before") and lines.has("gone: it no longer runs")
}

test "a function of mine that only moved has no entry, and nor has one whose library moved" {
  lines = trimmed_lines(
    your_code(
      ["m:1 f:5 /3.11/l.py:get:1 1 9000"],
      ["m:3 f:7 /3.12/l.py:get:9 1 9000"],
      options: "--noise 10ms",
    )
  )
  expect lines[0] == "+0.000 s  charged to none of your functions"
}

// Order, limits and marks

test "several paths, --top and --noise all reach the section" {
  web = "/srv/shop/.venv/site-packages/web.py"
  checkout = "{web}:main:1 /srv/shop/views.py:checkout:1"
  section = your_code(
    [
      "{web}:main:1 1 1000",
      "{checkout} 1 300",
      "{checkout} {web}:query:4 1 500",
      "{checkout} /srv/shopkit/tax.py:tax:1 1 100",
      "{web}:main:1 /srv/shop/views.py:ping:4 1 100",
      "{web}:main:1 tasks.py:ship:1 1 400",
    ],
    [
      "{web}:main:1 1 1700",
      "{checkout} 1 150",
      "{checkout} {web}:query:4 1 2500",
      "{checkout} /srv/shopkit/tax.py:tax:1 1 1000",
      "{web}:main:1 /srv/shop/views.py:ping:4 1 200",
      "{web}:main:1 tasks.py:ship:1 1 1000",
    ],
    "--mine /srv/shop/ --mine tasks.py",
    "--top 1 --noise 100ms",
  )
  expect section == """
    +2.750 s  1. checkout (/srv/shop/views.py:1)
                 costs more per call
                 calls 1 -> 1, charged per call 900.000 ms -> 3.650 s
                 made up of:
                   +2.000 s  query (/srv/shop/.venv/site-packages/web.py:4), calls 1 -> 1
                   +0.750 s  2 more

    +0.600 s  1 more (see --top)

    +0.700 s  charged to none of your functions
    +0.100 s  unexplained
    +4.150 s  in all
    """
}

test "entries have increases first, then decreases, each by size and then by label" {
  lines = trimmed_lines(
    your_code(
      ["m z 1 100", "m y 1 900", "m x 1 900", "m w 1 900", "m c 1 0", "m b 1 0", "m a 1 0"],
      ["m z 1 0", "m y 1 0", "m x 1 0", "m w 1 700", "m c 1 50", "m b 1 20", "m a 1 20"],
      options: "--noise 10ms --top 6",
    )
  )
  expect lines.filter(line => line.contains("(job.py") or line.contains(" more (")) == [
    "+0.050 s  1. c (job.py:1)",
    "+0.020 s  2. a (job.py:1)",
    "+0.020 s  3. b (job.py:1)",
    "-0.900 s  4. x (job.py:1)",
    "-0.900 s  5. y (job.py:1)",
    "-0.200 s  6. w (job.py:1)",
    "-0.100 s  1 more (see --top)",
  ]
}

test "parts are in the same order, and one line sums the others that changed" {
  lines = trimmed_lines(
    your_code(
      ["m l:z:1 1 100", "m l:y:1 1 900", "m l:same:1 1 5", "m l:small:1 1 0", "m l:j:1 1 0"],
      ["m l:same:1 2 5", "m l:small:1 1 10", "m l:j:1 1 20", "m 1 20", "m l:a:1 3 20"],
      options: "--noise 10ms --top 4",
    )
  )
  expect lines[3..9] == [
    "made up of:",
    "+0.020 s  a (l:1), calls 0 -> 3",
    "+0.020 s  its own time",
    "+0.020 s  j (l:1), calls 1 -> 1",
    "-0.900 s  y (l:1), calls 1 -> 0",
    "-0.090 s  2 more",
  ]
}

test "a sum is marked if any of its figures is an estimate" {
  before: List<Text> = ["m a l:sort:1 key 1 0", "m b l:sort:1 key 1 0", "m c l:sort:1 key 1 0"]
  lines = trimmed_lines(
    your_code(
      before,
      before + [
        "m a 1 900",
        "m a l:sort:1 l:compare:2 1 100",
        "m b l:sort:1 l:compare:2 1 50",
        "m c l:sort:1 l:compare:2 1 5",
      ],
      options: "--noise 10ms --top 1",
    )
  )
  expect lines.filter(line => line.ends_with(" [estimated]")) == [
    "+1.000 s  1. a (job.py:1) [estimated]",
    "+0.100 s  1 more [estimated]",
    "+0.050 s  1 more (see --top) [estimated]",
    "+0.005 s  unexplained [estimated]",
  ]
}

test "a guess is marked in an entry and in a part" {
  lines = trimmed_lines(
    your_code(
      ["m f:2 l:<lambda>:3 1 100"],
      ["m f:2 l:<lambda>:4 1 100", "m f:5 l:<lambda>:4 1 900"],
      options: "--noise 10ms",
    )
  )
  expect lines[0] == "+0.900 s  1. f (job.py:2,5, was line 2) [uncertain match]"
  expect lines[1] == "took longer in all"
  expect lines.has("+0.900 s  <lambda> (l:4, was line 3) [uncertain match], calls 1 -> 2")
}

// Adding up

test "a section with no entries still adds up" {
  expect trimmed_lines(
    your_code(["l:run:1 m 1 1000"], ["l:run:1 m 1 1010", "l:run:1 1 500"], options: "--noise 10ms")
  ) == ["+0.500 s  charged to none of your functions", "+0.010 s  unexplained", "+0.510 s  in all"]
}

test "YOUR CODE adds up as it's printed, and the rest of the report stays the same" (
  earlier: List<Moment>,
  later: List<Moment>,
  noise: u16,
  top: u8,
) {
  compared = Comparison(run_of_job(earlier), run_of_job(later))
  detail = Detail { top: 1 + top % 3, depth: 2 }
  report = report_with_bill(compared, noise, detail.top)
  column = figures(report, "YOUR CODE")
  expect column.last() == figures(report, "")[2]
  expect column[..column.size - 1].sum() == column[column.size - 1]

  // At most 7 figures were rounded, by half a tick each.
  lines = trimmed_lines(report)
  last = lines.find_where(line => line.ends_with("  in all")) else panic("it ends with a total")
  if lines[last - 1].ends_with("rounding") { expect column[column.size - 2].abs() <= 3 }

  plain = render(compared, Account(compared, noise), detail)
  expect lines[..3] + lines[last + 1..] == trimmed_lines(plain)
}

test "profiles that make no sense still get a YOUR CODE that adds up" (
  earlier: List<Scribble>,
  later: List<Scribble>,
  is_huge: Bool,
) {
  scale = if is_huge { profile.max_amount / 1000 } else { ms }
  compared = Comparison(partly_mine(earlier, scale), partly_mine(later, scale)) catch :too_large {
    return
  }

  report = report_with_bill(compared, 0, 9)
  column = figures(report, "YOUR CODE")
  expect column[..column.size - 1].sum() == figures(report, "")[2]
}
