// What YOUR CODE shows for shared time. ledger.tests and bill.tests check the shares themselves.
import ./jobs { audit_encodes, encoding }
import ./main { brief, your_code }

with main

// Shares and their marks

test "time that a profile doesn't settle is shared, and marked" {
  orders = "main orders:3 lib/sorting.py:order:1"
  refunds = "main refunds:6 lib/sorting.py:order:1"
  section = your_code(
    [
      "main orders:3 1 200",
      "main refunds:6 1 200",
      "{orders} 1 100",
      "{orders} price:9 10 100",
      "{orders} lib/sorting.py:compare:4 10 200",
      "{refunds} 1 100",
      "{refunds} price:9 10 100",
      "{refunds} lib/sorting.py:compare:4 10 200",
    ],
    [
      "main orders:3 1 500",
      "main refunds:6 1 200",
      "{orders} 1 100",
      "{orders} price:9 10 300",
      "{orders} lib/sorting.py:compare:4 10 1200",
      "{refunds} 1 100",
      "{refunds} price:9 10 300",
      "{refunds} lib/sorting.py:compare:4 10 1200",
    ],
  )
  expect section == """
    +1.300 s  1. orders (job.py:3) [estimated]
                 costs more per call
                 calls 1 -> 1, charged per call 500.000 ms -> 1.800 s
                 made up of:
                   +1.000 s  order (lib/sorting.py:1), calls 1 -> 1 [estimated]
                   +0.300 s  its own time

    +1.000 s  2. refunds (job.py:6) [estimated]
                 costs more per call
                 calls 1 -> 1, charged per call 500.000 ms -> 1.500 s
                 made up of:
                   +1.000 s  order (lib/sorting.py:1), calls 1 -> 1 [estimated]

    +0.400 s  3. price (job.py:9)
                 costs more per call
                 calls 20 -> 20, charged per call 10.000 ms -> 30.000 ms
                 made up of:
                   +0.400 s  its own time

    +0.000 s  charged to none of your functions
    +0.000 s  unexplained
    +2.700 s  in all
    """
}

test "a slow import is charged to the importer" {
  load = "~:exec:0 <module> <importlib>:_find_and_load:1"
  section = your_code(
    ["~:exec:0 <module> 1 3000"],
    [
      "~:exec:0 <module> 1 3000",
      "{load} 1 100",
      "{load} ~:globals:0 1 0",
      "{load} ~:exec:0 lib/chart.py:<module>:1 1 2000",
    ],
  )
  expect section == """
    +2.100 s  1. <module> (job.py:1) [estimated]
                 costs more per call
                 calls 1 -> 1, charged per call 3.000 s -> 5.100 s
                 made up of:
                   +2.100 s  _find_and_load (<importlib>:1), calls 0 -> 1 [estimated]

    +0.000 s  charged to none of your functions [estimated]
    +0.000 s  unexplained
    +2.100 s  in all
    """
}

test "shared work that grew goes to the only caller that waited long enough for it" {
  before = encoding(0, 80, 1000, audits: 40)
  after = encoding(0, 80, 3000, audits: 40)
  expect your_code(before, after) == """
    +2.000 s  1. export (job.py:6) [estimated]
                 costs more per call
                 calls 1 -> 1, charged per call 1.001 s -> 3.001 s
                 made up of:
                   +2.000 s  encode (lib/codec.py:1), calls 1 -> 1 [estimated]

    +0.000 s  charged to none of your functions
    +0.000 s  unexplained [estimated]
    +2.000 s  in all
    """
}

test "shared work moves from one caller to another if their waits show that it did" {
  expect your_code(encoding(0, 100, 1000), encoding(0, 900, 200)) == """
    +0.800 s  1. audit (job.py:3) [estimated]
                 costs more per call
                 calls 1 -> 1, charged per call 121.000 ms -> 921.000 ms
                 made up of:
                   +0.800 s  encode (lib/codec.py:1), calls 1 -> 1 [estimated]

    -0.800 s  2. export (job.py:6) [estimated]
                 costs less per call
                 calls 1 -> 1, charged per call 1.001 s -> 201.000 ms
                 made up of:
                   -0.800 s  encode (lib/codec.py:1), calls 1 -> 1 [estimated]

    +0.000 s  charged to none of your functions
    +0.000 s  unexplained
    +0.000 s  in all
    """
}

// Waiting isn't blamed

test "a function that only waited for a slower callback isn't blamed" {
  expect your_code(encoding(10, 0, 1000), encoding(310, 0, 1000)) == """
    +0.300 s  1. convert (job.py:8)
                 costs more per call
                 calls 1 -> 1, charged per call 10.000 ms -> 310.000 ms
                 made up of:
                   +0.300 s  its own time

    +0.000 s  charged to none of your functions
    +0.000 s  unexplained [estimated]
    +0.300 s  in all
    """
}

test "a function that only waited for a faster callback isn't credited" {
  expect your_code(encoding(310, 0, 1000), encoding(10, 0, 1000)) == """
    -0.300 s  1. convert (job.py:8)
                 costs less per call
                 calls 1 -> 1, charged per call 310.000 ms -> 10.000 ms
                 made up of:
                   -0.300 s  its own time

    +0.000 s  charged to none of your functions
    +0.000 s  unexplained [estimated]
    -0.300 s  in all
    """
}

test "jitter in other times doesn't get the function that waited blamed" {
  after = encoding(310, 0, 1003) + ["main audit:3 0 1"]
  expect your_code(encoding(10, 0, 1000), after) == """
    +0.300 s  1. convert (job.py:8)
                 costs more per call
                 calls 1 -> 1, charged per call 10.000 ms -> 310.000 ms
                 made up of:
                   +0.300 s  its own time

    +0.000 s  charged to none of your functions
    +0.004 s  unexplained [estimated]
    +0.304 s  in all
    """
}

test "one more call doesn't get the function that waited blamed" {
  before = encoding(40, 0, 1000, audits: 40, exports: 40)
  after = encoding(400, 0, 1025, audits: 40, exports: 41)
  expect your_code(before, after, options: "--noise 50ms") == """
    +0.360 s  1. convert (job.py:8)
                 costs more per call
                 calls 40 -> 40, charged per call 1.000 ms -> 10.000 ms
                 made up of:
                   +0.360 s  its own time

    +0.000 s  charged to none of your functions
    +0.026 s  unexplained [estimated]
    +0.386 s  in all
    """
}

fn importing(reading: Int) -> List<Text> {
  load = "<importlib>:_find_and_load:1"
  by_job = "~:exec:0 app/job.py:<module>:1 {load}"
  by_views = "{by_job} ~:exec:0 app/views.py:<module>:1 {load}"
  [
    "{by_job} 2 2",
    "{by_job} ~:globals:0 2 0",
    "{by_job} ~:exec:0 2 0",
    "{by_job} ~:exec:0 lib/chart.py:<module>:1 1 2000",
    "{by_views} 1 1",
    "{by_views} ~:globals:0 1 0",
    "{by_views} ~:exec:0 app/rates.py:<module>:1 lib/disk.py:read:1 1 {reading}",
  ]
}

test "a module of mine isn't blamed for importing another that got slower" {
  expect your_code(importing(10), importing(510), "--mine app") == """
    +0.500 s  1. <module> (app/rates.py:1)
                 costs more per call
                 calls 1 -> 1, charged per call 10.000 ms -> 510.000 ms
                 made up of:
                   +0.500 s  read (lib/disk.py:1), calls 1 -> 1

    +0.000 s  charged to none of your functions [estimated]
    +0.000 s  unexplained [estimated]
    +0.500 s  in all
    """
}

fn retrying(parse: Int) -> List<Text> {
  by_main = "main lib/retry.py:wrapper:1"
  by_load = "{by_main} load:3 lib/retry.py:wrapper:1"
  [
    "{by_main} lib/retry.py:pause:5 1 3000",
    "{by_load} 4 0",
    "{by_load} lib/retry.py:pause:5 4 20",
    "{by_load} parse:5 4 {parse}",
  ]
}

test "a function isn't blamed for calling a decorated one that got slower" {
  expect your_code(retrying(200), retrying(1200)) == """
    +1.000 s  1. parse (job.py:5)
                 costs more per call
                 calls 4 -> 4, charged per call 50.000 ms -> 300.000 ms
                 made up of:
                   +1.000 s  its own time

    +0.000 s  charged to none of your functions
    +0.000 s  unexplained [estimated]
    +1.000 s  in all
    """
}

test "a function that began passing a callback to a library isn't blamed for waiting" {
  export: List<Text> = ["main export:5 lib/codec.py:encode:1 lib/codec.py:write:4 1 1000"]
  direct = export + ["main audit:3 convert:7 1 2000"]
  called_back =
    export + ["{audit_encodes} convert:7 1 2300", "{audit_encodes} lib/codec.py:write:4 1 0"]
  expect your_code(direct, called_back) == """
    +0.300 s  1. convert (job.py:7)
                 costs more per call
                 calls 1 -> 1, charged per call 2.000 s -> 2.300 s
                 made up of:
                   +0.300 s  its own time

    +0.000 s  charged to none of your functions
    +0.000 s  unexplained [estimated]
    +0.300 s  in all
    """
  expect your_code(called_back, direct) == """
    -0.300 s  1. convert (job.py:7)
                 costs less per call
                 calls 1 -> 1, charged per call 2.300 s -> 2.000 s
                 made up of:
                   -0.300 s  its own time

    +0.000 s  charged to none of your functions
    +0.000 s  unexplained [estimated]
    -0.300 s  in all
    """
}

test "a new callback that makes my function nearly span the run is the only entry" {
  job: List<Text> = ["lib/app.py:start:1 main 1 100", "lib/app.py:start:1 lib/app.py:setup:4 1 100"]
  callback: List<Text> = ["lib/app.py:start:1 main lib/app.py:start:1 price:3 1 60000"]
  expect brief(job, job + callback, "--mine job.py --noise 10ms") == """
      0.200 s  before
     60.200 s  after
    +60.000 s  difference (+30000.0%)

    +60.000 s  1. price (job.py:3): new: it didn't run before
     +0.000 s  everything else

    """
}
