import random
import ./jobs { Moment, Routine, run_of_job, stacks_of, true_times }
import ./naming { name_of }
import ./profile { Profile }
import ./recording { edited, ms, run_of, without_caller_times, without_callers }

// The user's file is job.py.
fn bill_of(compared: Comparison, noise: Amount = 0) -> Bill {
  Bill(compared, Set.of(["job.py"]), noise)
}

// Adds up the times of the parts whose names pass the test.
fn true_time(job: [Moment], is_wanted: fn(Str) -> Bool) -> Int {
  true_times(job).map((part, time) => if is_wanted(part) { time } else { 0 }).sum()
}

fn true_change(before: [Moment], after: [Moment], is_wanted: fn(Str) -> Bool) -> Int {
  true_time(after, is_wanted) - true_time(before, is_wanted)
}

test "a bill adds up with nothing left over, and what isn't an estimate is true" (
  before: List<Moment>,
  after: List<Moment>,
  untimed: List<Routine>,
  noise: u32,
) {
  earlier = run_of_job(before, each(List<Routine>(), copy untimed))
  compared = Comparison(earlier, run_of_job(after))
  bill = bill_of(compared, noise)
  expect bill.uncharged == 0
  expect bill.entries.sum(entry => entry.added()) + bill.nobody.added + bill.within_noise.added
    == true_change(before, after, _ => true)
  expect bill.nobody.is_estimated
    or bill.nobody.added == true_change(before, after, part => part.is_empty())

  owners = bill.entries.map(entry => "{name_of(entry.member, compared)}>")
  expect bill.within_noise.is_estimated
    or bill.within_noise.added == true_change(
      before,
      after,
      part => not part.is_empty() and not owners.any(owner => part.starts_with(owner)),
    )

  for at, entry in bill.entries {
    owner = owners[at]
    expect entry.is_estimated
      or entry.added() == true_change(before, after, part => part.starts_with(owner))
    for item in entry.items {
      name = owner + (item.callee.map(callee => name_of(bill.members[callee], compared)) else "")
      expect item.is_estimated or item.change.before.time == true_time(before, part => part == name)
      expect item.is_estimated or item.change.after.time == true_time(after, part => part == name)
    }
  }
}

test "if only one of my functions got slower, no other is blamed" (job: List<Moment>, extra: u16) {
  slower = job.map(moment => {
    if moment.stack.first_items(6).last() != :price { return moment }
    Moment { ..moment, own: moment.own.saturating_add(extra) }
  })

  compared = Comparison(run_of_job(job), run_of_job(slower))
  for entry in bill_of(compared).entries { expect name_of(entry.member, compared) == "price" }
}

// Runs a check on many jobs. It can go on drawing from the same numbers.
fn for_tangled_jobs(seed: u32, check: fn([Moment], edit random.Rng)) {
  var rng = random.new(seed)
  for _ in 0..40 { check(jobs.tangled_job(edit rng), edit rng) }
}

// Draws new times for price's own work, and for its outside work that isn't shared. It may get
// slower under one caller and faster under another.
fn with_price_retimed(
  job: [Moment],
  edit rng: random.Rng,
  untimed: [Routine] = [],
) -> List<Moment> {
  compared = Comparison(run_of(["lib:idle:1 1 0"]), run_of_job(job, untimed))
  bill = bill_of(compared)
  var unshared = Set<Text>()
  for entry in bill.entries.filter(entry => name_of(entry.member, compared) == "price") {
    for item in entry.items.filter(item => not item.is_estimated) {
      unshared.add("price>" + (item.callee.map(at => name_of(bill.members[at], compared)) else ""))
    }
  }

  job.map(moment => {
    if not unshared.has(moment.part()) { return moment }
    Moment { ..moment, own: jobs.drawn_time(edit rng) }
  })
}

// The largest change in what's charged to none, or in any part of a function other than price.
fn largest_other_change(before: Profile, after: Profile) -> Int {
  compared = Comparison(before, after)
  bill = bill_of(compared)
  expect bill.uncharged == 0

  var largest = bill.nobody.added.abs()
  for entry in bill.entries.filter(entry => name_of(entry.member, compared) != "price") {
    for item in entry.items { largest = max(largest, item.change.added().abs()) }
  }

  largest
}

test "if only one of my functions changed, no other does, and nor does none" (seed: u32) {
  untimed: List<Routine> = each(List<Routine>(), copy Routine.all)
  for_tangled_jobs(seed, (job, edit rng) => {
    before = run_of_job(job, untimed)
    after = run_of_job(with_price_retimed(job, edit rng, untimed), untimed)
    expect largest_other_change(before, after) == 0
  })
}

test "jitter beside that changes the others by no more than a few times the jitter" (seed: u32) {
  for_tangled_jobs(seed, (job, edit rng) => {
    // Each moment gains or loses up to 10 ns, and some gain a call.
    jittered = with_price_retimed(job, edit rng).map(moment => Moment {
      ..moment,
      extra_calls: moment.extra_calls + u8(rng.below(2)),
      own: moment.own + u32(rng.below(21)) - 10,
    })

    expect largest_other_change(run_of_job(job), run_of_job(jittered)) <= 3 * 10 * job.size
    expect largest_other_change(run_of_job(jittered), run_of_job(job)) <= 3 * 10 * job.size
  })
}

// Leaves price out, and starts every stack in load unless outside code may run by itself.
fn without_price(job: [Moment], may_start_outside: Bool) -> List<Moment> {
  start: List<Routine> = if may_start_outside { [] } else { [:load] }
  job.map(moment => Moment {
    ..moment,
    stack: (start + moment.stack.filter(routine => routine != :price)).first_items(4),
  })
}

// Has some of the job's functions call price. That's either during a call that they got anyway, or
// in a new one from price that does nothing else.
fn with_callbacks(job: [Moment], edit rng: random.Rng) -> List<Moment> {
  var added = List<Moment>()
  for moment in job {
    if moment.stack.is_empty() or rng.below(2) == 0 { continue }
    to = 1 + rng.below(moment.stack.size)
    stack = if rng.below(2) == 0 {
      copy moment.stack[..to]
    } else {
      [Routine.price] + moment.stack[rng.below(to)..to]
    }

    added.push(Moment {
      stack: stack + [Routine.price],
      extra_calls: 0,
      own: jobs.drawn_time(edit rng),
    })
  }

  job + added
}

test "adding or dropping callbacks moves none of the outside time that both runs spent" (
  seed: u32,
) {
  may_start_outside = each(false, true)
  for_tangled_jobs(seed, (tangled, edit rng) => {
    job = without_price(tangled, may_start_outside)
    plain = run_of_job(job)
    called_back = run_of_job(with_callbacks(job, edit rng))
    expect largest_other_change(plain, called_back) == 0
    expect largest_other_change(called_back, plain) == 0
  })
}

// Puts load or save first, then outside functions in one order, and has the last call price back
// for no time. So all waiting is for outside work, and no two waits overlap.
fn without_callback_time(job: [Moment]) -> List<Moment> {
  job.flat_map(moment => {
    caller: List<Routine> = [if Int(moment.stack[0]) % 2 == 0 { :load } else { :save }]
    stack = caller + Routine.all[3..].filter(routine => moment.stack.has(routine))
    both: List<Moment> = [
      Moment { ..moment, stack },
      Moment { ..moment, stack: stack + [Routine.price], own: 0 },
    ]
    both
  })
}

test "if the waits leave one way to divide shared work, the estimates are true" (seed: u32) {
  for_tangled_jobs(seed, (job, edit rng) => {
    retimed = job.map(moment => Moment { ..moment, own: jobs.drawn_time(edit rng) })
    before = without_callback_time(job)
    after =
      without_callback_time(if rng.below(2) == 0 { retimed } else { jobs.tangled_job(edit rng) })
    compared = Comparison(run_of_job(before), run_of_job(after))
    entries = bill_of(compared).entries
    for name in ["load", "save"] {
      expect entries
          .filter(entry => name_of(entry.member, compared) == name)
          .sum(entry => entry.added())
        == true_change(before, after, part => part.starts_with(name))
    }
  })
}

// Each entry's change, in milliseconds.
fn changes_of(before: [Text], after: [Text], is_timed: Bool = true) -> Text {
  compared = if is_timed {
    Comparison(run_of(before), run_of(after))
  } else {
    Comparison(without_caller_times(run_of(before)), without_caller_times(run_of(after)))
  }

  bill = bill_of(compared)
  expect bill.nobody.added == 0 and bill.uncharged == 0
  bill.entries
    .map(entry => "{name_of(entry.member, compared)} {entry.added() / ms}")
    .sorted()
    .join(", ")
}

test "added shared work goes to a new caller first, and then to those that waited longer" {
  job: List<Text> = [
    "a l:wrap:1 price 1 9000",
    "a l:wrap:1 l:log:2 1 100",
    "b l:wrap:1 l:log:2 1 100",
  ]
  expect changes_of(job, job + ["b l:wrap:1 l:log:2 0 500"]) == "b 500"
  expect changes_of(job + ["b l:wrap:1 l:log:2 0 500"], job) == "b -500"
  expect changes_of(job, job + ["c l:wrap:1 l:log:2 1 500", "a l:wrap:1 price 0 300"])
    == "c 500, price 300"
}

test "a stray call that changes what's shared doesn't get a function blamed for waiting" {
  job: List<Text> = [
    "a l:outer:1 l:middle:2 l:inner:3 price 1 10",
    "b l:start:5 l:outer:1 l:middle:2 l:inner:3 l:write:4 1 1000",
    "b l:start:5 l:write:4 1 200",
    "c l:inner:3 l:write:4 1 500",
  ]
  stray = each("c l:start:5", "c l:middle:2", "c l:inner:3 l:outer:1", "c l:inner:3 l:start:5")
  slower = "a l:outer:1 l:middle:2 l:inner:3 price 0 300"
  call = "{stray} 1 0"
  expect changes_of(job, job + [slower, call]) == "price 300"
  expect changes_of(job + [call], job + [slower]) == "price 300"
}

test "none doesn't change when a slower callback makes my longest function span the run" {
  job: List<Text> = ["l:exec:1 l:setup:2 1 100", "l:exec:1 main l:exec:1 price 1 100"]
  expect changes_of(job, job + ["l:exec:1 main l:exec:1 price 0 60000"]) == "price 60000"
}

test "a new caller with a callback gets none of the work of the only caller that there was" {
  job: List<Text> = [
    "a l:dump:1 l:wrap:2 l:log:3 1 1000",
    "a l:dump:1 l:wrap:2 {each("l:idle:4", "key")} 1 5000",
  ]
  added: List<Text> = ["b l:dump:1 l:wrap:2 price 1 9000", "b l:dump:1 l:wrap:2 l:log:3 1 200"]
  expect changes_of(job, job + added) == "b 200, price 9000"
  expect changes_of(job + added, job) == "b -200, price -9000"
}

test "none keeps its time when a new callback makes my longest function nearly span the run" {
  job: List<Text> = ["l:exec:1 l:setup:2 1 100", "l:exec:1 main 1 100"]
  expect changes_of(job, job + ["l:exec:1 main l:exec:1 price 1 60000"]) == "price 60000"
}

test "a new callback moves nothing, though a share below it was stretched past the waits" {
  job: List<Text> = [
    "l:a:1 l:b:2 l:c:3 l:d:4 1 55",
    "l:a:1 save 1 80",
    "l:b:2 l:c:3 load l:b:2 3 570",
    "load l:d:4 l:c:3 3 530",
  ]
  expect largest_other_change(run_of(job), run_of(job + ["price l:a:1 price 1 9"])) == 0
}

test "shared work that only one run did is divided by that run's calls" {
  job: List<Text> = ["a l:wrap:1 price 1 5000", "b l:wrap:1 price 1 5000"]
  added: List<Text> = ["a l:wrap:1 l:log:2 1 800", "b l:wrap:1 l:log:2 1 200"]
  expect changes_of(job, job + added) == "a 500, b 500"
}

test "a callback in one run makes no estimate of a charge that both runs settle" {
  before = run_of(["a l:wrap:1 l:log:2 1 100", "b l:wrap:1 l:log:2 1 700"])
  after = run_of(["a l:wrap:1 l:log:2 1 300", "a l:wrap:1 price 1 50"])
  expect bill_of(Comparison(before, after)).entries
      .map(entry => (entry.added(), entry.is_estimated))
      .sorted()
    == [(-700 * ms, false), (50 * ms, false), (200 * ms, false)]
}

test "where callers weren't timed, shared work follows their counts" {
  before: List<Text> = ["a l:fetch:1 3 300", "b l:fetch:1 1 100"]
  after: List<Text> = ["a l:fetch:1 1 100", "b l:fetch:1 3 300"]
  expect changes_of(before, after, is_timed: false) == "a -200, b 200"
}

test "namesakes that are compared as one have one part, so nothing is shared between them" {
  before = run_of(["main f:2 lib:sort:1 price 1 10", "main f:2 lib:sort:1 lib:compare:2 1 100"])
  after = run_of([
    "main f:2 lib:sort:1 price 1 10",
    "main f:2 lib:sort:1 lib:compare:2 1 100",
    "main f:5 lib:sort:1 lib:compare:2 1 700",
  ])
  [entry] = bill_of(Comparison(before, after)).entries else panic("only f changed")
  expect entry.member.found.doubt == :pooled and not entry.is_estimated
  expect entry.items.map(item => (item.change.after.calls, item.change.added()))
    == [(2, 0), (2, 700 * ms)]
}

test "time that a profile lost or overstated is charged to no function" {
  sound = run_of(["main lib:fetch:1 1 900"])
  lossy = edited(sound, functions => { functions[0].times.cumulative += 50 * ms })
  bill = bill_of(Comparison(sound, lossy))
  expect bill.entries.is_empty() and bill.nobody.added == 0 and bill.uncharged == 50 * ms

  overstated = edited(lossy, functions => {
    functions[1].callers[0].times = profile.Times { own: 900 * ms, cumulative: 1000 * ms }
  })

  expect bill_of(Comparison(sound, overstated)).uncharged == -50 * ms
}

test "if a profile has no callers, all but own times are estimates" {
  whole = run_of(["main 1 100", "main lib:fetch:1 1 900"])
  bare = without_callers(whole)
  bill = bill_of(if each(true, false) { Comparison(whole, bare) } else { Comparison(bare, whole) })
  [entry] = bill.entries else panic("only main is mine")
  expect entry.is_estimated and entry.items.map(item => item.is_estimated) == [false, true]
  expect bill.nobody == Figure { added: 0, is_estimated: true }
  expect bill.uncharged.abs() == 900 * ms
}
