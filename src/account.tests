import random
import ./loader { Site }
import ./naming { name_of }
import ./profile { Profile }
import ./recording { Sample, Stack, edited, ms, record, run_of, sampled, site, stack_of }

fn blamed(compared: Comparison, findings: [Finding]) -> List<Text> {
  findings.map(finding => {
    "{name_of(compared.members[finding.group][0], compared)} {finding.added / ms}"
  })
}

test "a slower helper ranks first, and a caller is only blamed for its own part" {
  compared = Comparison(
    run_of(["main 1 100", "main load 1 10", "main load split 9 50", "main save 1 40"]),
    run_of(["main 1 102", "main load 1 30", "main load split 9 950", "main save 1 10"]),
  )
  account = Account(compared, 2 * ms)
  expect blamed(compared, account.slowdowns) == ["split 900", "load 20"]
  expect blamed(compared, account.speedups) == ["save -30"]
  expect account.within_noise == 2 * ms and account.unrecorded == 0
}

test "the default noise grows with the longer run" {
  expect default_noise(Comparison(run_of(["f 1 60000"]), run_of(["f 1 40000"]))) == 300 * ms
  expect default_noise(Comparison(run_of(["f 1 6"]), run_of(["f 1 4"]))) == ms
}

test "the account adds up to what the stacks took" (
  earlier: List<Sample>,
  later: List<Sample>,
  noise: u32,
) {
  account = Account(Comparison(sampled(earlier), sampled(later)), noise)
  explained = (account.slowdowns + account.speedups).sum(finding => finding.added)
  expect explained + account.within_noise
    == later.sum(sample => Int(sample.own)) - earlier.sum(sample => Int(sample.own))
  expect account.unrecorded == 0
}

test "however functions are moved around their file, none is blamed" (
  samples: List<Sample>,
  seed: u32,
) {
  // The old lines are among these, so a function often lands where its namesake was.
  var lines: List<Int> = [10, 20, 30, 40, 50, 60, 70, 80], rng = random.new(seed)
  rng.shuffle(edit lines)
  moved = samples.reversed().map(sample => {
    stack = stack_of(sample)
    Stack { ..stack, sites: stack.sites.map(site => Site { ..site, line: lines[site.line / 10] }) }
  })

  account = Account(Comparison(sampled(samples), record(moved)), 0)
  expect account.slowdowns == [] and account.speedups == []
}

test "when one function gets slower, its group is the only one blamed" (
  samples: List<Sample>,
  slowed: Sample,
  extra: u16,
) {
  stacks = (samples + [slowed]).map(stack_of)
  added = Int(extra) + 1
  after = record(stacks + [Stack { ..stack_of(slowed), calls: 0, own: added }])
  helper = stack_of(slowed).sites.last() else panic("main is on every stack")
  position =
    after.functions.find_where(function => function.site == helper) else panic("it was recorded")

  compared = Comparison(record(stacks), after)
  expect Account(compared, 0).slowdowns
    == [Finding { group: compared.after.group_of[position], added }]
}

// What cProfile saves of a job whose main calls functions that share a site: just one of them.
fn keeping(kept: u8, twins: [(u16, u32)], shared: Site) -> Profile {
  (calls, own) = twins[kept % twins.size]
  run = record([Stack { sites: [site("main"), shared], calls: 1 + Int(calls), own }])
  edited(run, functions => {
    functions[0].times.cumulative = twins.sum(twin => Int(twin.1))
  })
}

test "a job that didn't change has no certain finding, whichever records cProfile kept" (
  first: (u16, u32),
  others: List<(u16, u32)>,
  kept: (u8, u8),
) {
  shared = site(each("<string>:__init__:2", "<string>:<module>:1", "<listcomp>:7", "<lambda>:7"))
  twins = [first] + others
  compared = Comparison(keeping(kept.0, twins, shared), keeping(kept.1, twins, shared))
  account = Account(compared, default_noise(compared))
  for finding in account.slowdowns + account.speedups {
    expect compared.members[finding.group].any(member => member.found.doubt is not none)
  }
}
