import ./naming { name_of }
import ./recording { Sample, ms, run_of, sampled }

fn Comparison.names(self, group: Size) -> List<Text> {
  @members[group].map(member => name_of(member, self)).sorted()
}

// Describes each group by its members and the milliseconds that it added.
fn groups(before: [Text], after: [Text]) -> List<Text> {
  compared = Comparison(run_of(before), run_of(after))
  List
    .filled_by(compared.changes.size, group => {
      "{compared.names(group).join("+")} {compared.changes[group].added() / ms}"
    })
    .sorted()
}

test "mutually recursive functions are one group, without what they call" {
  expect groups(
    ["main even odd even 5 10", "main even odd 5 10", "main even odd log 1 3"],
    ["main even odd even 5 30", "main even odd 5 15", "main even odd log 1 4"],
  ) == ["even+odd 25", "log 1", "main 0"]
}

test "a recursion in just one run groups its functions in both" {
  expect groups(["main a b 1 10"], ["main a b a 1 10"]) == ["a+b 0", "main 0"]
  expect groups(["main a b a 1 10"], ["main a b c b 1 10"]) == ["a+b+c 0", "main 0"]
}

test "a call that changed direction isn't a recursion" {
  expect groups(["main a b 1 10"], ["main b a 1 10"]) == ["a 10", "b -10", "main 0"]
}

test "pooling namesakes doesn't make a recursion of what's between them" {
  expect groups(["main f:10 1 0"], ["main f:20 emit f:10 1 5"]) == ["emit 0", "f 5", "main 0"]
}

test "a function is in the group of every other that's on a stack between two of its calls" (
  earlier: List<Sample>,
  later: List<Sample>,
) {
  compared = Comparison(sampled(earlier), sampled(later))
  run = compared.after
  for sample in later {
    sites = recording.stack_of(sample).sites
    groups_on_stack = sites.map(site => {
      position = run.profile.functions.find_where(function => function.site == site)
      run.group_of[position else panic("it was recorded")]
    })

    for depth, site in sites {
      outermost = sites.find(site) else panic("it's on the stack")
      expect groups_on_stack[outermost..depth].all(group => group == groups_on_stack[depth])
    }
  }

  for group, change in compared.changes {
    expect compared.members[group].sum(member => member.change.added()) == change.added()
  }
}

test "two recursions are one group only if they share a function" {
  expect groups(["main a b a 1 10", "main c 1 0"], ["main a 1 10", "main b c b 1 0"])
    == ["a+b+c 0", "main 0"]
  expect groups(["main a b a 1 10"], ["main a b a c d c 1 10"]) == ["a+b -10", "c+d 10", "main 0"]
}
