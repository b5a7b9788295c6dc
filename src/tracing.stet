// Follows a slowdown up through its callers. A profile has the time of each caller's direct calls,
// but no stacks. So a share is measured for the direct callers, and above them as long as there's
// only one way up. Any other share is an estimate.
import ./comparison { Comparison, Member, Run }
import ./profile { Amount, Caller, Function, Times }
import ./portions

// `index` is a position among the group's members.
pub data MemberId { group: Size, index: Size }

// `top_level` stands for calls from outside the profile.
pub type Source = member(MemberId) | top_level

data Flow { calls: Int = 0, own: Int = 0, cumulative: Int = 0 }

// All the calls into a group from one source outside it.
data Link { source: Source, before: Flow = Flow {}, after: Flow = Flow {}, is_timed: Bool = true }

pub data Share { source: Source, added: Int, is_estimated: Bool }

pub type CallGraph { links_into: List<List<Link>> }

pub fn CallGraph.new(compared: Comparison) -> CallGraph {
  var links = List.filled(compared.changes.size, Map<Source, Link>())
  add_links(edit links, compared.members, compared.before, false)
  add_links(edit links, compared.members, compared.after, true)
  CallGraph { links_into: links.map(by_source => by_source.values()) }
}

fn add_links(edit links: [Map<Source, Link>], members: [List<Member>], run: Run, is_after: Bool) {
  var index_of = List.filled(run.group_of.size, Size(0))
  for group in members {
    for index, member in group {
      for position in (if is_after { member.found.after } else { member.found.before }) {
        index_of[position] = index
      }
    }
  }

  for position, function in run.profile.functions {
    group = run.group_of[position]
    is_timed = function.has_timed_callers()
    for (source, flow) in flows_into(function, group, run.group_of, index_of) {
      edit link = links[group].get_or_insert(source, Link { source })
      link.is_timed = link.is_timed and is_timed
      edit side = if is_after { link.after } else { link.before }
      side.calls += flow.calls
      side.own += flow.own
      side.cumulative += flow.cumulative
    }
  }
}

// Lists the calls to a function from outside its group.
fn flows_into(
  function: Function,
  group: Size,
  group_of: [Size],
  index_of: [Size],
) -> List<(Source, Flow)> {
  var flows = List<(Source, Flow)>()
  top_level_calls = function.top_level_calls()
  all_calls = function.calls - min(top_level_calls, 0)
  var own_left: Int = function.times.own, cumulative_left: Int = function.times.cumulative
  for caller in function.callers {
    times = caller.times else Times {
      own: part_of(function.times.own, caller.calls, all_calls),
      cumulative: part_of(function.times.cumulative, caller.calls, all_calls),
    }

    own_left -= times.own
    if group_of[caller.position] == group { continue }
    cumulative_left -= times.cumulative
    id = MemberId { group: group_of[caller.position], index: index_of[caller.position] }
    flows.push(
      (:member(id), Flow { calls: caller.calls, own: times.own, cumulative: times.cumulative })
    )
  }

  if top_level_calls > 0 {
    flows.push(
      (:top_level, Flow { calls: top_level_calls, own: own_left, cumulative: cumulative_left })
    )
  }

  flows
}

fn part_of(time: Amount, calls: Amount, all_calls: Int) -> Amount {
  if calls == 0 { return 0 }
  time.mul_div(calls, all_calls, :floor) else panic("a caller's calls are among all of them")
}

// Divides the time that a group added among its direct callers.
pub fn CallGraph.direct_shares(self, compared: Comparison, group: Size) -> List<Share> {
  links = @links_into[group]
  change = compared.changes[group]

  // A recursion's own time isn't recorded by outside caller. But if it calls nothing else, that's
  // the same as the cumulative time, which is.
  if links.all(link => link.is_timed) {
    if links.sum(link => link.before.own) == change.before.time
        and links.sum(link => link.after.own) == change.after.time {
      return measured(links, flow => flow.own)
    }

    if links.sum(link => link.before.cumulative) == change.before.time
        and links.sum(link => link.after.cumulative) == change.after.time {
      return measured(links, flow => flow.cumulative)
    }
  }

  divide(change.added(), links, links.size > 1, flow => flow.cumulative)
}

// Divides time that was added below a group among that group's callers. Groups on the `path` are
// left out: a call that changed direction between the runs would lead round in a circle.
pub fn CallGraph.shares_above(self, group: Size, below: Share, path: Set<Size>) -> List<Share> {
  all = @links_into[group]
  links = all.filter(link => not (link.source is :member(id) and path.has(id.group)))
  divide(below.added, links, below.is_estimated or all.size > 1, flow => flow.cumulative - flow.own)
}

fn measured(links: [Link], time: fn(Flow) -> Int) -> List<Share> {
  links.map(link => Share {
    source: link.source,
    added: time(link.after) - time(link.before),
    is_estimated: false,
  })
}

// Goes by how much longer each caller waited. If none did, something else that they waited for got
// faster, and it goes by how long they waited, or failing that, equally.
fn divide(
  added: Amount,
  links: [Link],
  is_estimated: Bool,
  waited: fn(Flow) -> Int,
) -> List<Share> {
  if links.is_empty() { return [] }

  var weights: List<Amount> =
    links.map(link => max(max(waited(link.after), 0) - max(waited(link.before), 0), 0))
  if weights.sum() == 0 { weights = links.map(link => max(waited(link.after), 0)) }
  if weights.sum() == 0 { weights = links.map(_ => 1) }
  parts = portions.apportion(added, weights)
  List.filled_by(links.size, at => Share {
    source: links[at].source,
    added: parts[at],
    is_estimated,
  })
}
