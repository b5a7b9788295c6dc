// Works out whom each outside function worked for, from the ways that it was reached in each run.
import graph
import ./comparison { Comparison, Run }
import ./pots { Call, Part, Payer, Pot, Way }
import ./profile { Amount, Function }

pub type Role =
  | mine
  // It never leads back to the user's code, and all its calls were timed, so a call's cumulative
  // time can be charged whole. This holds the number of its cycle.
  | sealed(Size)
  // Only its own time can be charged by caller. This payer gets the time of the calls that it
  // makes.
  | open(Payer)

// `pots` are those that the run has to share, with no time in them yet. They're in the order of
// their stages, and a pot's ways are only paid by earlier pots.
pub data Routes { roles: List<Role>, stage_of_match: List<u32>, pots: List<Pot> = [] }

// Returns the earlier run's routes and the later one's.
pub fn of_both(compared: Comparison, my_files: Set<Text>) -> (Routes, Routes) {
  callers = graph.Graph.from_edges(
    compared.members.sum(members => members.size),
    outside_calls(compared.before, my_files) + outside_calls(compared.after, my_files),
  ) else panic("every match is a member")
  stages = callers.strongly_connected_components().labels
  (Routes(compared.before, my_files, stages), Routes(compared.after, my_files, stages))
}

// For each call that outside code made, the numbers of its callee's match and its caller's.
fn outside_calls(run: Run, my_files: Set<Text>) -> List<(Int, Int)> {
  is_mine = run.profile.functions.map(function => my_files.has(function.site.file))
  var calls = List<(Int, Int)>()
  for position, function in run.profile.functions {
    for caller in function.callers {
      if is_mine[caller.position] { continue }
      calls.push((run.match_of[position], run.match_of[caller.position]))
    }
  }

  calls
}

fn Routes.new(run: Run, my_files: Set<Text>, stage_of_match: [u32]) -> Routes {
  functions = run.profile.functions
  is_mine = functions.map(function => my_files.has(function.site.file))
  outside_callers = graph.Graph.of(functions, (edges, function) => {
    for caller in function.callers {
      if not is_mine[caller.position] { edges.add(caller.position) }
    }
  })

  is_open = outside_callers.descendants(
    List.filled_by(functions.size, at => is_mine[at] or not functions[at].has_timed_callers())
  )
  cycles = outside_callers.strongly_connected_components()
  var routes = Routes {
    roles: List.filled_by(functions.size, at => {
      if is_mine[at] { Role.mine } else { :sealed(cycles.labels[at]) }
    }),
    stage_of_match,
  }

  // A cycle comes after all those that call it, so their roles are known by then.
  stages: List<(Size, Size)> = List.filled_by(cycles.count, cycle => {
    (stage_of_match[run.match_of[cycles.members(cycle)[0]]], cycle)
  })

  for (stage, cycle) in stages.sorted() {
    members = cycles.members(cycle)
    if is_mine[members[0]] or not is_open[members[0]] { continue }

    // The cycle's own members are all still sealed, so calls within it are left out.
    ways = members.flat_map(member => {
      ways_into(run, member, caller => routes.payer_of_call(run, caller, member))
    })

    payer = routes.payer_through(Pot { stage, ways })
    for member in members { routes.roles[member] = :open(payer) }
  }

  routes
}

// Returns none if the caller is sealed, since its calls are charged along with it.
pub fn Routes.payer_of_call(self, run: Run, caller: Size, callee: Size) -> Payer? {
  match @roles[caller] {
    :mine => :part(Part { owner: run.match_of[caller], callee: run.match_of[callee] })
    :sealed(_) => none
    :open(payer) => payer
  }
}

// Lists the calls to a function from outside the profile, and from each caller that has a payer.
pub fn ways_into(run: Run, position: Size, payer_of: fn(Size) -> Payer?) -> List<Way> {
  function = run.profile.functions[position]
  callee = run.match_of[position]
  is_timed = function.has_timed_callers()
  var found = List<Way>(), apart = 0, longest = 0
  for caller in function.callers {
    payer = payer_of(caller.position) else continue
    var waited = function.times.cumulative
    if is_timed and caller.times is some(times) {
      waited = max(times.cumulative - times.own, 0)
      longest = max(longest, times.cumulative)
      if run.group_of[caller.position] != run.group_of[position] { apart += times.cumulative }
    }

    call = Call { caller: run.match_of[caller.position], callee }
    found.push(Way { call, payer, calls: caller.calls, waited, is_timed })
  }

  calls = function.top_level_calls()
  if calls > 0 {
    // Callers that recurse with it can wait at the same time, so their times aren't added up.
    waited = max(function.times.cumulative - top_level_own(function) - max(apart, longest), 0)
    call = Call { caller: none, callee }
    found.push(Way { call, payer: :nobody, calls, waited, is_timed })
  }

  found
}

// Starts a pot, unless all the ways have one payer.
fn Routes.payer_through(edit self, take pot: Pot) -> Payer {
  first = pot.ways.first() else return :nobody
  if pot.ways.all(way => way.payer == first.payer) { return first.payer }
  @pots.push(pot)
  :pot(@pots.size - 1)
}

// The own time of the calls from outside the profile, if the other callers' records settle it.
pub fn top_level_own(function: Function) -> Amount {
  if function.top_level_calls() <= 0 or not function.has_timed_callers() { return 0 }

  // A damaged profile's callers may have more than all of it.
  max(function.times.own - function.callers.sum(caller => caller.times?.own else 0), 0)
}
