// Works out whom each outside function worked for, from the ways that it was reached in each run.
import graph
import ./comparison { Comparison, Run }
import ./profile { Amount, Function }

// The calls that one of the user's functions made to an outside one. Both are numbers of matches,
// so a part is the same in both runs, and namesakes that are compared as one share theirs.
pub data Part { owner: Size, callee: Size }

// `nobody` pays while none of the user's functions is running. A pool holds the time of code that
// was reached in several ways, until it's shared out.
pub type Payer = part(Part) | nobody | pool(Size)

pub type Role =
  | mine
  // It never leads back to the user's code, and all its calls were timed, so a call's cumulative
  // time can be charged whole. This holds the number of its cycle.
  | sealed(Size)
  // Only its own time can be charged by caller. This payer gets the time of the calls that it
  // makes.
  | open(Payer)

// Both are numbers of matches. There's no caller for the calls from outside the profile.
pub data Call { caller: Size?, callee: Size }

// Calls that lead into a pool's code, and how long they waited for further calls. If they weren't
// timed, that's the most that they could have taken.
pub data Entrance { call: Call, payer: Payer, calls: Amount, waited: Amount, is_timed: Bool }

// A stage is an outside function, or several that recurse when both runs' calls are put together.
// It has the same number in both runs, and its callers have lower ones.
pub data Pool { stage: Size, entrances: List<Entrance> }

// Pools are in the order of their stages, and a pool's entrances only come from earlier pools.
pub data Routes { roles: List<Role>, stage_of_match: List<u32>, pools: List<Pool> = [] }

// Returns the earlier run's routes and the later one's.
pub fn of_both(compared: Comparison, my_files: Set<Text>) -> (Routes, Routes) {
  callers = graph.Graph.from_edges(
    compared.members.sum(members => members.size),
    outside_calls(compared.before, my_files) + outside_calls(compared.after, my_files),
  ) else panic("every match is a member")
  stages = callers.strongly_connected_components().labels
  (Routes(compared.before, my_files, stages), Routes(compared.after, my_files, stages))
}

// For each call that outside code made, the numbers of its callee's match and its caller's.
fn outside_calls(run: Run, my_files: Set<Text>) -> List<(Int, Int)> {
  is_mine = run.profile.functions.map(function => my_files.has(function.site.file))
  var calls = List<(Int, Int)>()
  for position, function in run.profile.functions {
    for caller in function.callers {
      if is_mine[caller.position] { continue }
      calls.push((run.match_of[position], run.match_of[caller.position]))
    }
  }

  calls
}

fn Routes.new(run: Run, my_files: Set<Text>, stage_of_match: [u32]) -> Routes {
  functions = run.profile.functions
  is_mine = functions.map(function => my_files.has(function.site.file))
  outside_callers = graph.Graph.of(functions, (edges, function) => {
    for caller in function.callers {
      if not is_mine[caller.position] { edges.add(caller.position) }
    }
  })

  is_open = outside_callers.descendants(
    List.filled_by(functions.size, at => is_mine[at] or not functions[at].has_timed_callers())
  )
  cycles = outside_callers.strongly_connected_components()
  var routes = Routes {
    roles: List.filled_by(functions.size, at => {
      if is_mine[at] { Role.mine } else { :sealed(cycles.labels[at]) }
    }),
    stage_of_match,
  }

  // A cycle comes after all those that call it, so their roles are settled by then.
  stages: List<(Size, Size)> = List.filled_by(cycles.count, cycle => {
    (stage_of_match[run.match_of[cycles.members(cycle)[0]]], cycle)
  })

  for (stage, cycle) in stages.sorted() {
    members = cycles.members(cycle)
    if is_mine[members[0]] or not is_open[members[0]] { continue }

    // The cycle's own members are all still sealed, so calls within it are left out.
    found = members.flat_map(member => {
      entrances(run, member, caller => routes.payer_of_call(run, caller, member))
    })

    payer = routes.payer_through(Pool { stage, entrances: found })
    for member in members { routes.roles[member] = :open(payer) }
  }

  routes
}

// Returns none if the caller is sealed, since its calls are charged along with it.
pub fn Routes.payer_of_call(self, run: Run, caller: Size, callee: Size) -> Payer? {
  match @roles[caller] {
    :mine => :part(Part { owner: run.match_of[caller], callee: run.match_of[callee] })
    :sealed(_) => none
    :open(payer) => payer
  }
}

// Lists the calls to a function from outside the profile, and from each caller that has a payer.
pub fn entrances(run: Run, position: Size, payer_of: fn(Size) -> Payer?) -> List<Entrance> {
  function = run.profile.functions[position]
  callee = run.match_of[position]
  is_timed = function.has_timed_callers()
  var found = List<Entrance>(), apart = 0, longest = 0
  for caller in function.callers {
    payer = payer_of(caller.position) else continue
    var waited = function.times.cumulative
    if is_timed and caller.times is some(times) {
      waited = max(times.cumulative - times.own, 0)
      longest = max(longest, times.cumulative)
      if run.group_of[caller.position] != run.group_of[position] { apart += times.cumulative }
    }

    call = Call { caller: run.match_of[caller.position], callee }
    found.push(Entrance { call, payer, calls: caller.calls, waited, is_timed })
  }

  calls = function.top_level_calls()
  if calls > 0 {
    // Callers that recurse with it can wait at the same time, so their times aren't added up.
    waited = max(function.times.cumulative - top_level_own(function) - max(apart, longest), 0)
    call = Call { caller: none, callee }
    found.push(Entrance { call, payer: :nobody, calls, waited, is_timed })
  }

  found
}

// Starts a pool, unless all the entrances have one payer.
fn Routes.payer_through(edit self, take pool: Pool) -> Payer {
  first = pool.entrances.first() else return :nobody
  if pool.entrances.all(entrance => entrance.payer == first.payer) { return first.payer }
  @pools.push(pool)
  :pool(@pools.size - 1)
}

// The own time of the calls from outside the profile, if the other callers' records settle it.
pub fn top_level_own(function: Function) -> Amount {
  if function.top_level_calls() <= 0 or not function.has_timed_callers() { return 0 }

  // A damaged profile's callers may have more than all of it.
  max(function.times.own - function.callers.sum(caller => caller.times?.own else 0), 0)
}
