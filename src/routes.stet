// Works out whom each outside function worked for, from the ways that it was reached in one run.
import graph
import ./comparison { Run }
import ./profile { Amount, Function }

// The calls that one of the user's functions made to an outside one. Both are numbers of matches,
// so a part is the same in both runs, and namesakes that are compared as one share theirs.
pub data Part { owner: Size, callee: Size }

// `nobody` pays while none of the user's functions is running. A pool holds the time of code that
// was reached in several ways, until it's shared out.
pub type Payer = part(Part) | nobody | pool(Size)

pub type Role =
  | mine
  // It never leads back to the user's code, and all its calls were timed, so a call's cumulative
  // time can be charged whole. This holds the number of its cycle.
  | sealed(Size)
  // Only its own time can be charged by caller. This payer gets the time of the calls that it
  // makes.
  | open(Payer)

// Calls that lead into a pool's code, and how long they waited for further calls. If they weren't
// timed, that's the most that they could have taken.
pub data Entrance { payer: Payer, calls: Amount, waited: Amount }

// A pool's entrances only come from earlier pools.
pub data Routes { roles: List<Role>, pools: List<List<Entrance>> = [] }

pub fn Routes.new(run: Run, my_files: Set<Text>) -> Routes {
  functions = run.profile.functions
  is_mine = functions.map(function => my_files.has(function.site.file))
  outside_callers = graph.Graph.of(functions, (edges, function) => {
    for caller in function.callers {
      if not is_mine[caller.position] { edges.add(caller.position) }
    }
  })

  is_open = outside_callers.descendants(
    List.filled_by(functions.size, at => is_mine[at] or not functions[at].has_timed_callers())
  )
  cycles = outside_callers.strongly_connected_components()
  var routes = Routes {
    roles: List.filled_by(functions.size, at => {
      if is_mine[at] { Role.mine } else { :sealed(cycles.labels[at]) }
    }),
  }

  // A cycle comes after all those that call it, so their roles are settled by then.
  for cycle in 0..cycles.count {
    members = cycles.members(cycle)
    if is_mine[members[0]] or not is_open[members[0]] { continue }
    payer = routes.payer_through(members.flat_map(member => routes.entrances(run, member)))
    for member in members { routes.roles[member] = :open(payer) }
  }

  routes
}

// Returns none if the caller is sealed, since its calls are charged along with it.
pub fn Routes.payer_of_call(self, run: Run, caller: Size, callee: Size) -> Payer? {
  match @roles[caller] {
    :mine => :part(Part { owner: run.match_of[caller], callee: run.match_of[callee] })
    :sealed(_) => none
    :open(payer) => payer
  }
}

// Lists the calls to a function from outside its cycle, whose members are all still sealed.
fn Routes.entrances(self, run: Run, position: Size) -> List<Entrance> {
  function = run.profile.functions[position]
  var found = List<Entrance>(), left = function.times.cumulative - top_level_own(function)
  is_timed = function.has_timed_callers()
  for caller in function.callers {
    payer = @payer_of_call(run, caller.position, position) else continue
    if is_timed and caller.times is some(times) {
      found.push(Entrance {
        payer,
        calls: caller.calls,
        waited: max(times.cumulative - times.own, 0),
      })

      left -= times.cumulative
    } else {
      found.push(Entrance { payer, calls: caller.calls, waited: function.times.cumulative })
    }
  }

  calls = function.top_level_calls()
  if calls > 0 {
    found.push(Entrance { payer: :nobody, calls, waited: max(left, 0) })
  }

  found
}

// Starts a pool, unless all the entrances have one payer.
fn Routes.payer_through(edit self, take entrances: List<Entrance>) -> Payer {
  first = entrances.first() else return :nobody
  if entrances.all(entrance => entrance.payer == first.payer) { return first.payer }
  @pools.push(entrances)
  :pool(@pools.size - 1)
}

// The own time of the calls from outside the profile, if the other callers' records settle it.
pub fn top_level_own(function: Function) -> Amount {
  if function.top_level_calls() <= 0 or not function.has_timed_callers() { return 0 }

  // A damaged profile's callers may have more than all of it.
  max(function.times.own - function.callers.sum(caller => caller.times?.own else 0), 0)
}
