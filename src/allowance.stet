// Decides how much shared time can go to nobody, which is the charge to none of the user's
// functions. A wait includes the user's functions, so the calls that started their script seem to
// have waited for the whole run. Unless they're held back, they'd get a share of everything.
import ./pots { Pot, Way }
import ./profile { Amount, Profile }
import ./routes { Routes }

// Each amount is what's left of the run after the user's longest function and nobody's exact time.
pub type Allowance =
  // One of the user's functions spans the run.
  | nothing
  // One nearly does, as with the profiler's own work around it. Nobody only gets a share where the
  // other run is settled. That run's charges are fixed, so only this one can keep the two alike.
  | as_in_other_run(Amount)
  | up_to(Amount)

// `charged` is what the profile settles of nobody's time.
pub fn Allowance.new(run: Profile, found: Routes, charged: Amount) -> Allowance {
  claim every position, function in run.functions {
    if found.roles.get(position) == :mine and function.times.cumulative == run.total {
      result == :nothing
    }
  }

  var longest: Amount = 0
  for position, function in run.functions {
    if found.roles[position] is :mine { longest = max(longest, function.times.cumulative) }
  }

  left = run.total - longest - charged
  if left <= 0 { return :nothing }
  if left <= profile.negligible_time(run.total) { :as_in_other_run(left) } else { :up_to(left) }
}

// Nobody can't have waited for longer than is left of the run.
pub fn Allowance.capped(self, way: Way) -> Way {
  match self {
    :nothing => cap_if_nobody(way, 0)
    :as_in_other_run(left) | :up_to(left) => cap_if_nobody(way, left)
  }
}

// Decides whether a pot spares nobody, given the other run's pot for the same stage.
pub fn Allowance.apply(self, edit pot: Pot, other: Pot) {
  claim pot.time == old pot.time and pot.is_settled == old pot.is_settled
  claim if self == :nothing and not pot.is_settled { pot.spares_nobody }

  if pot.is_settled { return }

  match self {
    :nothing => pot.spares_nobody = true
    :as_in_other_run(_) => if ways_kept_alike(pot, other) is some(ways) {
      pot.ways = ways
    } else {
      pot.spares_nobody = true
    }
    :up_to(_) => {}
  }
}

// Cuts nobody's waits down to what it had in the other run. Returns none if that run isn't settled,
// or if it leaves nobody no wait at all.
fn ways_kept_alike(pot: Pot, other: Pot) -> List<Way>? {
  if not other.is_settled { return none }

  waits = Map.of(other.ways, way => (way.call, min(way.waited, other.time)))
  ways = pot.ways.map(way => cap_if_nobody(way, waits.get(way.call) else 0))
  if ways.any(way => way.payer is :nobody and way.waited > 0) { ways } else { none }
}

fn cap_if_nobody(way: Way, at_most: Amount) -> Way {
  if way.payer is :nobody { Way { ..way, waited: min(way.waited, at_most) } } else { way }
}
