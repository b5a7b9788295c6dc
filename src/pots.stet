// The terms for sharing outside time, and the types behind them.
//
// A profile has each function's time by direct caller, but no stacks. So if outside code leads back
// to the user's and was reached from several places, nothing says whom its further calls were for.
//
// - A *stage* is an outside function, or several that recurse when both runs' calls are put
//   together. It has the same number in both runs, and its callers have lower ones.
// - A *way* is one caller's calls into a stage, in one run. Its *payer* gets that way's share.
// - A *pot* is time that one run spent under a stage, with the ways that led to it. A run only has
//   a pot to share where the ways have different payers. It can have several at one stage, if the
//   stage's functions only recurse in the other run, and they're poured into one to be shared.
// - A stage is *settled* in a run that has nothing to share there. That run's time is charged
//   already, but it's still measured as a pot, so that the other run's can be divided alike.
//
// routes.stet finds the stages and ways, ledger.stet fills the pots, and settled.stet measures the
// settled stages. Then sharing.stet takes each stage's two pots, one from each run, and has
// allowance.stet limit what goes to nobody and shares.stet divide them. A way from outside code can
// be paid by an earlier stage's pot, so that goes from the last stage to the first.
part shares

import ./portions
import ./profile { Amount, max_amount }

// The calls that one of the user's functions made to an outside one. Both are numbers of matches,
// so a part is the same in both runs, and namesakes that are compared as one share theirs.
pub data Part { owner: Size, callee: Size }

pub type Payer =
  | part(Part)
  // None of the user's functions was running.
  | nobody
  // The caller's time is shared too. This is a position among the pots that its run has to share.
  | pot(Size)
  // The way leads into a settled stage, so nothing is due.
  | prepaid

// Both are numbers of matches. There's no caller for the calls from outside the profile.
pub data Call { caller: Size?, callee: Size }

// `waited` is how long these calls waited for further ones. If they weren't timed, it's the most
// that they could have taken.
pub data Way { call: Call, payer: Payer, calls: Amount, waited: Amount, is_timed: Bool }

pub data Pot {
  stage: Size,
  ways: List<Way> = [],

  // Some of `time` may be a share of a later pot, and `certain` is how much of it must really have
  // been spent under these ways.
  time: Amount = 0,
  certain: Amount = 0,

  has_share: Bool = false,      // It got a share of another pot, even if that came to nothing.
  is_settled: Bool = false,     // Its time is charged already.
  spares_nobody: Bool = false,  // No share goes to nobody. allowance.stet decides this.
}

pub fn Pot.is_empty(self) -> Bool { @time == 0 and @ways.is_empty() }

// Sorts the ways by where their shares go next, and gives each such place the certain time that the
// other ways have no room for.
pub fn Pot.certain_shares(self, place_of: fn(Way) -> Size?) -> List<(Size, Amount)> {
  var waits = Map<Size, i128>()
  for way in @ways {
    if place_of(way) is some(place) { waits.get_or_insert(place, 0) += way.waited }
  }

  spare = max(@ways.sum(way => i128(way.waited)) - @certain, 0)
  waits.map((place, waited) => (place, Amount(max(waited - spare, 0))))
}

// Untimed ways each have their callee's whole time, so together they can exceed any run's.
pub fn all_waits(ways: [Way]) -> Amount {
  Amount(min(ways.sum(way => i128(way.waited)), max_amount))
}

// Namesakes that are compared as one can have several ways for one call.
pub fn merged(ways: [Way]) -> List<Way> {
  ways
    .group_by(way => (way.call, way.payer))
    .map((_, same) => Way { ..same[0], calls: same.sum(way => way.calls), waited: all_waits(same) })
}
