// Divides the difference between two runs into ranked slowdowns, ranked speedups and a remainder.
import ./comparison { Comparison, Member }
import ./profile { Amount }

// `added` is negative for a speedup.
pub data Finding { group: Size, added: Int }

pub data Account {
  noise: Amount,
  slowdowns: List<Finding>,
  speedups: List<Finding>,

  // These two are the unexplained remainder. Each is measured, and neither is just what's left
  // over.
  within_noise: Int,
  unrecorded: Int,
}

pub fn default_noise(compared: Comparison) -> Amount {
  profile.negligible_time(max(compared.before.profile.total, compared.after.profile.total))
}

pub fn Account.new(compared: Comparison, noise: Amount) -> Account {
  claim result.slowdowns.sum(finding => finding.added)
      + result.speedups.sum(finding => finding.added)
      + result.within_noise
      + result.unrecorded
    == compared.after.profile.total - compared.before.profile.total

  // A group is only blamed for what its own time grew by, so one that only waited isn't blamed.
  claim every finding in result.slowdowns {
    finding.added > noise and finding.added == compared.changes[finding.group].added()
  }

  claim every finding in result.speedups {
    finding.added < -noise and finding.added == compared.changes[finding.group].added()
  }

  // Nothing above the noise can hide in the remainder.
  claim result.within_noise == compared.changes.sum(change => if -noise <= change.added() <= noise {
    change.added()
  } else {
    0
  })

  claim result.unrecorded
    == (compared.after.profile.total - compared.after.profile.recorded)
      - (compared.before.profile.total - compared.before.profile.recorded)
  claim every group, change in compared.changes {
    if change.added() > noise { result.slowdowns.any(finding => finding.group == group) }
  }

  claim every group, change in compared.changes {
    if change.added() < -noise { result.speedups.any(finding => finding.group == group) }
  }

  claim every rank in 1..result.slowdowns.size {
    result.slowdowns[rank - 1].added >= result.slowdowns[rank].added
  }

  claim every rank in 1..result.speedups.size {
    result.speedups[rank - 1].added <= result.speedups[rank].added
  }

  var slowdowns = List<Finding>(), speedups = List<Finding>(), within_noise = 0
  for group, change in compared.changes {
    invariant slowdowns.sum(finding => finding.added)
        + speedups.sum(finding => finding.added)
        + within_noise
      == compared.changes[..group].sum(done => done.after.own)
        - compared.changes[..group].sum(done => done.before.own)

    added = change.added()
    if added > noise {
      slowdowns.push(Finding { group, added })
    } else if added < -noise {
      speedups.push(Finding { group, added })
    } else {
      within_noise += added
    }
  }

  slowdowns.sort_by(finding => -finding.added)
  speedups.sort_by(finding => finding.added)
  before = compared.before.profile
  after = compared.after.profile
  unrecorded = (after.total - after.recorded) - (before.total - before.recorded)
  Account { noise, slowdowns, speedups, within_noise, unrecorded }
}

// A member that the ranks may hide, and the net change of its group.
pub data Unranked { member: Member, net: Int }

// Lists what the groups' net changes may hide, when only the first `top` slowdowns are shown: first
// the members of recursions that slowed, then those that sped up, and then the namesakes whose
// change would be larger if they were paired another way.
pub fn Account.unranked(self, compared: Comparison, top: Int) -> List<Unranked> {
  require top >= 1

  var slowed = List<Unranked>(), sped_up = List<Unranked>(), guessed = List<Unranked>()
  for group, change in compared.changes {
    net = change.added()
    if net.abs() > @noise { continue }
    for member in compared.members[group] {
      if member.change.added() > @noise {
        slowed.push(Unranked { member, net })
      } else if member.change.added() < -@noise {
        sped_up.push(Unranked { member, net })
      } else if member.found.doubt is some(:namesakes | :pooled) and longer_time(member) > @noise {
        guessed.push(Unranked { member, net })
      }
    }
  }

  // A group beyond the noise only hides a member that would have been shown as a slowdown alone.
  shown = @slowdowns.first_items(top)
  to_beat = if shown.size < top { @noise } else { shown[top - 1].added }
  for finding in @slowdowns[shown.size..] + @speedups {
    for member in compared.members[finding.group] {
      if member.change.added() > to_beat { slowed.push(Unranked { member, net: finding.added }) }
    }
  }

  slowed.sort_by(entry => -entry.member.change.added())
  sped_up.sort_by(entry => entry.member.change.added())
  guessed.sort_by(entry => -longer_time(entry.member))
  slowed + sped_up + guessed
}

fn longer_time(member: Member) -> Int { max(member.change.before.own, member.change.after.own) }
