// Divides the difference between two runs into ranked slowdowns, ranked speedups and a remainder.
part proofs/account

import ./comparison { Comparison, Member }
import ./profile { Amount }

// `added` is negative for a speedup.
pub data Finding { group: Size, added: Int }

pub data Account {
  noise: Amount,
  slowdowns: List<Finding>,
  speedups: List<Finding>,

  // These two are the unexplained remainder. Each is measured, and neither is just what's left
  // over.
  within_noise: Int,
  unrecorded: Int,
}

pub fn default_noise(compared: Comparison) -> Amount {
  profile.negligible_time(max(compared.before.profile.total, compared.after.profile.total))
}

pub fn Account.new(compared: Comparison, noise: Amount) -> Account {
  claim result.noise == noise
  claim result.slowdowns.sum(finding => finding.added)
      + result.speedups.sum(finding => finding.added)
      + result.within_noise
      + result.unrecorded
    == compared.after.profile.total - compared.before.profile.total

  // A group is only blamed for what its own time grew by, so one that only waited isn't blamed.
  claim every finding in result.slowdowns {
    finding.added > noise and finding.added == compared.changes[finding.group].added()
  }

  claim every finding in result.speedups {
    finding.added < -noise and finding.added == compared.changes[finding.group].added()
  }

  // Nothing above the noise can hide in the remainder.
  claim result.within_noise == compared.changes.sum(change => if -noise <= change.added() <= noise {
    change.added()
  } else {
    0
  })

  claim result.unrecorded
    == (compared.after.profile.total - compared.after.profile.recorded)
      - (compared.before.profile.total - compared.before.profile.recorded)
  claim every group, change in compared.changes {
    if change.added() > noise { result.slowdowns.any(finding => finding.group == group) }
  }

  claim every group, change in compared.changes {
    if change.added() < -noise { result.speedups.any(finding => finding.group == group) }
  }

  claim every rank in 1..result.slowdowns.size {
    result.slowdowns[rank - 1].added >= result.slowdowns[rank].added
  }

  claim every rank in 1..result.speedups.size {
    result.speedups[rank - 1].added <= result.speedups[rank].added
  }

  var slowdowns = List<Finding>(), speedups = List<Finding>(), within_noise = 0
  for group, change in compared.changes {
    invariant slowdowns.sum(finding => finding.added)
        + speedups.sum(finding => finding.added)
        + within_noise
      == compared.changes[..group].sum(done => done.after.time)
        - compared.changes[..group].sum(done => done.before.time)

    added = change.added()
    if added > noise {
      slowdowns.push(Finding { group, added })
    } else if added < -noise {
      speedups.push(Finding { group, added })
    } else {
      within_noise += added
    }
  }

  slowdowns.sort_by(finding => -finding.added)
  speedups.sort_by(finding => finding.added)
  before = compared.before.profile
  after = compared.after.profile
  unrecorded = (after.total - after.recorded) - (before.total - before.recorded)
  Account { noise, slowdowns, speedups, within_noise, unrecorded }
}

// A member that the ranks may hide, and the net change of its group.
pub data Unranked { member: Member, net: Int }

// Lists what the groups' net changes may hide, when only the first `top` slowdowns are shown: first
// the members of recursions that slowed, then those that sped up, and then the namesakes whose
// change would be larger if they were paired another way.
pub fn Account.unranked(self, compared: Comparison, top: Int) -> List<Unranked> {
  require top >= 1
  claim @lists_hidden(result, compared, top)

  // Nothing can push the one that slowed most off the page.
  claim every entry in result {
    if entry.member.change.added() > @noise {
      result[0].member.change.added() >= entry.member.change.added()
    }
  }

  var sped_up = List<Unranked>(), guessed = List<Unranked>()
  for group, change in compared.changes {
    net = change.added()
    if net.abs() > @noise { continue }
    for member in compared.members[group] {
      if member.change.added().abs() > @noise {
        if member.change.added() < 0 { sped_up.push(Unranked { member, net }) }
      } else if member.found.doubt is some(:namesakes | :pooled) and longer_time(member) > @noise {
        guessed.push(Unranked { member, net })
      }
    }
  }

  sped_up.sort_by(entry => entry.member.change.added())
  guessed.sort_by(entry => -longer_time(entry.member))
  @hidden_slowdowns(compared, top) + sped_up + guessed
}

// Finds the member that slowed most, if a report of just the first `top` slowdowns would hide it.
pub fn Account.hidden_culprit(self, compared: Comparison, top: Int) -> Unranked? {
  require top >= 1

  hidden = @hidden_slowdowns(compared, top)
  worst = try hidden.first()
  added = worst.member.change.added()
  shown = @slowdowns.first_items(top)
  is_outranked = not shown.is_empty() and shown.all(finding => finding.added >= added)
  is_equaled = shown.any(finding => {
    compared.members[finding.group].any(member => member.change.added() >= added)
  })

  if is_outranked or is_equaled { none } else { worst }
}

// Lists the members that slowed in groups that aren't shown as slowdowns, with the largest first.
// In a group that's beyond the noise, a member only counts if it would have been shown alone.
fn Account.hidden_slowdowns(self, compared: Comparison, top: Int) -> List<Unranked> {
  require top >= 1

  claim @lists_hidden(result, compared, top)
  claim every entry in result {
    result[0].member.change.added() >= entry.member.change.added()
  }

  var slowed = List<Unranked>()
  for group, change in compared.changes {
    invariant every done in 0..group {
      if compared.changes[done].added().abs() <= @noise {
        lists_over(slowed, compared.members[done], @noise)
      }
    }

    net = change.added()
    if net.abs() <= @noise {
      slowed.append(slowed_over(compared.members[group], net, @noise))
    }
  }

  shown = @slowdowns.first_items(top)
  to_beat = if shown.size < top { @noise } else { shown[top - 1].added }
  passed_over = @slowdowns[shown.size..] + @speedups
  spec canceled = slowed
  for at, finding in passed_over {
    invariant every entry in canceled { slowed.has(entry) }
    invariant every done in passed_over[..at] {
      lists_over(slowed, compared.members[done.group], to_beat)
    }

    slowed.append(slowed_over(compared.members[finding.group], finding.added, to_beat))
  }

  slowed.sort_by(entry => -entry.member.change.added())
  slowed
}

fn slowed_over(members: [Member], net: Int, time: Int) -> List<Unranked> {
  claim lists_over(result, members, time)

  members.filter(member => member.change.added() > time).map(member => Unranked { member, net })
}

fn longer_time(member: Member) -> Int { max(member.change.before.time, member.change.after.time) }
