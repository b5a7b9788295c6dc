// Gives the tests the bare names of matched functions.
import ./comparison { Comparison, Member }

pub fn name_of(member: Member, compared: Comparison) -> Text {
  if member.found.after.first() is some(at) {
    return compared.after.profile.functions[at].site.name
  }

  compared.before.profile.functions[member.found.before[0]].site.name
}

pub fn name_of_match(number: Size, compared: Comparison) -> Text {
  name_of(compared.members_by_match()[number], compared)
}
