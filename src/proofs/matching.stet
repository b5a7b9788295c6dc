// Carries what's known of one family's matches over to the two profiles.
part of matching

spec fn stand_for(
  members: [Candidate],
  functions: [Function],
  earlier_paths: Map<Text, Text>,
) -> Bool {
  members.size == functions.size and every at, member in members {
    site = functions[at].site
    member.position == at
      and member.line == site.line
      and member.identity.name.bytes == without_address(site.name)
      and member.identity.file == (earlier_paths.get(site.file) else site.file)
  }
}

proof fn placed_from_family(matches: [Match], family: Family) {
  require places_all(matches, family)
  claim every found in matches { is_from(found, family) }
}

proof fn same_count(members: [Candidate], functions: [Function], identity: Identity, site: Site) {
  require members.size == functions.size
  require every at, member in members {
    (member.identity == identity) == are_namesakes(functions[at].site, site)
  }

  claim members.filter(member => member.identity == identity).size
    == functions.count(function => are_namesakes(function.site, site))
  decreases members.size

  if members.size > 0 {
    same_count(members[..members.size - 1], functions[..members.size - 1], identity, site)
  }
}

// The family has this identity, and its functions are those of the two runs.
spec fn is_family(
  identity: Identity,
  family: Family,
  everyone: Family,
  before: Profile,
  after: Profile,
  earlier_paths: Map<Text, Text>,
) -> Bool {
  stand_for(everyone.before, before.functions, Map())
    and stand_for(everyone.after, after.functions, earlier_paths)
    and family.before == everyone.before.filter(member => member.identity == identity)
    and family.after == everyone.after.filter(member => member.identity == identity)
    and (every function in before.functions { not earlier_paths.has(function.site.file) })
    and every function in after.functions {
      every _, path in earlier_paths { path != function.site.file }
    }
}

proof fn family_is_namesakes(
  position: Size,
  identity: Identity,
  family: Family,
  everyone: Family,
  before: Profile,
  after: Profile,
  earlier_paths: Map<Text, Text>,
) {
  require is_family(identity, family, everyone, before, after, earlier_paths)
  require position < after.functions.size and everyone.after[position].identity == identity
  require not earlier_paths.has(after.functions[position].site.file)
  claim family.before.size == namesakes_in(before, after.functions[position].site)
  claim family.after.size == namesakes_in(after, after.functions[position].site)
  claim every member in family.before {
    member.position < before.functions.size
      and member.line == before.functions[member.position].site.line
      and are_namesakes(before.functions[member.position].site, after.functions[position].site)
  }

  same_count(everyone.before, before.functions, identity, after.functions[position].site)
  same_count(everyone.after, after.functions, identity, after.functions[position].site)
}

proof fn fit_follows_moves(
  found: Match,
  identity: Identity,
  family: Family,
  everyone: Family,
  before: Profile,
  after: Profile,
  earlier_paths: Map<Text, Text>,
) {
  require is_family(identity, family, everyone, before, after, earlier_paths)
    and fits(found, family)
  claim follows_moves(found, before, after)

  prove every position in found.after {
    position < after.functions.size and everyone.after[position].identity == identity
  }

  prove every position in found.after {
    if not earlier_paths.has(after.functions[position].site.file) {
      family.before.size == namesakes_in(before, after.functions[position].site)
        and family.after.size == namesakes_in(after, after.functions[position].site)
        and every member in family.before {
          member.position < before.functions.size
            and are_namesakes(
              before.functions[member.position].site,
              after.functions[position].site,
            )
        }
    }
  } by {
    family_is_namesakes(position, identity, family, everyone, before, after, earlier_paths)
  }
}

proof fn guess_is_marked(
  found: Match,
  identity: Identity,
  family: Family,
  everyone: Family,
  before: Profile,
  after: Profile,
  earlier_paths: Map<Text, Text>,
) {
  require is_family(identity, family, everyone, before, after, earlier_paths)
    and fits(found, family)
  require may_be_certain(found, identity.name, family)
  require every _, path in earlier_paths { path != identity.file }
  claim marks_guess(found, before, after)

  if found.before.size > 0 and found.after.size > 0 {
    position = found.after[0]
    family_is_namesakes(position, identity, family, everyone, before, after, earlier_paths)
  }
}
