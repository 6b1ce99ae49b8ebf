// Lemmas about the list of forgiven findings.
part of forgiven

proof fn more_has_all_own(
  own: [ForgivenFinding],
  listed: [ForgivenFinding],
  scheme: Scheme,
  season: Season,
  member: Member,
) {
  require has_all_own(own, scheme, season, member), own.all(entry => listed.has(entry))

  claim has_all_own(listed, scheme, season, member)
}

pub proof fn is_listed_if_forgiven(
  listed: List<ForgivenFinding>,
  scheme: Scheme,
  season: Season,
  member: Member,
  farm: Farm,
  criterion: Criterion,
  by: Visitor,
  found: DayNumber,
) {
  require consistency.is_consistent(scheme, season), are_all_true(listed, scheme, season)
  require season.members.has(member), member.farms.has(farm), scheme.criteria.has(criterion)

  claim has_finding(listed, farm.id, criterion.id, by, found)
    == rulebook.is_forgiven(scheme, season, farm, criterion, by, found)

  // An entry names its farm and its lapse by ids, which no other farm or criterion has.
  prove every owner in season.members {
    every other in owner.farms {
      if other.id == farm.id { other == farm }
    }
  }

  prove every other in scheme.criteria {
    if other.id == criterion.id { other == criterion }
  }
}
