// Terms and lemmas that lead from the days of a farm's visits to the rulebook's forgiven findings.
part of forgiven

spec fn are_findings(
  days: [DayNumber],
  season: Season,
  farm: Farm,
  lapse: Text,
  by: Visitor,
) -> Bool {
  every day: DayNumber {
    days.has(day) == rulebook.is_finding(season, farm, lapse, by, day)
  }
}

spec fn are_closers(
  days: [DayNumber],
  scheme: Scheme,
  season: Season,
  farm: Farm,
  lapse: Text,
  by: Visitor,
) -> Bool {
  every day: DayNumber {
    days.has(day) == rulebook.closes(scheme, season, farm, lapse, by, day)
  }
}

proof fn more_has_all_own(
  own: [ForgivenFinding],
  listed: [ForgivenFinding],
  scheme: Scheme,
  season: Season,
  member: Member,
) {
  require has_all_own(own, scheme, season, member), own.all(entry => listed.has(entry))

  claim has_all_own(listed, scheme, season, member)
}

pub proof fn is_listed_if_forgiven(
  listed: List<ForgivenFinding>,
  scheme: Scheme,
  season: Season,
  member: Member,
  farm: Farm,
  criterion: Criterion,
  by: Visitor,
  found: DayNumber,
) {
  require consistency.is_consistent(scheme, season), are_all_true(listed, scheme, season)
  require season.members.has(member), member.farms.has(farm), scheme.criteria.has(criterion)

  claim has_finding(listed, farm.id, criterion.id, by, found)
    == rulebook.is_forgiven(scheme, season, farm, criterion, by, found)
}
