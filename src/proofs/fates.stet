// Terms that tie the days of a farm's visits to the rulebook's findings, and to what closes them.
part of fates

spec fn are_findings(
  days: [DayNumber],
  season: Season,
  farm: Farm,
  lapse: Text,
  by: Visitor,
) -> Bool {
  every day: DayNumber {
    days.has(day) == rulebook.is_finding(season, farm, lapse, by, day)
  }
}

pub spec fn are_closers(
  days: [DayNumber],
  scheme: Scheme,
  season: Season,
  farm: Farm,
  lapse: Text,
  by: Visitor,
) -> Bool {
  every day: DayNumber {
    days.has(day) == rulebook.closes(scheme, season, farm, lapse, by, day)
  }
}

spec fn has_all_by(
  findings: [Finding],
  season: Season,
  farm: Farm,
  lapse: Text,
  by: Visitor,
) -> Bool {
  every day: DayNumber {
    if rulebook.is_finding(season, farm, lapse, by, day) {
      findings.any(finding => finding.by == by and finding.day == day)
    }
  }
}

spec fn has_true_fate(
  finding: Finding,
  scheme: Scheme,
  season: Season,
  farm: Farm,
  criterion: Criterion,
) -> Bool {
  (by, found) = (finding.by, finding.day)
  is_fatal = criterion.consequence is :fails_group
  (finding.fate is :forgiven(_)) == rulebook.is_forgiven(scheme, season, farm, criterion, by, found)
    and match finding.fate {
      :forgiven(closed) =>
        rulebook.is_first_closed_on(scheme, season, farm, criterion.id, by, found, closed)
      :closed(closed) => not is_fatal
        and rulebook.is_first_closed_on(scheme, season, farm, criterion.id, by, found, closed)
      :open => is_fatal or not any day: DayNumber {
        day > found and rulebook.closes(scheme, season, farm, criterion.id, by, day)
      }
    }
}
