// Terms and lemmas that lead from the fates of a farm's findings to the rulebook's spans.
part of suspensions

spec fn covers(spans: [Span], day: Int) -> Bool { spans.any(span => span.from <= day <= span.to) }

spec fn Reach.is_of(self, scheme: Scheme, season: Season) -> Bool {
  @first_day == epoch_day(season.from)
    and @last_day == epoch_day(season.to)
    and scheme.dated_leaf is some(rules)
    and rules.look_back_days == @look_back_days
    and season.audits.all(audit => rulebook.is_in_season(season, epoch_day(audit.date)))
    and season.inspections.all(visit => rulebook.is_in_season(season, epoch_day(visit.date)))
}

spec fn can_date(reach: Reach, scheme: Scheme, season: Season, unreliable: Set<Text>) -> Bool {
  reach.is_of(scheme, season) and lapses.are_the_unreliable(unreliable, scheme, season)
}

// The day is in the span of that side's finding, before that's cut to the season.
spec fn reaches(
  scheme: Scheme,
  season: Season,
  farm: Farm,
  criterion: Criterion,
  by: Visitor,
  found: Int,
  day: Int,
) -> Bool {
  opaque
  rulebook.audits_leave_in_span(scheme, season.audits, farm, criterion, found, day)
    and (by is :auditor
      or rulebook.inspections_leave_in_span(scheme, season, farm, criterion, found, day))
}

proof fn findings_reach(
  findings: [Finding],
  scheme: Scheme,
  season: Season,
  farm: Farm,
  criterion: Criterion,
  day: Int,
) {
  require fates.are_true_of(findings, scheme, season, farm, criterion),
    criterion.consequence is not :warns

  claim rulebook.is_in_span(scheme, season, farm, criterion, day) == findings.any(
    finding => reaches(scheme, season, farm, criterion, finding.by, finding.day, day)
  )

  prove every audit in season.audits {
    if audit.farm == farm.id and audit.lapses.has(criterion.id) {
      findings.any(finding => finding.by is :auditor and finding.day == audit.date.day_number())
    }
  }

  prove every visit in season.inspections {
    if visit.farm == farm.id and visit.lapses.has(criterion.id) {
      findings.any(finding => finding.by is :inspector and finding.day == visit.date.day_number())
    }
  }
}
