// Terms and lemmas that lead from the fates of a farm's findings to the rulebook's spans.
part of suspensions

spec fn covers(spans: [Span], day: Int) -> Bool { spans.any(span => span.from <= day <= span.to) }

spec fn Reach.is_of(self, scheme: Scheme, season: Season) -> Bool {
  @first_day == epoch_day(season.from)
    and @last_day == epoch_day(season.to)
    and scheme.dated_leaf is some(rules)
    and rules.look_back_days == @look_back_days
    and season.audits.all(audit => rulebook.is_in_season(season, epoch_day(audit.date)))
    and season.inspections.all(visit => rulebook.is_in_season(season, epoch_day(visit.date)))
}

spec fn can_date(reach: Reach, scheme: Scheme, season: Season, unreliable: Set<Text>) -> Bool {
  reach.is_of(scheme, season) and lapses.are_the_unreliable(unreliable, scheme, season)
}

// The day is in the span of that side's finding, before that's cut to the season.
spec fn reaches(
  scheme: Scheme,
  season: Season,
  farm: Farm,
  criterion: Criterion,
  by: Visitor,
  found: Int,
  day: Int,
) -> Bool {
  opaque
  rulebook.audits_leave_in_span(scheme, season.audits, farm, criterion, found, day)
    and (by is :auditor
      or rulebook.inspections_leave_in_span(scheme, season, farm, criterion, found, day))
}

// The rulebook's spans speak of clean visits, and a finding's fate of the days that close it.
pub proof fn clean_visits_close(
  scheme: Scheme,
  season: Season,
  farm: Farm,
  lapse: Id,
  by: Visitor,
) {
  claim every audit in season.audits {
    if rulebook.is_clean_audit(season.audits, farm, lapse, audit) {
      rulebook.closes(scheme, season, farm, lapse, :auditor, audit.date.day_number())
        and rulebook.closes(scheme, season, farm, lapse, by, audit.date.day_number())
    }
  }

  claim every visit in season.inspections {
    if by is :inspector and rulebook.is_clean_inspection(scheme, season, farm, lapse, visit) {
      rulebook.closes(scheme, season, farm, lapse, by, visit.date.day_number())
    }
  }
}

proof fn reaches_by_days(
  scheme: Scheme,
  season: Season,
  farm: Farm,
  criterion: Criterion,
  by: Visitor,
  found: Int,
  day: Int,
) {
  spec is_before_a_clean_audit = any clean: DayNumber {
    day <= clean < found and rulebook.closes(scheme, season, farm, criterion.id, :auditor, clean)
  }

  spec is_freed = any clean: DayNumber {
    rulebook.closes(scheme, season, farm, criterion.id, by, clean)
      and (rulebook.forgives(criterion, found, clean)
        or rulebook.is_served(criterion, found, clean, day))
  }

  claim reaches(scheme, season, farm, criterion, by, found, day)
    == (scheme.dated_leaf is some(rules)
      and day >= found - rules.look_back_days
      and not is_before_a_clean_audit
      and not is_freed)

  clean_visits_close(scheme, season, farm, criterion.id, by)
}

proof fn findings_reach(
  findings: [Finding],
  scheme: Scheme,
  season: Season,
  farm: Farm,
  criterion: Criterion,
  day: Int,
) {
  require fates.are_true_of(findings, scheme, season, farm, criterion),
    criterion.consequence is not :warns

  claim rulebook.is_in_span(scheme, season, farm, criterion, day) == findings.any(
    finding => reaches(scheme, season, farm, criterion, finding.by, finding.day, day)
  )

  prove every audit in season.audits {
    if audit.farm == farm.id and audit.lapses.has(criterion.id) {
      findings.any(finding => finding.by is :auditor and finding.day == audit.date.day_number())
    }
  }

  prove every visit in season.inspections {
    if visit.farm == farm.id and visit.lapses.has(criterion.id) {
      findings.any(finding => finding.by is :inspector and finding.day == visit.date.day_number())
    }
  }
}
