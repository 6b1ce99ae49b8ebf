// Terms and lemmas that lead from the days of a farm's visits to the rulebook's spans.
part of suspensions

spec fn covers(spans: [Span], day: Int) -> Bool { spans.any(span => span.from <= day <= span.to) }

spec fn can_date(reach: Reach, scheme: Scheme, season: Season, unreliable: Set<Text>) -> Bool {
  reach.first_day == epoch_day(season.from)
    and reach.last_day == epoch_day(season.to)
    and scheme.dated_leaf is some(rules)
    and rules.look_back_days == reach.look_back_days
    and lapses.are_the_unreliable(unreliable, scheme, season)
    and season.audits.all(audit => rulebook.is_in_season(season, epoch_day(audit.date)))
    and season.inspections.all(visit => rulebook.is_in_season(season, epoch_day(visit.date)))
}

spec fn Reach.has_all(self, days: [DayNumber]) -> Bool {
  days.all(day => @first_day <= day <= @last_day)
}

// A visit that closes the finding on the day `clean` leaves this day out of its span.
spec fn frees(criterion: Criterion, found: Int, clean: Int, day: Int) -> Bool {
  rulebook.forgives(criterion, found, clean) or rulebook.is_served(criterion, found, clean, day)
}

// The day is in this finding's span, before that's cut to the season.
spec fn reaches(
  reach: Reach,
  criterion: Criterion,
  found: Int,
  clean_audits: [DayNumber],
  closers: [DayNumber],
  day: Int,
) -> Bool {
  opaque
  day >= found - reach.look_back_days
    and not clean_audits.any(clean => day <= clean < found)
    and not closers.any(clean => frees(criterion, found, clean, day))
}

spec fn Reach.has_visits(self, days: VisitDays) -> Bool {
  @has_all(days.found) and @has_all(days.clean)
}

spec fn any_reaches(
  reach: Reach,
  criterion: Criterion,
  audits: VisitDays,
  inspections: VisitDays,
  day: Int,
) -> Bool {
  audits.found.any(found => reaches(reach, criterion, found, audits.clean, audits.clean, day))
    or inspections.found.any(
      found => reaches(reach, criterion, found, audits.clean, audits.clean + inspections.clean, day)
    )
}

pub spec fn are_audit_days(days: VisitDays, audits: [Audit], farm: Farm, lapse: Text) -> Bool {
  days.found.all(
    day => audits.any(
      audit => epoch_day(audit.date) == day and audit.farm == farm.id and audit.lapses.has(lapse)
    )
  )
    and days.clean.all(
      day => audits.any(
        audit => epoch_day(audit.date) == day
          and rulebook.is_clean_audit(audits, farm, lapse, audit)
      )
    )
    and every audit in audits {
      (if audit.farm == farm.id and audit.lapses.has(lapse) {
        days.found.has(epoch_day(audit.date))
      })
        and if rulebook.is_clean_audit(audits, farm, lapse, audit) {
          days.clean.has(epoch_day(audit.date))
        }
    }
}

pub spec fn are_inspection_days(
  days: VisitDays,
  scheme: Scheme,
  season: Season,
  farm: Farm,
  lapse: Text,
) -> Bool {
  days.found.all(
    day => season.inspections.any(
      visit => epoch_day(visit.date) == day and visit.farm == farm.id and visit.lapses.has(lapse)
    )
  )
    and days.clean.all(
      day => season.inspections.any(
        visit => epoch_day(visit.date) == day
          and rulebook.is_clean_inspection(scheme, season, farm, lapse, visit)
      )
    )
    and every visit in season.inspections {
      (if visit.farm == farm.id and visit.lapses.has(lapse) {
        days.found.has(epoch_day(visit.date))
      })
        and if rulebook.is_clean_inspection(scheme, season, farm, lapse, visit) {
          days.clean.has(epoch_day(visit.date))
        }
    }
}

proof fn findings_reach(
  reach: Reach,
  scheme: Scheme,
  season: Season,
  unreliable: Set<Text>,
  farm: Farm,
  criterion: Criterion,
  audits: VisitDays,
  inspections: VisitDays,
  day: Int,
) {
  require can_date(reach, scheme, season, unreliable), criterion.consequence is not :warns
  require are_audit_days(audits, season.audits, farm, criterion.id)
  require are_inspection_days(inspections, scheme, season, farm, criterion.id)

  spec clean_visits = audits.clean + inspections.clean

  claim reach.has_visits(audits) and reach.has_visits(inspections)
  claim rulebook.is_in_span(scheme, season, farm, criterion, day)
    == any_reaches(reach, criterion, audits, inspections, day)

  prove every found: DayNumber {
    reaches(reach, criterion, found, audits.clean, audits.clean, day)
      == rulebook.audits_leave_in_span(scheme, season.audits, farm, criterion, found, day)
  }

  prove every found: DayNumber {
    reaches(reach, criterion, found, audits.clean, clean_visits, day)
      == (reaches(reach, criterion, found, audits.clean, audits.clean, day)
        and not inspections.clean.any(clean => frees(criterion, found, clean, day)))
  }

  prove rulebook.is_in_inspection_span(scheme, season, farm, criterion, day)
    == inspections.found.any(
      found => reaches(reach, criterion, found, audits.clean, clean_visits, day)
    )
}
