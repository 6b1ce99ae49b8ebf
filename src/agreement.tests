// Compares the library with the model, on small generated cooperatives.
import ../certification
import ./fixtures { audit }
import ./generators {
  Dating, Event, Moved, Register, Rules, SampleSize, dated_with, scheme_with, season_from,
  season_with, short_season,
}
import ./model { Model }

fn expect_same_report(model: Model) {
  (report, expected) = (certification.assess(model.scheme, model.season), model.report())
  expect report == expected
  expect report.sample.is_complete() == model.is_sample_complete()
  expect certification.ledger_rows(model.scheme, model.season)
    == model.ledger(expected.decision.verdict)
}

test "a report agrees with the model" (rules: Rules, events: List<Event>) {
  expect_same_report(Model { scheme: scheme_with(rules), season: season_with(events) })
}

test "auditing the suggested farms completes the sample" (rules: Rules, events: List<Event>) {
  var model = Model { scheme: scheme_with(rules), season: season_with(events) }
  picks = certification.assess(model.scheme, model.season).revisits
    .filter(visit => visit.reasons.has(:sample))
  expect picks.is_empty() == model.is_sample_complete()
  for pick in picks {
    expect model.season.audits.all(visit => visit.farm != pick.farm)
    model.season.audits.push(audit(pick.farm, 9))
  }

  expect model.is_sample_complete()
}

test "the farms suggested from a longer register are the model's, and complete the sample" (
  rules: Rules,
  register: Register,
  at_least: SampleSize,
) {
  var model = Model { scheme: scheme_with(rules), season: season_from(register) }
  model.scheme.sample.at_least = at_least
  revisits = certification.assess(model.scheme, model.season).revisits
  expect revisits == model.revisits()
  for pick in revisits.filter(visit => visit.reasons.has(:sample)) {
    model.season.audits.push(audit(pick.farm, 9))
  }

  expect model.is_sample_complete()
}

test "a dated report agrees with the model" (rules: Rules, dating: Dating, events: Moved) {
  season = short_season(events)
  expect_same_report(Model { scheme: dated_with(rules, dating), season, busy_days: 12 })
}
