// Rules that have to hold of any report, tried on small generated cooperatives without the model.
import ../certification { Leaf, LedgerRow, Report, Visitor }
import ./fixtures { criterion_of }
import ./generators {
  Dating, Event, Moved, Rules, Shift, dated_with, scheme_with, season_with, short_season,
}
import ../scheme { Criterion, Scheme }
import ../season { Season }

test "the order of the records changes nothing" (rules: Rules, events: List<Event>) {
  forward = certification.assess(scheme_with(rules), season_with(events))
  expect certification.assess(scheme_with(rules), season_with(events.reversed())) == forward
}

test "a visit that's recorded twice changes nothing" (rules: Rules, events: List<Event>) {
  once = certification.assess(scheme_with(rules), season_with(events))
  again = events.filter(event => event is not :delivered(_, _))
  expect certification.assess(scheme_with(rules), season_with(events + again)) == once
}

fn undated(scheme: Scheme) -> Scheme {
  criteria =
    scheme.criteria.map(criterion => Criterion { ..criterion, wait_days: 0, grace_days: 0 })
  Scheme { ..scheme, criteria, dated_leaf: none }
}

test "dated leaf changes no verdict, standing or farm to visit again" (
  rules: Rules,
  dating: Dating,
  events: Moved,
) {
  (scheme, season) = (dated_with(rules, dating), short_season(events))
  dated = certification.assess(scheme, season)
  plain = certification.assess(undated(scheme), season)
  expect dated.decision == plain.decision and dated.revisits == plain.revisits
  expect dated.members.map(member => member.standing)
    == plain.members.map(member => member.standing)
}

test "no inspection shortens the auditor's spans" (rules: Rules, dating: Dating, events: Moved) {
  (scheme, season) = (dated_with(rules, dating), short_season(events))
  spans = certification.assess(scheme, season).suspensions else panic("it has dated leaf")
  audited = certification.assess(scheme, Season { ..season, inspections: [] })
  for own in audited.suspensions else panic("it has dated leaf") {
    expect spans.any(
      span => span.member == own.member and span.from <= own.from and own.to <= span.to
    )
  }
}

test "a longer grace costs no member any leaf, and changes only the leaf and what it forgives" (
  rules: Rules,
  dating: Dating,
  more: (Shift, Shift),
  events: Moved,
) {
  (scheme, season) = (dated_with(rules, dating), short_season(events))
  var longer = copy scheme
  for (id, days) in [("records", more.0), ("pesticide", more.1)] {
    edit criterion = criterion_of(edit longer, id)
    if criterion.consequence == :suspends { criterion.grace_days += days }
  }

  before = certification.assess(scheme, season)
  var after = certification.assess(longer, season)
  for i, member in before.members {
    expect after.members[i].leaf.certified >= member.leaf.certified
    after.members[i].leaf = member.leaf
  }

  expect (before.forgiven else []).all(entry => (after.forgiven else []).has(entry))
  expect Report {
    ..after,
    leaf: before.leaf,
    suspensions: before.suspensions,
    forgiven: before.forgiven,
  } == before
}

test "no grace forgives a lapse that's still open" (rules: Rules, dating: Dating, events: Moved) {
  season = short_season(events)
  report = certification.assess(dated_with(rules, dating), season)
  spans = report.suspensions else panic("it has dated leaf")
  for member in report.members.filter(member => member.standing == :suspended) {
    expect spans.any(span => span.member == member.id and span.to == season.to)
  }
}

test "a serious finding gives a span or is listed as forgiven, and never both" (
  rules: Rules,
  dating: Dating,
  events: Moved,
) {
  (scheme, season) = (dated_with(rules, dating), short_season(events))
  report = certification.assess(scheme, season)
  spans = report.suspensions else panic("it has dated leaf")
  findings = season.audits.map(visit => (visit.farm, visit.date, Visitor.auditor, visit.lapses))
    + season.inspections.map(visit => (visit.farm, visit.date, Visitor.inspector, visit.lapses))
  for member in season.members {
    for criterion in scheme.criteria.filter(criterion => criterion.consequence != :warns) {
      listed = (report.forgiven else [])
        .filter(entry => entry.member == member.id and entry.lapse == criterion.id)
        .map(entry => (entry.farm, entry.found, entry.found_by))
      unlisted = findings
        .filter(
          ((at, _, _, lapses)) => member.farms.any(own => own.id == at) and lapses.has(criterion.id)
        )
        .filter(((at, date, by, _)) => not listed.has((at, date, by)))
        .map(((_, date, _, _)) => date)
      own = spans.filter(span => span.member == member.id and span.lapses.has(criterion.id))
      expect unlisted.all(date => own.any(span => span.from <= date <= span.to))
      expect own.all(span => unlisted.any(date => span.from <= date <= span.to))
    }
  }
}

fn total(rows: [LedgerRow]) -> Leaf {
  Leaf {
    delivered: rows.sum(row => row.leaf.delivered),
    certified: rows.sum(row => row.leaf.certified),
    uncertified: rows.sum(row => row.leaf.uncertified),
  }
}

test "the ledger adds up to the report" (rules: Rules, dating: Dating, events: Moved) {
  dated = dated_with(rules, dating)
  (scheme, season) = (each(dated, undated(dated)), short_season(events))
  report = certification.assess(scheme, season)
  rows = certification.ledger_rows(scheme, season)
  expect total(rows) == report.leaf
  for member in report.members {
    expect total(rows.filter(row => row.member == member.id)) == member.leaf
  }
}
