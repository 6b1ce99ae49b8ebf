// Terms and lemmas that lead from a farm's daily loads to the rulebook's leaf by the day.
part of ledger

spec fn are_own_spans(spans: [Suspension], scheme: Scheme, season: Season, member: Member) -> Bool {
  spans.all(span => span.member == member.id)
    and suspensions.are_true_of(spans, scheme, season, member)
}

// These are the member's own id, standing and farms.
pub spec fn can_list(
  id: Id,
  rank: Standing,
  farms: [FarmFindings],
  scheme: Scheme,
  season: Season,
  member: Member,
) -> Bool {
  consistency.is_consistent(scheme, season)
    and id == member.id
    and rank == rulebook.standing_of(scheme, season, member)
    and standing.are_true_of(farms, scheme, season, member)
}

// The report has the member's leaf as the rules for each day give it.
pub spec fn can_total(
  report: MemberReport,
  scheme: Scheme,
  season: Season,
  member: Member,
  verdict: Verdict,
) -> Bool {
  can_list(report.id, report.standing, report.farms, scheme, season, member)
    and leaf.adds_up(report.leaf)
    and report.leaf.delivered.units
      == member.farms.sum(farm => rulebook.delivered(season.deliveries, farm.id))
    and report.leaf.certified.units
      == if verdict is :keeps { rulebook.certified(scheme, season, member) } else { 0 }
}

pub spec fn can_compile(report: Report, scheme: Scheme, season: Season) -> Bool {
  consistency.is_consistent(scheme, season)
    and suspensions.are_all_true(report.suspensions, scheme, season)
    and dossiers.are_weighed(report.outsiders, season)
    and leaf.adds_up(report.leaf)
    and report.leaf.certified.units == report.members.sum(member => member.leaf.certified.units)
    and report.leaf.delivered.units
      == report.members.sum(member => member.leaf.delivered.units)
        + report.outsiders.sum(outsider => outsider.delivered.units)
    and report.members.size == season.members.size
    and every i, member in report.members {
      can_total(member, scheme, season, season.members[i], report.decision.verdict)
    }
}

// Each row is true, and together they have all of the member's leaf.
pub spec fn are_rows_of(
  rows: [Row],
  scheme: Scheme,
  season: Season,
  member: Member,
  verdict: Verdict,
) -> Bool {
  rows.all(row => is_true_of(row, scheme, season, member, verdict))
    and rows.sum(row => row.leaf.delivered.units)
      == member.farms.sum(farm => rulebook.delivered(season.deliveries, farm.id))
    and rows.sum(row => row.leaf.certified.units)
      == if verdict is :keeps { rulebook.certified(scheme, season, member) } else { 0 }
}

// The same for one of the member's farms.
spec fn are_rows_at(
  rows: [Row],
  farm: Farm,
  scheme: Scheme,
  season: Season,
  member: Member,
  verdict: Verdict,
) -> Bool {
  rows.all(row => is_true_of(row, scheme, season, member, verdict))
    and rows.sum(row => row.leaf.delivered.units) == rulebook.delivered(season.deliveries, farm.id)
    and rows.sum(row => row.leaf.certified.units)
      == if verdict is :keeps { rulebook.certified_at(scheme, season, member, farm) } else { 0 }
}

spec fn Terms.suspend(self, day: Int) -> Bool {
  if @spans is some(spans) {
    spans.any(span => epoch_day(span.from) <= day <= epoch_day(span.to))
  } else {
    @standing is :suspended
  }
}

spec fn Terms.allow(self, day: Int) -> Bool {
  @verdict is :keeps and @is_verified and not @suspend(day)
}

spec fn Terms.are_true_of(self, scheme: Scheme, season: Season, member: Member) -> Bool {
  @member == member.id
    and @is_verified == rulebook.are_all_verified(scheme, season, member)
    and every day: DayNumber {
      if rulebook.is_in_season(season, day) {
        @suspend(day) == rulebook.is_suspended_on(scheme, season, member, day)
      }
    }
}

// How much of the farm's plausible leaf these loads use up.
spec fn used(farm: FarmFindings, loads: [Load]) -> Int {
  min(loads.sum(load => load.kg.units), farm.plausible.units)
}

spec fn is_row_for(row: Row, terms: Terms, farm: FarmFindings, days: [Load], at: Int) -> Bool {
  0 <= at < days.size
    and row.date == days[at].date
    and row.member == terms.member
    and row.farm == farm.farm.id
    and row.leaf.delivered == days[at].kg
    and leaf.adds_up(row.leaf)
    and row.leaf.certified.units
      == if terms.allow(epoch_day(row.date)) {
        used(farm, days[..at + 1]) - used(farm, days[..at])
      } else {
        0
      }
}

proof fn farm_rows_are_true(
  rows: [Row],
  terms: Terms,
  found: FarmFindings,
  days: [Load],
  scheme: Scheme,
  season: Season,
  member: Member,
  at: Int,
) {
  require consistency.is_consistent(scheme, season), terms.are_true_of(scheme, season, member)
  require 0 <= at < member.farms.size,
    standing.is_true_of_farm(found, scheme, season, member.farms[at])
  require daybook.are_one_a_day(days), daybook.are_loads_of(days, season.deliveries, found.farm.id)
  require rows.size == days.size, every i, row in rows { is_row_for(row, terms, found, days, i) }

  spec farm = member.farms[at]

  claim are_rows_at(rows, farm, scheme, season, member, terms.verdict)

  consistency.records_are_in_season(scheme, season)
  prove days.all(load => rulebook.is_in_season(season, epoch_day(load.date)))
  prove every i, row in rows {
    row.leaf.delivered.units
        == rulebook.delivered_on(season.deliveries, farm.id, epoch_day(days[i].date))
      and row.leaf.certified.units
        == if terms.verdict is :keeps {
          rulebook.certified_on(scheme, season, member, farm, epoch_day(days[i].date))
        } else {
          0
        }
  } by {
    ceiling_is_used_in_order(found, days, scheme, season, farm, i)
  }

  prove rows.sum(row => row.leaf.delivered.units) == days.sum(load => load.kg.units)
  days_add_up(days, scheme, season, member, farm)
}

proof fn ceiling_is_used_in_order(
  found: FarmFindings,
  days: [Load],
  scheme: Scheme,
  season: Season,
  farm: Farm,
  at: Int,
) {
  require 0 <= at < days.size, found.plausible.units == rulebook.plausible(scheme, season, farm)
  require daybook.are_one_a_day(days), daybook.are_loads_of(days, season.deliveries, farm.id)

  spec day = epoch_day(days[at].date)

  claim days[at].kg.units == rulebook.delivered_on(season.deliveries, farm.id, day)
  claim used(found, days[..at]) == rulebook.plausible_before(scheme, season, farm, day)
  claim used(found, days[..at + 1]) == rulebook.plausible_before(scheme, season, farm, day + 1)

  daybook.earlier_loads(days, at)
  time.epoch_day_round_trip(days[at].date)
}

// The days with a load have all of the farm's leaf.
proof fn days_add_up(days: [Load], scheme: Scheme, season: Season, member: Member, farm: Farm) {
  require daybook.are_one_a_day(days), daybook.are_loads_of(days, season.deliveries, farm.id)
  require days.all(load => rulebook.is_in_season(season, epoch_day(load.date))),
    epoch_day(season.from) <= epoch_day(season.to)

  spec start = epoch_day(season.from)
  spec end = epoch_day(season.to) + 1

  claim days.sum(load => load.kg.units) == rulebook.delivered(season.deliveries, farm.id)
  claim days.sum(load => rulebook.certified_on(scheme, season, member, farm, epoch_day(load.date)))
    == rulebook.certified_at(scheme, season, member, farm)

  prove every day in start..end {
    if not days.any(load => epoch_day(load.date) == day) {
      rulebook.certified_on(scheme, season, member, farm, day) == 0
    }
  } by {
    idle_day(days, season, farm, day)
  }

  daybook.sum_over_days(
    days,
    start,
    end,
    day => rulebook.certified_on(scheme, season, member, farm, day),
  )
}

proof fn idle_day(days: [Load], season: Season, farm: Farm, day: DayNumber) {
  require daybook.are_loads_of(days, season.deliveries, farm.id)
  require not days.any(load => epoch_day(load.date) == day)

  claim rulebook.delivered_on(season.deliveries, farm.id, day) == 0
}

proof fn farms_add_up(
  pieces: [List<Row>],
  scheme: Scheme,
  season: Season,
  member: Member,
  verdict: Verdict,
) {
  require pieces.size == member.farms.size
  require every i, piece in pieces {
    are_rows_at(piece, member.farms[i], scheme, season, member, verdict)
  }

  spec rows = pieces.flat_map(piece => piece)

  claim are_rows_of(rows, scheme, season, member, verdict)

  sum_by_pieces(rows, pieces, row => row.leaf.delivered.units)
  sum_by_pieces(rows, pieces, row => row.leaf.certified.units)
}

proof fn uncertified_is_the_rest(rows: [Row]) {
  require every row in rows { leaf.adds_up(row.leaf) }

  claim rows.sum(row => row.leaf.uncertified.units)
    == rows.sum(row => row.leaf.delivered.units) - rows.sum(row => row.leaf.certified.units)
}

// Only one piece has rows of this member's.
proof fn only_own_piece(pieces: [List<Row>], at: Int, member: Id) {
  require 0 <= at < pieces.size
  require every i, piece in pieces {
    every row in piece { (row.member == member) == (i == at) }
  }

  spec before = pieces[..at].flat_map(piece => piece)
  spec after = pieces[at + 1..].flat_map(piece => piece)

  claim pieces.flat_map(piece => piece).filter(row => row.member == member) == pieces[at]

  prove pieces.flat_map(piece => piece) == before + pieces[at] + after
  prove before.filter(row => row.member == member).size == 0
  prove after.filter(row => row.member == member).size == 0
}

// `own` has each member's rows, and `outside` each outsider's, in the report's order.
proof fn pieces_add_up(
  own: [List<Row>],
  outside: [List<Row>],
  report: Report,
  scheme: Scheme,
  season: Season,
) {
  require can_compile(report, scheme, season)
  require own.size == report.members.size, outside.size == report.outsiders.size
  require every i, piece in own {
    are_rows_of(piece, scheme, season, season.members[i], report.decision.verdict)
      and every row in piece {
        row.member == season.members[i].id and leaf.adds_up(row.leaf)
      }
  }

  require every i, piece in outside {
    piece.sum(row => row.leaf.delivered.units) == report.outsiders[i].delivered.units
      and every row in piece {
        row.member is none and row.leaf.certified == 0 and leaf.adds_up(row.leaf)
      }
  }

  spec members_rows = own.flat_map(piece => piece)
  spec outsiders_rows = outside.flat_map(piece => piece)
  spec rows = members_rows + outsiders_rows

  claim add_up_to_report(rows, report)
  claim are_all_true(rows, scheme, season, report.decision.verdict)

  prove season.members.all_distinct(member => member.id)
  prove every i, piece in own { add_up_to(piece, report.members[i].leaf) }

  prove every row in outsiders_rows { row.member is none and row.leaf.certified == 0 }
  prove every i, member in report.members {
    rows.filter(row => row.member == member.id) == own[i]
  } by {
    only_own_piece(own, i, member.id)
    prove outsiders_rows.filter(row => row.member == member.id).size == 0
  }

  sum_by_pieces(members_rows, own, row => row.leaf.delivered.units)
  sum_by_pieces(members_rows, own, row => row.leaf.certified.units)
  sum_by_pieces(outsiders_rows, outside, row => row.leaf.delivered.units)
  prove members_rows.sum(row => row.leaf.delivered.units)
    == report.members.sum(member => member.leaf.delivered.units)
  prove members_rows.sum(row => row.leaf.certified.units)
    == report.members.sum(member => member.leaf.certified.units)
  prove outsiders_rows.sum(row => row.leaf.certified.units) == 0
  uncertified_is_the_rest(rows)
}

proof fn order_is_ignored(
  sorted: [Row],
  rows: [Row],
  report: Report,
  scheme: Scheme,
  season: Season,
) {
  require is_permutation(sorted, rows)
  require add_up_to_report(rows, report),
    are_all_true(rows, scheme, season, report.decision.verdict)

  claim add_up_to_report(sorted, report)
  claim are_all_true(sorted, scheme, season, report.decision.verdict)

  prove every member in report.members {
    is_permutation(
      sorted.filter(row => row.member == member.id),
      rows.filter(row => row.member == member.id),
    )
  }
}
