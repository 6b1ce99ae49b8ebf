// Terms and lemmas that lead from a farm's daily loads to the rulebook's leaf by the day.
part of daily_leaf

spec fn are_own_spans(spans: [Suspension], scheme: Scheme, season: Season, member: Member) -> Bool {
  spans.all(span => span.member == member.id)
    and suspensions.are_true_of(spans, scheme, season, member)
}

// These are the member's own id, standing and farms.
pub spec fn can_list(
  id: Id,
  rank: Standing,
  farms: [FarmFindings],
  scheme: Scheme,
  season: Season,
  member: Member,
) -> Bool {
  consistency.is_consistent(scheme, season)
    and id == member.id
    and rank == rulebook.standing_of(scheme, season, member)
    and standing.are_true_of(farms, scheme, season, member)
}

// Each row is true, and together they have all of the member's leaf.
pub spec fn are_rows_of(
  rows: [Row],
  scheme: Scheme,
  season: Season,
  member: Member,
  verdict: Verdict,
) -> Bool {
  rows.all(row => is_true_of(row, scheme, season, member, verdict))
    and rows.sum(row => row.leaf.delivered.units)
      == member.farms.sum(farm => rulebook.delivered(season.deliveries, farm.id))
    and rows.sum(row => row.leaf.certified.units)
      == if verdict is :keeps { rulebook.certified(scheme, season, member) } else { 0 }
}

// The same for one of the member's farms.
spec fn are_rows_at(
  rows: [Row],
  farm: Farm,
  scheme: Scheme,
  season: Season,
  member: Member,
  verdict: Verdict,
) -> Bool {
  rows.all(row => is_true_of(row, scheme, season, member, verdict))
    and rows.sum(row => row.leaf.delivered.units) == rulebook.delivered(season.deliveries, farm.id)
    and rows.sum(row => row.leaf.certified.units)
      == if verdict is :keeps { rulebook.certified_at(scheme, season, member, farm) } else { 0 }
}

spec fn Terms.suspend(self, day: Int) -> Bool {
  if @spans is some(spans) {
    spans.any(span => epoch_day(span.from) <= day <= epoch_day(span.to))
  } else {
    @standing is :suspended
  }
}

spec fn Terms.allow(self, day: Int) -> Bool {
  @verdict is :keeps and @is_verified and not @suspend(day)
}

spec fn Terms.are_true_of(self, scheme: Scheme, season: Season, member: Member) -> Bool {
  @member == member.id
    and @is_verified == rulebook.are_all_verified(scheme, season, member)
    and every day: DayNumber {
      if rulebook.is_in_season(season, day) {
        @suspend(day) == rulebook.is_suspended_on(scheme, season, member, day)
      }
    }
}

// How much of the farm's plausible leaf these loads use up.
spec fn used(farm: FarmFindings, loads: [Load]) -> Int {
  min(loads.sum(load => load.kg.units), farm.plausible.units)
}

spec fn is_row_for(row: Row, terms: Terms, farm: FarmFindings, days: [Load], at: Int) -> Bool {
  0 <= at < days.size
    and row.date == days[at].date
    and row.member == terms.member
    and row.farm == farm.farm.id
    and row.leaf.delivered == days[at].kg
    and leaf.adds_up(row.leaf)
    and row.leaf.certified.units
      == if terms.allow(epoch_day(row.date)) {
        used(farm, days[..at + 1]) - used(farm, days[..at])
      } else {
        0
      }
}

proof fn farm_rows_are_true(
  rows: [Row],
  terms: Terms,
  found: FarmFindings,
  days: [Load],
  scheme: Scheme,
  season: Season,
  member: Member,
  at: Int,
) {
  require consistency.is_consistent(scheme, season), terms.are_true_of(scheme, season, member)
  require 0 <= at < member.farms.size,
    standing.is_true_of_farm(found, scheme, season, member.farms[at])
  require daybook.are_one_a_day(days), daybook.are_loads_of(days, season.deliveries, found.farm.id)
  require rows.size == days.size, every i, row in rows { is_row_for(row, terms, found, days, i) }

  spec farm = member.farms[at]

  claim are_rows_at(rows, farm, scheme, season, member, terms.verdict)

  consistency.records_are_in_season(scheme, season)
  prove days.all(load => rulebook.is_in_season(season, epoch_day(load.date)))
  prove every i, row in rows {
    row.leaf.delivered.units
        == rulebook.delivered_on(season.deliveries, farm.id, epoch_day(days[i].date))
      and row.leaf.certified.units
        == if terms.verdict is :keeps {
          rulebook.certified_on(scheme, season, member, farm, epoch_day(days[i].date))
        } else {
          0
        }
  } by {
    ceiling_is_used_in_order(found, days, scheme, season, farm, i)
  }

  prove rows.sum(row => row.leaf.delivered.units) == days.sum(load => load.kg.units)
  days_add_up(days, scheme, season, member, farm)
}

proof fn ceiling_is_used_in_order(
  found: FarmFindings,
  days: [Load],
  scheme: Scheme,
  season: Season,
  farm: Farm,
  at: Int,
) {
  require 0 <= at < days.size, found.plausible.units == rulebook.plausible(scheme, season, farm)
  require daybook.are_one_a_day(days), daybook.are_loads_of(days, season.deliveries, farm.id)

  spec day = epoch_day(days[at].date)

  claim days[at].kg.units == rulebook.delivered_on(season.deliveries, farm.id, day)
  claim used(found, days[..at]) == rulebook.plausible_before(scheme, season, farm, day)
  claim used(found, days[..at + 1]) == rulebook.plausible_before(scheme, season, farm, day + 1)

  daybook.earlier_loads(days, at)
  time.epoch_day_round_trip(days[at].date)
}

// The days with a load have all of the farm's leaf.
proof fn days_add_up(days: [Load], scheme: Scheme, season: Season, member: Member, farm: Farm) {
  require daybook.are_one_a_day(days), daybook.are_loads_of(days, season.deliveries, farm.id)
  require days.all(load => rulebook.is_in_season(season, epoch_day(load.date))),
    epoch_day(season.from) <= epoch_day(season.to)

  spec start = epoch_day(season.from)
  spec end = epoch_day(season.to) + 1

  claim days.sum(load => load.kg.units) == rulebook.delivered(season.deliveries, farm.id)
  claim days.sum(load => rulebook.certified_on(scheme, season, member, farm, epoch_day(load.date)))
    == rulebook.certified_at(scheme, season, member, farm)

  prove every day in start..end {
    if not days.any(load => epoch_day(load.date) == day) {
      rulebook.certified_on(scheme, season, member, farm, day) == 0
    }
  } by {
    idle_day(days, season, farm, day)
  }

  daybook.sum_over_days(
    days,
    start,
    end,
    day => rulebook.certified_on(scheme, season, member, farm, day),
  )
}

proof fn idle_day(days: [Load], season: Season, farm: Farm, day: DayNumber) {
  require daybook.are_loads_of(days, season.deliveries, farm.id)
  require not days.any(load => epoch_day(load.date) == day)

  claim rulebook.delivered_on(season.deliveries, farm.id, day) == 0
}

proof fn farms_add_up(
  pieces: [List<Row>],
  scheme: Scheme,
  season: Season,
  member: Member,
  verdict: Verdict,
) {
  require pieces.size == member.farms.size
  require every i, piece in pieces {
    are_rows_at(piece, member.farms[i], scheme, season, member, verdict)
  }

  spec rows = pieces.flat_map(piece => piece)

  claim are_rows_of(rows, scheme, season, member, verdict)

  sum_by_pieces(rows, pieces, row => row.leaf.delivered.units)
  sum_by_pieces(rows, pieces, row => row.leaf.certified.units)
}
