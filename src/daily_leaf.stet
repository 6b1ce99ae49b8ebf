// Splits each farm's leaf day by day, and says why any of it is uncertified. The ledger is made of
// these rows, and with `dated_leaf` the report's weights are their totals.

part proofs/daily_leaf

import time { Date, DayNumber, epoch_day }
import ./consistency
import ./daybook { Daybook, Load }
import ./leaf { Leaf }
import ./rulebook
import ../scheme { Id, Scheme }
import ../season { Delivery, Farm, Kg, Member, Season }
import ./standing { FarmFindings, Findings, Standing }
import ./suspensions { Suspension }
import ./verdict { Verdict }

// All that one farm delivered on one day.
pub data Row {
  date: Date,
  member: Id?,  // It's none if the farm isn't in the register.
  farm: Text,
  leaf: Leaf,
  reason: Reason?,  // It's none if nothing is uncertified.
}

// A row has the first of these that fits.
pub type Reason = unregistered | group | suspended | unverified | ceiling

// The row has the weights that the records give for one of the member's farms on its day.
pub spec fn is_true_of(
  row: Row,
  scheme: Scheme,
  season: Season,
  member: Member,
  verdict: Verdict,
) -> Bool {
  opaque
  day = epoch_day(row.date)
  row.member == member.id and any farm in member.farms {
    row.farm == farm.id
      and row.leaf.delivered.units == rulebook.delivered_on(season.deliveries, farm.id, day)
      and row.leaf.certified.units
        == if verdict is :keeps {
          rulebook.certified_on(scheme, season, member, farm, day)
        } else {
          0
        }
  }
}

// What a member's rows depend on, besides what was found on their farms.
pub type Book {
  verdict: Verdict,
  spans: Map<Id, List<Suspension>>?,  // By member. It's none without `dated_leaf`.
  daybook: Daybook,
}

pub spec fn Book.is_of(self, scheme: Scheme, season: Season, verdict: Verdict) -> Bool {
  opaque
  @verdict == verdict
    and @daybook.is_of(season.deliveries)
    and (@spans is none) == (scheme.dated_leaf is none)
    and if @spans is some(by_member) {
      every member in season.members {
        are_own_spans(by_member.get(member.id) else [], scheme, season, member)
      }
    }
}

pub fn Book.new(verdict: Verdict, spans: List<Suspension>?, deliveries: [Delivery]) -> Book {
  claim every scheme: Scheme {
    every season: Season {
      if deliveries == season.deliveries and suspensions.are_all_true(spans, scheme, season) {
        result.is_of(scheme, season, verdict)
      }
    }
  }

  Book {
    verdict,
    spans: spans.map(all => all.group_by(span => span.member)),
    daybook: Daybook(deliveries),
  }
}

// What the member's rows add up to.
pub fn Book.leaf_of(self, member: Findings) -> Leaf {
  claim leaf.is_all_of(result, member)
  claim every scheme: Scheme {
    every season: Season {
      every verdict: Verdict {
        every record in season.members {
          if @is_of(scheme, season, verdict)
              and can_list(member.id, member.standing, member.farms, scheme, season, record) {
            result.certified.units
              == if verdict is :keeps { rulebook.certified(scheme, season, record) } else { 0 }
          }
        }
      }
    }
  }

  rows = @rows_of(member.id, member.standing, member.farms)
  leaf.split(member, rows.sum(row => row.leaf.certified))
}

// Farm by farm, and each farm's by date.
pub fn Book.rows_of(self, member: Id, standing: Standing, farms: [FarmFindings]) -> List<Row> {
  claim every row in result { row.member == member and leaf.adds_up(row.leaf) }
  claim every scheme: Scheme {
    every season: Season {
      every verdict: Verdict {
        every record in season.members {
          if @is_of(scheme, season, verdict)
              and can_list(member, standing, farms, scheme, season, record) {
            are_rows_of(result, scheme, season, record, verdict)
          }
        }
      }
    }
  }

  terms = Terms {
    member,
    verdict: @verdict,
    standing,
    spans: @spans.map(by_member => by_member.get(member) else []),
    is_verified: farms.all(farm => farm.is_verified),
  }

  prove every scheme: Scheme {
    every season: Season {
      every verdict: Verdict {
        every record in season.members {
          if @is_of(scheme, season, verdict)
              and can_list(member, standing, farms, scheme, season, record) {
            terms.are_true_of(scheme, season, record)
              and terms.verdict == verdict
              and @daybook.is_of(season.deliveries)
          }
        }
      }
    }
  }

  rows = farms.flat_map(farm => farm_rows(terms, farm, @daybook.days(farm.farm.id)))
  spec pieces = farms.map(farm => farm_rows(terms, farm, @daybook.days(farm.farm.id)))
  prove rows == pieces.flat_map(piece => piece)
  prove every scheme: Scheme {
    every season: Season {
      every record: Member {
        if terms.are_true_of(scheme, season, record)
            and @daybook.is_of(season.deliveries)
            and can_list(member, standing, farms, scheme, season, record) {
          are_rows_of(rows, scheme, season, record, @verdict)
        }
      }
    }
  } by {
    prove every i, piece in pieces {
      are_rows_at(piece, record.farms[i], scheme, season, record, @verdict)
    } by {
      farm_rows_are_true(
        piece,
        terms,
        farms[i],
        @daybook.days(farms[i].farm.id),
        scheme,
        season,
        record,
        i,
      )
    }

    farms_add_up(pieces, scheme, season, record, @verdict)
  }

  rows
}

pub fn Book.outsider_rows(self, farm: Text) -> List<Row> {
  claim every row in result {
    row.member is none and row.leaf.certified == 0 and leaf.adds_up(row.leaf)
  }

  claim every scheme: Scheme {
    every season: Season {
      every verdict: Verdict {
        if @is_of(scheme, season, verdict) {
          result.sum(row => row.leaf.delivered.units) == rulebook.delivered(season.deliveries, farm)
        }
      }
    }
  }

  @daybook.days(farm).map(load => row_of(none, farm, load, 0, :unregistered))
}

// The terms on which one member sells.
data Terms {
  member: Id,
  verdict: Verdict,
  standing: Standing,
  spans: List<Suspension>?,
  is_verified: Bool,
}

fn Terms.is_suspended_on(self, date: Date) -> Bool {
  match @spans {
    some(spans) => spans.any(span => span.from <= date <= span.to)
    none => @standing is :suspended
  }
}

// Why none of the member's leaf of that day is certified, if that's so.
fn Terms.bar(self, date: Date) -> Reason? {
  claim (result is none) == @allow(epoch_day(date))

  if @verdict is not :keeps { return :group }
  if @is_suspended_on(date) { return :suspended }
  if @is_verified { none } else { :unverified }
}

// Each day's leaf uses up the farm's ceiling, whether or not it's certified.
fn farm_rows(terms: Terms, farm: FarmFindings, days: [Load]) -> List<Row> {
  claim result.size == days.size
    and every i, row in result { is_row_for(row, terms, farm, days, i) }

  var rows = List<Row>(), room = farm.plausible
  for i, load in days {
    invariant room.units == farm.plausible.units - used(farm, days[..i])

    plausible = min(load.kg, room)
    room -= plausible
    rows.push(match terms.bar(load.date) {
      some(reason) => row_of(terms.member, farm.farm.id, load, 0, reason)
      none => row_of(terms.member, farm.farm.id, load, plausible, :ceiling)
    })
  }

  rows
}

// `reason` is for the rest of the load, if there's any.
fn row_of(take member: Id?, farm: Str, load: Load, certified: Kg, reason: Reason) -> Row {
  Row {
    date: load.date,
    member,
    farm,
    leaf: Leaf { delivered: load.kg, certified, uncertified: load.kg - certified },
    reason: if certified < load.kg { reason } else { none },
  }
}
