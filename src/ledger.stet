// Lists every farm's leaf by day, for `certification.ledger_rows`.

part proofs/ledger

import ./consistency
import ./daily_leaf { Book, Row }
import ./dossiers { Outsider }
import ./leaf { Leaf }
import ./member_report { MemberReport }
import ./rulebook
import ../scheme { Id, Scheme }
import ../season { Delivery, Member, Season }
import ./suspensions { Suspension }
import ./verdict { Verdict }

pub spec fn add_up_to(rows: [Row], total: Leaf) -> Bool {
  rows.sum(row => row.leaf.delivered.units) == total.delivered.units
    and rows.sum(row => row.leaf.certified.units) == total.certified.units
    and rows.sum(row => row.leaf.uncertified.units) == total.uncertified.units
}

// The rows add up to the group's leaf, and each member's rows to that member's.
pub spec fn add_up_for_all(rows: [Row], total: Leaf, members: [MemberReport]) -> Bool {
  add_up_to(rows, total) and every member in members {
    add_up_to(rows.filter(row => row.member == member.id), member.leaf)
  }
}

pub spec fn are_all_true(rows: [Row], scheme: Scheme, season: Season, verdict: Verdict) -> Bool {
  every row in rows {
    leaf.adds_up(row.leaf)
      and (row.leaf.certified == 0 or season.members.any(member => row.member == member.id))
      and every member in season.members {
        if row.member == member.id { daily_leaf.is_true_of(row, scheme, season, member, verdict) }
      }
  }
}

// By date, and then in the report's order of members and outsiders.
pub fn compile(
  members: [MemberReport],
  outsiders: [Outsider],
  verdict: Verdict,
  spans: List<Suspension>?,
  deliveries: [Delivery],
) -> List<Row> {
  claim every scheme: Scheme {
    every season: Season {
      every total: Leaf {
        if deliveries == season.deliveries
            and suspensions.are_all_true(spans, scheme, season)
            and can_compile(members, outsiders, total, scheme, season, verdict) {
          add_up_for_all(result, total, members) and are_all_true(result, scheme, season, verdict)
        }
      }
    }
  }

  book = Book(verdict, spans, deliveries)
  own_rows = members.flat_map(member => book.rows_of(member.id, member.standing, member.farms))
  outside_rows = outsiders.flat_map(outsider => book.outsider_rows(outsider.farm))
  spec own = members.map(member => book.rows_of(member.id, member.standing, member.farms))
  spec outside = outsiders.map(outsider => book.outsider_rows(outsider.farm))
  proof flat_map_same(
    members,
    member => book.rows_of(member.id, member.standing, member.farms),
    own,
    piece => piece,
  )
  proof flat_map_same(
    outsiders,
    outsider => book.outsider_rows(outsider.farm),
    outside,
    piece => piece,
  )

  var rows = own_rows + outside_rows
  spec unsorted = rows
  rows.sort_by_int(row => row.date.day_number())
  prove every scheme: Scheme {
    every season: Season {
      every total: Leaf {
        if deliveries == season.deliveries
            and suspensions.are_all_true(spans, scheme, season)
            and can_compile(members, outsiders, total, scheme, season, verdict) {
          add_up_for_all(rows, total, members) and are_all_true(rows, scheme, season, verdict)
        }
      }
    }
  } by {
    pieces_add_up(own, outside, members, outsiders, total, scheme, season, verdict)
    order_is_ignored(rows, unsorted, members, total, scheme, season, verdict)
  }

  rows
}
