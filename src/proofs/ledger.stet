// Terms and lemmas that lead from each member's rows to the totals of the whole ledger.
part of ledger

// The report has the member's leaf as the rules for each day give it.
pub spec fn can_total(
  report: MemberReport,
  scheme: Scheme,
  season: Season,
  member: Member,
  verdict: Verdict,
) -> Bool {
  daily_leaf.can_list(report.id, report.standing, report.farms, scheme, season, member)
    and leaf.adds_up(report.leaf)
    and report.leaf.delivered.units
      == member.farms.sum(farm => rulebook.delivered(season.deliveries, farm.id))
    and report.leaf.certified.units
      == if verdict is :keeps { rulebook.certified(scheme, season, member) } else { 0 }
}

// These are the members and the outsiders of the season's report, whose leaf comes to `total`.
pub spec fn can_compile(
  members: [MemberReport],
  outsiders: [Outsider],
  total: Leaf,
  scheme: Scheme,
  season: Season,
  verdict: Verdict,
) -> Bool {
  consistency.is_consistent(scheme, season)
    and dossiers.are_weighed(outsiders, season)
    and leaf.adds_up(total)
    and total.certified.units == members.sum(member => member.leaf.certified.units)
    and total.delivered.units
      == members.sum(member => member.leaf.delivered.units)
        + outsiders.sum(outsider => outsider.delivered.units)
    and members.size == season.members.size
    and every i, member in members {
      can_total(member, scheme, season, season.members[i], verdict)
    }
}

proof fn uncertified_is_the_rest(rows: [Row]) {
  require every row in rows { leaf.adds_up(row.leaf) }

  claim rows.sum(row => row.leaf.uncertified.units)
    == rows.sum(row => row.leaf.delivered.units) - rows.sum(row => row.leaf.certified.units)
}

// Only one piece has rows of this member's.
proof fn only_own_piece(pieces: [List<Row>], at: Int, member: Id) {
  require 0 <= at < pieces.size
  require every i, piece in pieces {
    every row in piece { (row.member == member) == (i == at) }
  }

  spec before = pieces[..at].flat_map(piece => piece)
  spec after = pieces[at + 1..].flat_map(piece => piece)

  claim pieces.flat_map(piece => piece).filter(row => row.member == member) == pieces[at]

  prove pieces.flat_map(piece => piece) == before + pieces[at] + after
  prove before.filter(row => row.member == member).size == 0
  prove after.filter(row => row.member == member).size == 0
}

// `own` has each member's rows, and `outside` each outsider's, in the report's order.
proof fn pieces_add_up(
  own: [List<Row>],
  outside: [List<Row>],
  members: [MemberReport],
  outsiders: [Outsider],
  total: Leaf,
  scheme: Scheme,
  season: Season,
  verdict: Verdict,
) {
  require can_compile(members, outsiders, total, scheme, season, verdict)
  require own.size == members.size, outside.size == outsiders.size
  require every i, piece in own {
    daily_leaf.are_rows_of(piece, scheme, season, season.members[i], verdict)
      and every row in piece {
        row.member == season.members[i].id and leaf.adds_up(row.leaf)
      }
  }

  require every i, piece in outside {
    piece.sum(row => row.leaf.delivered.units) == outsiders[i].delivered.units
      and every row in piece {
        row.member is none and row.leaf.certified == 0 and leaf.adds_up(row.leaf)
      }
  }

  spec members_rows = own.flat_map(piece => piece)
  spec outsiders_rows = outside.flat_map(piece => piece)
  spec rows = members_rows + outsiders_rows

  claim add_up_for_all(rows, total, members)
  claim are_all_true(rows, scheme, season, verdict)

  prove season.members.all_distinct(member => member.id)
  prove every i, piece in own { add_up_to(piece, members[i].leaf) }

  prove every row in outsiders_rows { row.member is none and row.leaf.certified == 0 }
  prove every i, member in members { rows.filter(row => row.member == member.id) == own[i] } by {
    only_own_piece(own, i, member.id)
    prove outsiders_rows.filter(row => row.member == member.id).size == 0
  }

  sum_by_pieces(members_rows, own, row => row.leaf.delivered.units)
  sum_by_pieces(members_rows, own, row => row.leaf.certified.units)
  sum_by_pieces(outsiders_rows, outside, row => row.leaf.delivered.units)
  prove members_rows.sum(row => row.leaf.delivered.units)
    == members.sum(member => member.leaf.delivered.units)
  prove members_rows.sum(row => row.leaf.certified.units)
    == members.sum(member => member.leaf.certified.units)
  prove outsiders_rows.sum(row => row.leaf.certified.units) == 0
  uncertified_is_the_rest(rows)
}

proof fn order_is_ignored(
  sorted: [Row],
  rows: [Row],
  members: [MemberReport],
  total: Leaf,
  scheme: Scheme,
  season: Season,
  verdict: Verdict,
) {
  require is_permutation(sorted, rows)
  require add_up_for_all(rows, total, members), are_all_true(rows, scheme, season, verdict)

  claim add_up_for_all(sorted, total, members)
  claim are_all_true(sorted, scheme, season, verdict)

  prove every member in members {
    is_permutation(
      sorted.filter(row => row.member == member.id),
      rows.filter(row => row.member == member.id),
    )
  }
}
