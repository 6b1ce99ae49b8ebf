// Puts together what the report says of each member: their standing, their farms and their leaf.
import ./consistency
import ./daily_leaf { Book }
import ./leaf { Leaf }
import ./rulebook
import ../scheme { Id, Scheme }
import ../season { Delivery, Member, Season }
import ./standing { FarmFindings, Findings, Standing }
import ./suspensions { Suspension }
import ./verdict { Verdict }

pub data MemberReport {
  id: Id,
  name: Text,
  standing: Standing,
  leaf: Leaf,
  farms: List<FarmFindings>,
}

// The member has the standing that the records show, is credited with their own farms' leaf, and
// gets all that they've earned.
pub spec fn is_true_of(
  report: MemberReport,
  scheme: Scheme,
  season: Season,
  member: Member,
  group_verdict: Verdict,
) -> Bool {
  may_certify = group_verdict is :keeps and report.standing is :good | :warned
  report.id == member.id
    and report.name == member.name
    and report.standing == rulebook.standing_of(scheme, season, member)
    and standing.are_true_of(report.farms, scheme, season, member)
    and report.leaf.delivered.units
      == member.farms.sum(farm => rulebook.delivered(season.deliveries, farm.id))
    and report.leaf.certified.units
      == if group_verdict is :keeps and scheme.dated_leaf is not none {
        rulebook.certified(scheme, season, member)
      } else if may_certify {
        member.farms.sum(farm => rulebook.plausible(scheme, season, farm))
      } else {
        0
      }
}

pub spec fn are_all_true(
  reports: [MemberReport],
  scheme: Scheme,
  season: Season,
  group_verdict: Verdict,
) -> Bool {
  reports.size == season.members.size and every i, report in reports {
    is_true_of(report, scheme, season, season.members[i], group_verdict)
  }
}

// `spans` is none unless the scheme has `dated_leaf`.
//
// Going by the day would give the same weights without it too, as `days_make_the_season` proves,
// and the ledger always does. But that has to file and sort every delivery, where going by the
// standing needs only each farm's total. So the report goes by the day only when it has to.
pub fn list_all(
  members: [Findings],
  group_verdict: Verdict,
  spans: List<Suspension>?,
  deliveries: [Delivery],
) -> List<MemberReport> {
  claim result.size == members.size and every i, report in result {
    report.standing == members[i].standing
      and report.farms == members[i].farms
      and leaf.is_all_of(report.leaf, members[i])
  }

  claim every scheme: Scheme {
    every season: Season {
      if consistency.is_consistent(scheme, season)
          and standing.are_all_true(members, scheme, season)
          and suspensions.are_all_true(spans, scheme, season)
          and deliveries == season.deliveries {
        are_all_true(result, scheme, season, group_verdict)
      }
    }
  }

  if spans is none {
    return members.map(member => with_leaf(member, leaf.by_standing(member, group_verdict)))
  }

  book = Book(group_verdict, spans, deliveries)
  members.map(member => with_leaf(member, book.leaf_of(member)))
}

fn with_leaf(member: Findings, leaf: Leaf) -> MemberReport {
  MemberReport {
    id: member.id,
    name: member.name,
    standing: member.standing,
    leaf,
    farms: member.farms,
  }
}
