// Splits the delivered leaf into what may be sold as certified and what may not.
import json { Json }
import ./dossiers { Outsider }
import ./ledger { Book }
import ./rulebook
import ../scheme { Scheme }
import ../season { Kg, Season }
import ./standing { Findings }
import ./verdict { Verdict }

pub data Leaf { delivered: Kg, certified: Kg, uncertified: Kg }

pub Leaf is Json

pub spec fn adds_up(leaf: Leaf) -> Bool {
  leaf.certified.units + leaf.uncertified.units == leaf.delivered.units
}

// `book` is given if leaf is certified by the day of its delivery.
pub fn of_member(member: Findings, verdict: Verdict, book: Book?) -> Leaf {
  claim adds_up(result)
  claim result.delivered.units == member.farms.sum(farm => farm.delivered.units)
  claim if book is none {
    result.certified.units
      == if verdict is :keeps and member.standing is :good | :warned {
        member.farms.sum(farm => farm.plausible.units)
      } else {
        0
      }
  }

  claim every scheme: Scheme {
    every season: Season {
      every record in season.members {
        if book is some(by_day)
            and by_day.is_of(scheme, season, verdict)
            and ledger.can_list(member.id, member.standing, member.farms, scheme, season, record) {
          result.certified.units
            == if verdict is :keeps { rulebook.certified(scheme, season, record) } else { 0 }
        }
      }
    }
  }

  delivered = member.farms.sum(farm => farm.delivered)
  certified: Kg = if book is some(by_day) {
    by_day.rows_of(member.id, member.standing, member.farms).sum(row => row.leaf.certified)
  } else if verdict is :keeps and member.standing.may_sell_certified {
    member.farms.sum(farm => farm.plausible)
  } else {
    0
  }

  Leaf { delivered, certified, uncertified: delivered - certified }
}

// An outsider's leaf is never certified.
pub fn of_group(members: [Leaf], outsiders: [Outsider]) -> Leaf {
  claim if members.all(leaf => adds_up(leaf)) { adds_up(result) }
  claim result.certified.units == members.sum(leaf => leaf.certified.units)
  claim result.delivered.units
    == members.sum(leaf => leaf.delivered.units)
      + outsiders.sum(outsider => outsider.delivered.units)

  outside = outsiders.sum(outsider => outsider.delivered)
  Leaf {
    delivered: members.sum(leaf => leaf.delivered) + outside,
    certified: members.sum(leaf => leaf.certified),
    uncertified: members.sum(leaf => leaf.uncertified) + outside,
  }
}
