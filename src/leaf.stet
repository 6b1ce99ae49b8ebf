// Splits the delivered leaf into what may be sold as certified and what may not.
import json { Json }
import ./dossiers { Outsider }
import ../season { Kg }
import ./standing { Findings }
import ./verdict { Verdict }

pub data Leaf { delivered: Kg, certified: Kg, uncertified: Kg }

pub Leaf is Json

pub spec fn adds_up(leaf: Leaf) -> Bool {
  leaf.certified.units + leaf.uncertified.units == leaf.delivered.units
}

// It's all that the member's farms delivered, however that's split.
pub spec fn is_all_of(leaf: Leaf, member: Findings) -> Bool {
  adds_up(leaf) and leaf.delivered.units == member.farms.sum(farm => farm.delivered.units)
}

// What the member delivered, of which this much is certified.
pub fn split(member: Findings, certified: Kg) -> Leaf {
  claim is_all_of(result, member) and result.certified == certified

  delivered = member.farms.sum(farm => farm.delivered)
  Leaf { delivered, certified, uncertified: delivered - certified }
}

// Without `dated_leaf`, a member's standing decides for the whole season.
pub fn by_standing(member: Findings, verdict: Verdict) -> Leaf {
  claim is_all_of(result, member)
  claim result.certified.units
    == if verdict is :keeps and member.standing is :good | :warned {
      member.farms.sum(farm => farm.plausible.units)
    } else {
      0
    }

  may_sell = verdict is :keeps and member.standing.may_sell_certified
  split(member, if may_sell { member.farms.sum(farm => farm.plausible) } else { 0 })
}

// An outsider's leaf is never certified.
pub fn of_group(members: [Leaf], outsiders: [Outsider]) -> Leaf {
  claim if members.all(leaf => adds_up(leaf)) { adds_up(result) }
  claim result.certified.units == members.sum(leaf => leaf.certified.units)
  claim result.delivered.units
    == members.sum(leaf => leaf.delivered.units)
      + outsiders.sum(outsider => outsider.delivered.units)

  outside = outsiders.sum(outsider => outsider.delivered)
  Leaf {
    delivered: members.sum(leaf => leaf.delivered) + outside,
    certified: members.sum(leaf => leaf.certified),
    uncertified: members.sum(leaf => leaf.uncertified) + outside,
  }
}
