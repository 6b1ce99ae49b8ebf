// Splits the delivered leaf into what may be sold as certified and what may not.
import json { Json }
import ./dossiers { Outsider }
import ../season { Kg }
import ./standing { Findings }
import ./verdict { Verdict }

pub data Leaf { delivered: Kg, certified: Kg, uncertified: Kg }

pub Leaf is Json

pub spec fn adds_up(leaf: Leaf) -> Bool {
  leaf.certified.units + leaf.uncertified.units == leaf.delivered.units
}

pub fn of_member(member: Findings, verdict: Verdict) -> Leaf {
  claim adds_up(result)
  claim result.delivered.units == member.farms.sum(farm => farm.delivered.units)
  claim result.certified.units
    == if verdict is :keeps and member.standing is :good | :warned {
      member.farms.sum(farm => farm.plausible.units)
    } else {
      0
    }

  delivered = member.farms.sum(farm => farm.delivered)
  may_certify = verdict is :keeps and member.standing.may_sell_certified
  certified = if may_certify { member.farms.sum(farm => farm.plausible) } else { 0 }
  Leaf { delivered, certified, uncertified: delivered - certified }
}

// An outsider's leaf is never certified.
pub fn of_group(members: [Leaf], outsiders: [Outsider]) -> Leaf {
  claim if members.all(leaf => adds_up(leaf)) { adds_up(result) }
  claim result.certified.units == members.sum(leaf => leaf.certified.units)
  claim result.delivered.units
    == members.sum(leaf => leaf.delivered.units)
      + outsiders.sum(outsider => outsider.delivered.units)

  outside = outsiders.sum(outsider => outsider.delivered)
  Leaf {
    delivered: members.sum(leaf => leaf.delivered) + outside,
    certified: members.sum(leaf => leaf.certified),
    uncertified: members.sum(leaf => leaf.uncertified) + outside,
  }
}
