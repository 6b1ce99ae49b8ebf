// One season of a cooperative's records, as they're supplied.

pub module

import json { Json }
import time { Date }
import ./scheme { Hectares, Hundredths, Id }

pub type Kg = Hundredths where it >= 0

pub data Season {
  from: Date,
  to: Date,  // The last day, which is part of the season.
  members: List<Member>,
  inspectors: List<Id>,
  deliveries: List<Delivery>,
  inspections: List<Inspection>,
  audits: List<Audit>,
} where from <= to, "the season ends before it starts"

pub Season is Json

// All the farms, as claims name them.
pub spec fn Season.register(self) -> [Farm] { @members.flat_map(member => member.farms) }

pub fn Season.farms(self) -> List<Farm> {
  claim result == @register()

  @members.flat_map(member => member.farms)
}

pub data Member { id: Id, name: Text = "", farms: List<Farm> }
  where not farms.is_empty(), "a member needs a farm"

pub data Farm { id: Id, hectares: Hectares, kinds: List<Id> = [] }
pub data Delivery { farm: Id, date: Date, kg: Kg }

// A visit by one of the cooperative's own inspectors. `lapses` names each criterion that the farm
// didn't meet, and it met all the others.
pub data Inspection { farm: Id, date: Date, inspector: Id, lapses: List<Id> }

// A visit by the outside auditor.
pub data Audit { farm: Id, date: Date, lapses: List<Id> }
