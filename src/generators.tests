// Builds schemes and seasons from the small values that Stet generates for a test.
import time { Date }
import ./fixtures {
  audit, criterion_of, day, delivery, farm, inspection, lenient_scheme, season_of,
}
import ../scheme { DatedLeaf, Hundredths, Id, Kind, Limits, Percent, Quota, Scheme }
import ../season { Member, Season }

// There are few farms and days, so that visits often meet.
pub type Plot = a | a2 | b | c
pub type Inspector = ann | ben
pub type Day = Int where 1 <= it <= 4
pub type Quarters = Int where 0 <= it <= 4
pub type Few = Int where 0 <= it <= 2
pub type Threshold = Int where 2 <= it <= 3
pub type Weight = Hundredths where 0 <= it <= 1200

pub data Seen { records: Bool, gloves: Bool, pesticide: Bool }

pub type Event =
  | inspected(Plot, Day, Inspector, Seen)
  | audited(Plot, Day, Seen)
  | delivered(Plot?, Weight)
  | overlooked(Plot, Inspector)  // A miss takes two visits, and repeats would be rare without this.

pub data Rules {
  is_pesticide_fatal: Bool,
  sample_at_least: Few,
  has_square_root: Bool,
  new_share: Quarters,
  large_at_least: Few,
  has_minimum_harvest: Bool,  // With one, most farms are in doubt for having delivered nothing.
  compare_within_days: Few?,
  unreliable_at_members: Threshold,
  unreliable_inspectors: Few,
  missed: Quarters,
  uninspected: Quarters,
  overdelivering: Quarters,
}

fn percent(quarters: Quarters) -> Percent { Percent.units(quarters * 2500) }

pub fn scheme_with(rules: Rules) -> Scheme {
  var scheme = lenient_scheme()
  if rules.is_pesticide_fatal {
    criterion_of(edit scheme, "pesticide").consequence = :fails_group
  }

  scheme.sample = Quota { at_least: rules.sample_at_least, square_root: rules.has_square_root }
  scheme.kinds = [
    Kind { id: "new", sample: Quota { at_least: 0, percent: percent(rules.new_share) } },
    Kind { id: "large", from_hectares: 1, sample: Quota { at_least: rules.large_at_least } },
  ]
  if rules.has_minimum_harvest { scheme.harvest.min_kg_per_hectare = 1 }
  scheme.inspectors.compare_within_days = rules.compare_within_days.map(days => Size(days))
  scheme.inspectors.unreliable_at_members = rules.unreliable_at_members
  scheme.limits = Limits {
    unreliable_inspectors: rules.unreliable_inspectors,
    missed_percent: percent(4 - rules.missed),
    uninspected_percent: percent(4 - rules.uninspected),
    overdelivering_percent: percent(4 - rules.overdelivering),
  }

  scheme
}

fn lapses_in(seen: Seen) -> List<Id> {
  var lapses = List<Id>()
  if seen.records { lapses.push("records") }
  if seen.gloves { lapses.push("gloves") }
  if seen.pesticide { lapses.push("pesticide") }
  lapses
}

pub fn season_with(events: [Event]) -> Season {
  var season = season_of(3)
  season.members[0].farms.push(farm("a2", 0.25, ["new"]))
  season.members[1].name = "Wanjiru"
  season.members[1].farms[0].kinds = ["new"]
  season.members[2].farms[0].hectares = 0.5
  for event in events {
    match event {
      :inspected(plot, on, who, seen) =>
        season.inspections.push(inspection(plot.name, on, who.name, lapses_in(seen)))
      :audited(plot, on, seen) => season.audits.push(audit(plot.name, on, lapses_in(seen)))
      :delivered(plot, kg) => season.deliveries.push(delivery(plot?.name else "outsider", kg))
      :overlooked(plot, who) => {
        season.inspections.push(inspection(plot.name, 2, who.name))
        season.audits.push(audit(plot.name, 2, ["records"]))
      }
    }
  }

  season
}

// The events have too few farms for many to tie for a place in the sample, so this draws a longer
// register.
pub data Holding {
  has_same_owner: Bool,  // as the farm before it
  is_new: Bool,
  is_large: Bool,
  inspected: (Day, Inspector),
  inspected_again: (Day, Inspector)?,
  condition: Condition,
}

pub type Condition = passed | audited | lapsed | uninspected
pub type Register = List<Holding> where 1 <= it.size <= 10
pub type SampleSize = Int where 0 <= it <= 10

pub fn season_from(register: Register) -> Season {
  var season = Season { ..season_of(0), inspectors: ["ben", "ann"] }
  for i, holding in register {
    id: Id = "F{i + 1}"
    plot =
      farm(id, if holding.is_large { 1 } else { 0.5 }, if holding.is_new { ["new"] } else { [] })
    if holding.has_same_owner and edit season.members.last() is some(owner) {
      owner.farms.push(plot)
    } else {
      season.members.push(Member { id: "M{i + 1}", farms: [plot] })
    }

    if holding.condition is :uninspected { continue }
    if holding.condition is :audited { season.audits.push(audit(id, 2)) }
    lapses: List<Id> = if holding.condition is :lapsed { ["records"] } else { [] }
    season.inspections.push(inspection(id, holding.inspected.0, holding.inspected.1.name, lapses))
    if holding.inspected_again is some((on, who)) {
      season.inspections.push(inspection(id, on, who.name))
    }
  }

  season
}

// Spans need more days than the events have, so each event is moved within a season of 12.
pub type Shift = Int where 0 <= it <= 11
pub type Moved = List<(Event, Shift)> where it.size <= 30

pub data Dating {
  look_back: Quarters,
  pesticide_wait: Few,
  records_wait: Few?,  // With one, that lapse suspends too.
  pesticide_grace: Quarters,
  records_grace: Shift,
  is_lenient: Bool,  // Otherwise few groups would keep their certificate.
}

fn moved(date: Date, shift: Shift) -> Date { day((date.day - 1 + shift) % 12 + 1) }

pub fn short_season(events: Moved) -> Season {
  var season = Season { ..season_with([]), to: day(12) }
  for (event, shift) in events {
    var records = season_with([event])
    for edit visit in records.inspections { visit.date = moved(visit.date, shift) }
    for edit visit in records.audits { visit.date = moved(visit.date, shift) }
    for edit load in records.deliveries { load.date = moved(load.date, shift) }
    season.inspections += records.inspections
    season.audits += records.audits
    season.deliveries += records.deliveries
  }

  season
}

pub fn dated_with(rules: Rules, dating: Dating) -> Scheme {
  var scheme = scheme_with(rules)
  if dating.is_lenient {
    scheme = Scheme { ..lenient_scheme(), kinds: scheme.kinds }
    for edit kind in scheme.kinds { kind.sample = Quota { at_least: 0 } }
  }

  scheme.dated_leaf = DatedLeaf { look_back_days: dating.look_back }
  edit pesticide = criterion_of(edit scheme, "pesticide")
  if pesticide.consequence == :suspends {
    pesticide.wait_days = dating.pesticide_wait
    pesticide.grace_days = dating.pesticide_grace
  }

  if dating.records_wait is some(wait_days) {
    edit records = criterion_of(edit scheme, "records")
    records.consequence = :suspends
    records.wait_days = wait_days
    records.grace_days = dating.records_grace
  }

  scheme
}
