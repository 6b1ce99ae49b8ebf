// A small group's year under the example's scheme, which many tests start from.
import time { Date }
import ./fixtures { example_scheme, farm_ids, numbered_season }
import ../scheme { DatedLeaf, Days, Id, Scheme }
import ../season { Audit, Delivery, Inspection, Kg, Season }

pub fn on(month_and_day: Str) -> Date {
  Date.read("2026-{month_and_day}") else panic("it's a date")
}

pub fn monthly(farm_id: Id, kg: Kg) -> List<Delivery> {
  List.filled_by(12, i => Delivery { farm: farm_id, date: on("{(i + 1).zero_pad(2)}-15"), kg })
}

pub fn audited(farm_id: Id, date: Str, lapses: List<Id> = []) -> Audit {
  Audit { farm: farm_id, date: on(date), lapses }
}

pub fn inspected(farm_id: Id, date: Str, inspector: Id, lapses: List<Id> = []) -> Inspection {
  Inspection { farm: farm_id, date: on(date), inspector, lapses }
}

// Five farms deliver 500 kg a month. A passes them all, and the auditor passes the first three.
pub fn clean_year() -> Season {
  Season {
    ..numbered_season(5),
    inspectors: ["A", "B"],
    deliveries: farm_ids(5).flat_map(id => monthly(id, 500)),
    inspections: farm_ids(5).map(id => inspected(id, "05-04", "A")),
    audits: farm_ids(3).map(id => audited(id, "09-07")),
  }
}

pub fn forgiving(wait_days: Days = 0) -> Scheme {
  var scheme = Scheme { ..example_scheme(), dated_leaf: DatedLeaf { look_back_days: 30 } }
  scheme.criteria[2].grace_days = 14  // river-buffer
  scheme.criteria[2].wait_days = wait_days
  scheme
}

// A finds river-buffer at F4 on 4 May, and these inspections follow.
pub fn with_bare_river(later: List<Inspection>) -> Season {
  var season = clean_year()
  season.inspections[3].lapses = ["river-buffer"]
  season.inspections += later
  season
}
