// Short ways for tests to write schemes and records.
import json
import time { Date }
import ../scheme {
  Criterion, DatedLeaf, Days, Harvest, Hectares, Id, InspectorRules, Limits, Quota, Scheme,
}
import ../season { Audit, Delivery, Farm, Inspection, Kg, Member, Season }

// Only child labour can fail the group, and no sample is required, until a test says otherwise.
pub fn lenient_scheme() -> Scheme {
  Scheme {
    criteria: [
      Criterion { id: "records", consequence: :warns },
      Criterion { id: "gloves", consequence: :warns, counts_as_miss: false },
      Criterion { id: "pesticide", consequence: :suspends },
      Criterion { id: "child-labour", consequence: :fails_group },
    ],
    sample: Quota { at_least: 0 },
    harvest: Harvest { max_kg_per_hectare: 1000 },
    inspectors: InspectorRules { unreliable_at_members: 2 },
    limits: Limits {
      unreliable_inspectors: 99,
      missed_percent: 100,
      uninspected_percent: 100,
      overdelivering_percent: 100,
    },
  }
}

const example_scheme_json: Str = embed "../example/scheme.json"

pub fn example_scheme() -> Scheme {
  json.decode_strict<Scheme>(example_scheme_json) catch _ { panic("the example is a scheme") }
}

// To change the criterion, write `criterion_of(edit scheme, "pesticide").wait_days = 1`.
pub fn criterion_of(scheme: Scheme, id: Str) -> edit Criterion {
  scheme.criteria.first_where(criterion => criterion.id == id) else panic("the scheme lists it")
}

// The scheme with `dated_leaf`, and with this wait and grace on one of its criteria.
pub fn dated(
  take scheme: Scheme,
  id: Str,
  look_back_days: Days = 30,
  wait_days: Days = 0,
  grace_days: Days = 0,
) -> Scheme {
  scheme.dated_leaf = DatedLeaf { look_back_days }
  criterion_of(edit scheme, id).wait_days = wait_days
  criterion_of(edit scheme, id).grace_days = grace_days
  scheme
}

// The example's scheme with a month's look-back, and a fortnight's grace or wait.
pub fn forgiving() -> Scheme { dated(example_scheme(), "river-buffer", grace_days: 14) }
pub fn waiting() -> Scheme { dated(example_scheme(), "banned-pesticide", wait_days: 14) }

// A test gives a day by its number in the season, which is 2026. Day 1 is 1 January.
pub fn day(number: Int) -> Date {
  Date.of(2025, 12, 31)?.plus_days(number) else panic("a test's days are near 2026")
}

// The number of a day such as "05-04", for a test in which the calendar matters.
pub fn on(month_and_day: Str) -> Int {
  time.days_between(day(0), Date.read("2026-{month_and_day}") else panic("it's a date"))
}

pub fn farm(id: Id, hectares: Hectares = 1, kinds: List<Id> = []) -> Farm {
  Farm { id, hectares, kinds }
}

// Members A, B, C and so on. A has the one-hectare farm a, B has b, and so on.
pub fn season_of(member_count: Int) -> Season {
  members = "abcdefghij".char_list()[..member_count].map(letter => {
    Member { id: "{letter}".upper_ascii(), farms: [farm("{letter}")] }
  })

  Season {
    from: day(1),
    to: day(365),
    members,
    inspectors: ["ann", "ben"],
    deliveries: [],
    inspections: [],
    audits: [],
  }
}

pub fn delivery(farm_id: Id, kg: Kg, when: Int = 1) -> Delivery {
  Delivery { farm: farm_id, date: day(when), kg }
}

// A delivery on the 15th of every month.
pub fn monthly(farm_id: Id, kg: Kg) -> List<Delivery> {
  List.filled_by(12, i => delivery(farm_id, kg, on("{(i + 1).zero_pad(2)}-15")))
}

pub fn inspection(farm_id: Id, when: Int, inspector: Id, lapses: List<Id> = []) -> Inspection {
  Inspection { farm: farm_id, date: day(when), inspector, lapses }
}

pub fn audit(farm_id: Id, when: Int, lapses: List<Id> = []) -> Audit {
  Audit { farm: farm_id, date: day(when), lapses }
}

// F1, F2 and so on.
pub fn farm_ids(count: Int) -> List<Id> { List.filled_by(count, i => "F{i + 1}") }

// Members M1, M2 and so on, with inspectors A, B and C. M1 has the half-hectare farm F1, and so on,
// and each farm has delivered 2,000 kg.
pub fn numbered_season(member_count: Int) -> Season {
  ids = farm_ids(member_count)
  Season {
    ..season_of(0),
    members: List.filled_by(member_count, i => Member {
      id: "M{i + 1}",
      farms: [farm(ids[i], 0.5)],
    }),
    inspectors: ["A", "B", "C"],
    deliveries: ids.map(id => delivery(id, 2000, on("06-01"))),
  }
}

// Five farms deliver 500 kg a month. A passes them all, and the auditor passes the first three.
pub fn clean_year() -> Season {
  Season {
    ..numbered_season(5),
    inspectors: ["A", "B"],
    deliveries: farm_ids(5).flat_map(id => monthly(id, 500)),
    inspections: farm_ids(5).map(id => inspection(id, on("05-04"), "A")),
    audits: farm_ids(3).map(id => audit(id, on("09-07"))),
  }
}

// A finds river-buffer at F4 on 4 May, and these inspections follow.
pub fn with_bare_river(later: List<Inspection>) -> Season {
  var season = clean_year()
  season.inspections[3].lapses = ["river-buffer"]
  season.inspections += later
  season
}
