// Short ways for tests to write schemes and records.
import json
import time { Date }
import ../scheme {
  Criterion, DatedLeaf, Days, Harvest, Hectares, Id, InspectorRules, Limits, Quota, Scheme,
}
import ../season { Audit, Delivery, Farm, Inspection, Kg, Member, Season }

// Only child labour can fail the group, and no sample is required, until a test says otherwise.
pub fn lenient_scheme() -> Scheme {
  Scheme {
    criteria: [
      Criterion { id: "records", consequence: :warns },
      Criterion { id: "gloves", consequence: :warns, counts_as_miss: false },
      Criterion { id: "pesticide", consequence: :suspends },
      Criterion { id: "child-labour", consequence: :fails_group },
    ],
    sample: Quota { at_least: 0 },
    harvest: Harvest { max_kg_per_hectare: 1000 },
    inspectors: InspectorRules { unreliable_at_members: 2 },
    limits: Limits {
      unreliable_inspectors: 99,
      missed_percent: 100,
      uninspected_percent: 100,
      overdelivering_percent: 100,
    },
  }
}

// The same with `dated_leaf`, and a wait on pesticide.
pub fn dated_scheme(look_back_days: Days, wait_days: Days) -> Scheme {
  var scheme = Scheme { ..lenient_scheme(), dated_leaf: DatedLeaf { look_back_days } }
  scheme.criteria[2].wait_days = wait_days
  scheme
}

// Day 1 is the season's first.
pub fn day(number: Int) -> Date {
  Date.of(2025, 12, 31)?.plus_days(number) else panic("a test's days are near 2026")
}

pub fn farm(id: Id, hectares: Hectares = 1, kinds: List<Id> = []) -> Farm {
  Farm { id, hectares, kinds }
}

// Members A, B, C and so on. A has the one-hectare farm a, B has b, and so on.
pub fn season_of(member_count: Int) -> Season {
  members = "abcdefghij".char_list()[..member_count].map(letter => {
    Member { id: "{letter}".upper_ascii(), farms: [farm("{letter}")] }
  })

  Season {
    from: day(1),
    to: day(365),
    members,
    inspectors: ["ann", "ben"],
    deliveries: [],
    inspections: [],
    audits: [],
  }
}

pub fn delivery(farm_id: Id, kg: Kg) -> Delivery { Delivery { farm: farm_id, date: day(1), kg } }

pub fn inspection(farm_id: Id, on: Int, inspector: Id, lapses: List<Id> = []) -> Inspection {
  Inspection { farm: farm_id, date: day(on), inspector, lapses }
}

pub fn audit(farm_id: Id, on: Int, lapses: List<Id> = []) -> Audit {
  Audit { farm: farm_id, date: day(on), lapses }
}

const example_scheme_json: Str = embed "../example/scheme.json"

pub fn example_scheme() -> Scheme {
  json.decode_strict<Scheme>(example_scheme_json) catch _ { panic("the example is a scheme") }
}

pub const january_15 = 15
pub const may_4 = 124
pub const june_1 = 152
pub const september_7 = 250
pub const september_8 = 251
pub const october_19 = 292

// F1, F2 and so on.
pub fn farm_ids(count: Int) -> List<Id> { List.filled_by(count, i => "F{i + 1}") }

// Members M1, M2 and so on, with inspectors A, B and C. M1 has the half-hectare farm F1, and so on,
// and each farm has delivered 2,000 kg.
pub fn numbered_season(member_count: Int) -> Season {
  ids = farm_ids(member_count)
  Season {
    ..season_of(0),
    members: List.filled_by(member_count, i => Member {
      id: "M{i + 1}",
      farms: [farm(ids[i], 0.5)],
    }),
    inspectors: ["A", "B", "C"],
    deliveries: ids.map(id => Delivery { farm: id, date: day(june_1), kg: 2000 }),
  }
}
