// Short ways for tests to write schemes and records.
import time { Date }
import ../scheme { Criterion, Harvest, Hectares, Id, InspectorRules, Limits, Quota, Scheme }
import ../season { Audit, Delivery, Farm, Inspection, Kg, Member, Season }

// Only child labour can fail the group, and no sample is required, until a test says otherwise.
pub fn lenient_scheme() -> Scheme {
  Scheme {
    criteria: [
      Criterion { id: "records", consequence: :warns },
      Criterion { id: "gloves", consequence: :warns, counts_as_miss: false },
      Criterion { id: "pesticide", consequence: :suspends },
      Criterion { id: "child-labour", consequence: :fails_group },
    ],
    sample: Quota { at_least: 0 },
    harvest: Harvest { max_kg_per_hectare: 1000 },
    inspectors: InspectorRules { unreliable_at_members: 2 },
    limits: Limits {
      unreliable_inspectors: 99,
      missed_percent: 100,
      uninspected_percent: 100,
      overdelivering_percent: 100,
    },
  }
}

// Day 1 is the season's first.
pub fn day(number: Int) -> Date {
  Date.of(2025, 12, 31)?.plus_days(number) else panic("a test's days are near 2026")
}

pub fn farm(id: Id, hectares: Hectares = 1, kinds: List<Id> = []) -> Farm {
  Farm { id, hectares, kinds }
}

// Members A, B, C and so on. A has the one-hectare farm a, B has b, and so on.
pub fn season_of(member_count: Int) -> Season {
  members = "abcdefghij".char_list()[..member_count].map(letter => {
    Member { id: "{letter}".upper_ascii(), farms: [farm("{letter}")] }
  })

  Season {
    from: day(1),
    to: day(365),
    members,
    inspectors: ["ann", "ben"],
    deliveries: [],
    inspections: [],
    audits: [],
  }
}

pub fn delivery(farm_id: Id, kg: Kg) -> Delivery { Delivery { farm: farm_id, date: day(1), kg } }

pub fn inspection(farm_id: Id, on: Int, inspector: Id, lapses: List<Id> = []) -> Inspection {
  Inspection { farm: farm_id, date: day(on), inspector, lapses }
}

pub fn audit(farm_id: Id, on: Int, lapses: List<Id> = []) -> Audit {
  Audit { farm: farm_id, date: day(on), lapses }
}
