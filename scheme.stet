// The certification scheme's rules. Every threshold that a decision uses is supplied here.

pub module

import json { Json }

// Names a record. Ids are compared exactly as they're spelled.
pub type Id = Text where not it.is_blank(), "can't be blank"

// Writes an id that isn't listed so that a reader can see how it differs from one that is. Each
// character outside printable ASCII, and each space at either end, becomes its code point.
pub fn spell_out(id: Str) -> Text {
  start = id.size - id.trim_start_chars(" ").size
  end = id.trim_end_chars(" ").size
  var spelled = "", at = 0
  for char in id.chars {
    is_visible = char is ' '..='~' and start <= at < end
    spelled.add(if is_visible { "{char}" } else { "<U+{Int(char).hex(4).upper_ascii()}>" })
    at += char.utf8_size()
  }

  spelled
}

pub type Hundredths = Decimal(2)
pub type Percent = Hundredths where 0 <= it <= 100
pub type Area = Decimal(4)
pub type Hectares = Area where it > 0
pub type Days = Int where it >= 0

pub data Scheme {
  criteria: List<Criterion>,
  sample: Quota,  // How many of all the farms the auditor has to visit.
  kinds: List<Kind> = [],
  harvest: Harvest,
  inspectors: InspectorRules,
  limits: Limits,
  dated_leaf: DatedLeaf? = none,  // Without it, a member's standing covers the whole season's leaf.
}

pub Scheme is Json

pub data Criterion {
  id: Id,
  consequence: Consequence,
  // False for what can change from one day to the next, which an inspector can't be blamed for.
  counts_as_miss: Bool = true,
  wait_days: Days = 0,   // How long a dated suspension goes on after the lapse is closed.
  grace_days: Days = 0,  // A finding that's closed within this many days gives no dated suspension.
}

// What a lapse costs. A lapse that fails the group also suspends the member.
pub type Consequence = warns | suspends | fails_group

// A number of farms to visit. The largest of the three applies.
pub data Quota { at_least: Size, percent: Percent = 0, square_root: Bool = false }

// A farm is of a kind if it lists the kind's id, or is at least as large as `from_hectares`.
pub data Kind { id: Id, from_hectares: Hectares? = none, sample: Quota }

// The green leaf that a hectare can plausibly give in the season.
pub data Harvest { min_kg_per_hectare: Size = 0, max_kg_per_hectare: Size }
  where min_kg_per_hectare <= max_kg_per_hectare, "the minimum is above the maximum"

pub type Repeats = Int where it >= 2, "must be at least 2, since one miss isn't a repeat"

pub data InspectorRules {
  // An inspector who missed lapses of this many different members is unreliable.
  unreliable_at_members: Repeats,
  // A lapse that the auditor finds more than this long after an inspection isn't the inspector's
  // miss. It still counts toward `missed_percent`.
  compare_within_days: Size? = none,
}

// The group loses its certificate if it's over any of these. None has a default, because a scheme
// that left one out by mistake would quietly pass or fail groups.
pub data Limits {
  unreliable_inspectors: Size,
  missed_percent: Percent,          // of the audited members, those with a lapse that was missed
  uninspected_percent: Percent,     // of all members, those with a farm that no inspector visited
  overdelivering_percent: Percent,  // of all members, those with a farm above its ceiling
}

// A lapse suspends its member for a span of days, which starts this long before it was found.
pub data DatedLeaf { look_back_days: Days }

// The id has to be one of the scheme's, as `consistency.check` makes sure of a season's lapses.
internal fn Scheme.criterion(self, id: Str) -> read Criterion {
  @criteria.first_where(criterion => criterion.id == id) else panic("a lapse names a criterion")
}
