// Compares what a farm delivered with what its land could plausibly grow.
import ../scheme { Harvest, Hectares }
import ../season { Kg }

// Too much suggests leaf from elsewhere. Too little suggests an overstated area, or sales
// elsewhere.
pub type Yield = plausible | too_high | too_low

// Weights are in hundredths of a kilogram, and areas in ten-thousandths of a hectare.
pub spec fn could_grow(rules: Harvest, hectares: Hectares, hundredths: Int) -> Bool {
  hundredths * 100 <= hectares.units * rules.max_kg_per_hectare
}

pub fn judge(rules: Harvest, hectares: Hectares, delivered: Kg) -> Yield {
  claim (result is :too_high) == not could_grow(rules, hectares, delivered.units)
  claim (result is :too_low) == (delivered.units * 100 < hectares.units * rules.min_kg_per_hectare)

  weight = i128(delivered.units) * 100
  if weight > crop(hectares, rules.max_kg_per_hectare) { return :too_high }
  if weight < crop(hectares, rules.min_kg_per_hectare) { return :too_low }
  :plausible
}

// As much of the delivered leaf as the farm could have grown.
pub fn plausible_part(rules: Harvest, hectares: Hectares, delivered: Kg) -> Kg {
  claim result <= delivered and could_grow(rules, hectares, result.units)
  claim result == delivered or not could_grow(rules, hectares, result.units + 1)

  ceiling = crop(hectares, rules.max_kg_per_hectare) / 100
  if ceiling < delivered.units { Kg.units(Int(ceiling)) } else { delivered }
}

// In ten-thousandths of a kilogram, so that nothing is rounded.
fn crop(hectares: Hectares, kg_per_hectare: Size) -> i128 {
  i128(hectares.units) * i128(kg_per_hectare)
}
