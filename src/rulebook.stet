// The rules of NOTES.md, stated of a season's records as they're supplied. `assess` is proved to
// follow them. None of this runs, and it must call none of the code that it judges.
import ./scheme { Scheme }
import ./season { Audit, Delivery, Farm, Inspection, Member, Season }

// Leaf. Weights are in hundredths of a kilogram, and areas in ten-thousandths of a hectare.

pub spec fn delivered(deliveries: [Delivery], farm: Text) -> Int {
  deliveries.sum(delivery => if delivery.farm == farm { delivery.kg.units } else { 0 })
}

pub spec fn ceiling(scheme: Scheme, farm: Farm) -> Int {
  farm.hectares.units * scheme.harvest.max_kg_per_hectare / 100
}

pub spec fn plausible(scheme: Scheme, season: Season, farm: Farm) -> Int {
  min(delivered(season.deliveries, farm.id), ceiling(scheme, farm))
}
