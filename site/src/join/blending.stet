// Averages that are weighted by volume, as if the milk had been poured into one vat.
import ./records { Content, Quality, Volume }

pub data Portion { liters: Volume, quality: Quality }

// Whether `average` is the weighted average of `content`, to the nearest hundredth. Halves go up.
pub spec fn is_average(
  average: Content,
  portions: [Portion],
  content: fn(Quality) -> Content,
) -> Bool {
  volume = portions.sum(it => it.liters.units)
  solids = portions.sum(it => it.liters.units * content(it.quality).units)
  -volume <= 2 * (solids - average.units * volume) < volume
}

// Returns none if there's no milk.
pub fn blend(portions: [Portion]) -> Quality? {
  claim (result is none) == (portions.sum(it => it.liters.units) == 0)
  claim if result is some(quality) {
    is_average(quality.fat, portions, it => it.fat)
      and is_average(quality.protein, portions, it => it.protein)
  }

  volume = portions.sum(it => it.liters.units)
  if volume == 0 { return none }

  fat = portions.sum(it => it.liters.units * it.quality.fat.units)
  protein = portions.sum(it => it.liters.units * it.quality.protein.units)
  Quality { fat: share(fat, volume), protein: share(protein, volume) }
}

fn share(solids: Int, volume: Int) -> Content {
  Content.units((2 * solids + volume) / (2 * volume))
}
