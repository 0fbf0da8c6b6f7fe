// Accepted dockets become collections, and each takes its own sample's result if that's usable.
import ./blending { Portion }
import ./records { Content, Docket, Quality, Sample }
import ./rules { Limits, Rules }
import ./screening { verdict }
import ./visits { are_visits }

pub type Test =
  | own(Quality)
  // The result, and the positions of the collections that it was worked out from.
  | borrowed(Quality, List<Size>)
  | missing

pub data Collection {
  // Where the docket is among those that were paired.
  position: Size,
  docket: Docket,
  // When its visit started.
  visit: Moment,
  // The sample that was matched with it, whether or not that gave a result.
  sample: Size?,
  test: Test,
}

pub fn Collection.quality(self) -> Quality? {
  match @test {
    :own(quality) | :borrowed(quality, _) => quality
    :missing => none
  }
}

pub fn Collection.is_same_visit(self, other: Collection) -> Bool {
  @visit == other.visit and @docket.farm == other.docket.farm
}

pub fn Collection.portion(self) -> Portion? {
  claim match @test {
    :own(quality) | :borrowed(quality, _) => result == Portion { liters: @docket.liters, quality }
    :missing => result is none
  }

  Portion { liters: @docket.liters, quality: try @quality() }
}

spec fn is_within(content: Content, limits: Limits) -> Bool {
  limits.low * 10 <= content.units <= limits.high * 10
}

spec fn is_believable(quality: Quality, rules: Rules) -> Bool {
  is_within(quality.fat, rules.fat) and is_within(quality.protein, rules.protein)
}

// A collection has a result of its own just when its sample has a believable one, and it's that
// one.
pub spec fn uses_its_sample(collection: Collection, samples: [Sample], rules: Rules) -> Bool {
  if collection.sample is some(s)
      and s < samples.size
      and samples[s].quality is some(found)
      and is_believable(found, rules) {
    collection.test == :own(found)
  } else {
    collection.test is not :own(_)
  }
}

pub fn accept(
  dockets: [Docket],
  visits: [Moment?],
  samples: [Sample],
  matches: [Size?],
  rules: Rules,
) -> List<Collection> {
  proved require are_visits(visits, dockets, rules) and matches.size == dockets.size
  proved require every found in matches {
    if found is some(s) { s < samples.size }
  }

  claim result.map(it => it.docket) == dockets.filter(it => verdict(it, rules) == :accepted)
  claim every it in result {
    it.position < dockets.size
      and it.docket == dockets[it.position]
      and it.visit == visits[it.position]
      and it.sample == matches[it.position]
  }

  claim every j in 0..result.size {
    every i in 0..j { result[i].position < result[j].position }
  }

  claim every it in result {
    it.test is not :borrowed(_, _) and uses_its_sample(it, samples, rules)
  }

  var collections = List<Collection>()
  for position, docket in dockets {
    visit = visits[position] else continue  // Just the accepted dockets are in visits.
    sample = matches[position]
    collections.push(Collection {
      position,
      docket,
      visit,
      sample,
      test: own_test(sample, samples, rules),
    })
  }

  collections
}

fn own_test(sample: Size?, samples: [Sample], rules: Rules) -> Test {
  if sample is some(s) and samples[s].quality is some(quality) and rules.believes(quality) {
    :own(quality)
  } else {
    :missing
  }
}

// For each tank whose bottle's sample went to another tank of its visit, its docket's position and
// that sample. A test that was made before the tank named the bottle isn't of its milk.
pub fn shared_bottles(collections: [Collection], samples: [Sample]) -> Map<Size, Size> {
  waiting = collections.filter(it => it.sample is none).group_by(it => copy it.docket.bottle)
  var shared = Map<Size, Size>()
  for matched in collections {
    s = matched.sample else continue
    for tank in waiting.get(matched.docket.bottle) else continue {
      if tank.is_same_visit(matched) and tank.docket.at <= samples[s].tested.earliest() {
        shared[tank.position] = s
      }
    }
  }

  shared
}
