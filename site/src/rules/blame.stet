// Works out which kind of light makes the frame grainy. This needs no timings.
import ./layers { Grain, Layer, Reach }

pub data Match { layer: Layer, grain: Grain, reach: Reach }

// A layer's part in the square of the frame's grain. It's a whole number, so that ties are exact.
pub fn Match.weight(self) -> Int {
  claim result == @grain.percent.power(2) * @reach.percent
  claim (result > 0) == (@grain != :clean)

  @grain.percent * @grain.percent * @reach.percent
}

// The percent of the frame's noise that comes from one of its layers.
pub fn share(one: Match, matches: [Match]) -> F64 {
  if one.weight() == 0 { return 0.0 }
  100.0 * F64(one.weight()) / F64(matches.sum(it => it.weight()))
}

// The layer that adds the most noise, and any that tie with it.
pub fn culprits(matches: [Match]) -> List<Match> {
  claim result.is_empty() == matches.all(it => it.grain == :clean)
  claim every culprit in result {
    culprit.grain != :clean and matches.all(it => it.weight() <= culprit.weight())
  }

  // It names only layers that were matched, and leaves out none that ties for the worst.
  claim every culprit in result { matches.has(culprit) }
  claim every one in matches {
    if one.grain != :clean and matches.all(it => it.weight() <= one.weight()) { result.has(one) }
  }

  worst = matches.max_by(it => it.weight()) else return []
  matches.filter(it => it.grain != :clean and it.weight() == worst.weight())
}

const fog = Match { layer: :fog, grain: :mild, reach: :all_over }
const glass = Match { layer: :glass, grain: :heavy, reach: :tenth }
const bounce = Match { layer: :bounce, grain: :coarse, reach: :quarter }
const direct = Match { layer: :direct, grain: :clean, reach: :all_over }

test "mild grain everywhere outweighs heavy grain in one corner" {
  expect culprits([glass, fog, direct]) == [fog]
  expect share(fog, [glass, fog, direct]).is_near(58.44, 0.01)
}

test "layers that tie share the blame" { expect culprits([fog, glass, bounce]) == [fog, bounce] }

test "a clean frame has no culprit" {
  expect culprits([direct]).is_empty() and share(direct, [direct]) == 0.0
}
