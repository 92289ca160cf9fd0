// One sitter, the lineup that they'll stand in, and the ink that's allowed for their portrait.
import random
import ./curl
import ./face { Face }
import ./geometry { Point, sheet_height, sheet_width, units_per_meter }
import ./painter
import ./strands { thread_width }
import ./thread { Allowance }
import ./visitor { Verdict }

pub const lineup_size = 6

// With less than this, there's nothing for a visitor to go on.
pub const least_ink = units_per_meter

// `ink` is a share of what it would take to match every gray in the face.
pub table Company | difference: F64 | ink: F64 {
  neighbors       | 0.9             | 1.25
  cousins         | 0.68            | 1.05
  siblings        | 0.45            | 0.9
  doubles         | 0.28            | 0.8
}

pub fn Company.harder(self) -> Company { Company.all[min(Int(self) + 1, Company.all.size - 1)] }

// Where a face stands in the lineup.
pub type Position = Int where 0 <= it < lineup_size

pub type Sitting { pub readonly lineup: List<Face>, pub readonly sitter: Position }
  where lineup.size == lineup_size

// The faces are all made alike, from one that isn't shown, before the sitter is drawn by lot. So
// nothing about the lineup gives the sitter away.
pub fn Sitting.new(seed: Int, company: Company) -> Sitting {
  var rng = random.new(seed)
  ancestor = Face.random(edit rng)
  var lineup = List<Face>()
  for _ in 0..lineup_size { lineup.push(ancestor.relative(edit rng, company.difference)) }
  Sitting { lineup, sitter: Position(rng.below(lineup_size)) }
}

pub fn Sitting.face(self) -> Face { @lineup[@sitter] }

// The allowance is a whole number of meters.
pub fn Sitting.allowance(self, company: Company) -> Allowance {
  tones = painter.paint(@face(), 40)
  cover = tones.values.sum(curl.cover_for) / F64(tones.values.size)
  needed = cover * F64(sheet_width * sheet_height) / thread_width
  (needed * company.ink / F64(units_per_meter)).ceil().to_int_clamped(1, 1000) * units_per_meter
}

pub fn Sitting.verdict_on(self, points: [Point]) -> Verdict {
  claim 0 <= result.choice < lineup_size
  claim every face in @lineup {
    visitor.unlikeness(points, @lineup[result.choice]) <= visitor.unlikeness(points, face)
  }

  // A tie goes to the first.
  claim every position in 0..result.choice {
    visitor.unlikeness(points, @lineup[result.choice])
      < visitor.unlikeness(points, @lineup[position])
  }

  // Each face's likeness is worked out from its own distance.
  claim result.distances.size == lineup_size
  claim every position, face in @lineup {
    result.distances[position] == visitor.unlikeness(points, face)
  }

  visitor.choose(visitor.glimpse_of_line(points), @lineup.map(visitor.glimpse_of_face))
}

// The visitor is never told who sat. Change the sitter, and the verdict stays the same.
pub proof fn verdict_ignores_the_sitter(a: Sitting, b: Sitting, points: [Point]) {
  require identical(a.lineup, b.lineup)
  claim a.verdict_on(points) == b.verdict_on(points)
}
