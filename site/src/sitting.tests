import ./face { Feature }
import ./helpers { level_line, swept_portrait }

test "the visitor picks out whichever face was drawn, and not the one that was meant" {
  set_time_limit(120s)
  sitting = Sitting(11, :cousins)
  drawn = each(Int(sitting.sitter), (sitting.sitter + 1) % lineup_size)
  thread = swept_portrait(painter.paint(sitting.lineup[drawn], 120), sitting.allowance(:cousins))
  expect sitting.verdict_on(thread.points).choice == drawn
}

test "a tie goes to the first, even if the sitter is the other" {
  sitting = Sitting(11, :neighbors)
  line = level_line(500, 5500, 2000)
  best = sitting.verdict_on(line).choice
  (twin, other) = (sitting.lineup[best], sitting.lineup[(best + 1) % lineup_size])
  with_twins = Sitting { lineup: [other, other, twin, other, twin, twin], sitter: each(2, 4, 5) }
  expect with_twins.verdict_on(line).choice == 2
}

test "the sitter stands in each position about equally often" {
  var counts = [0; lineup_size]
  for seed in 0..600 { counts[Sitting(seed, :cousins).sitter] += 1 }
  expect counts.all(count => 70 <= count <= 130)
}

fn oddness(face: Face, lineup: [Face]) -> F64 {
  lineup.sum(other => {
    Feature.all.sum(it => (face.measure(it, 0.0, 1.0) - other.measure(it, 0.0, 1.0)).abs())
  })
}

// If the others were made from the sitter, a shapeless drawing would tend to be taken for them.
test "the sitter is as often the oddest in the lineup as the most typical, or anything between" {
  company = each(Company.all)
  var counts = [0; lineup_size]
  for seed in 0..600 {
    sitting = Sitting(seed, company)
    own = oddness(sitting.face(), sitting.lineup)
    counts[sitting.lineup.count(face => oddness(face, sitting.lineup) < own)] += 1
  }

  expect counts.all(count => 70 <= count <= 130)
}

test "no two faces in a lineup are the same, and all are posed alike" (
  seed: Int,
  company: Company,
) {
  lineup = Sitting(seed, company).lineup
  expect lineup.all(
    face => lineup.count(other => other == face) == 1 and face.pose == lineup[0].pose
  )
}

test "nobody in a lineup stands out by the length of their hair" (seed: Int, company: Company) {
  lineup = Sitting(seed, company).lineup
  expect lineup.all(face => face.hair.is_short() == lineup[0].hair.is_short())
}

test "closer company comes with less ink, in whole meters" {
  sitting = Sitting(3, :neighbors)
  expect sitting.allowance(:doubles) < sitting.allowance(:neighbors)
  expect sitting.allowance(:neighbors) % 10_000 == 0
  expect Company.all.map(company => company.harder()) == [:cousins, :siblings, :doubles, :doubles]
}
