import ./bowls { nine }
import ./helpers { is_finished_by_hand, way_of }
import ./rules/way { played }

test "each of the nine is finished flawlessly by its way, even with an unsteady hand" {
  set_time_limit(2m)
  bowl = each(nine)
  (design, way) = (bowl.design(), way_of(bowl))
  game = played(design, way)
  expect game.phase() == :finished and game.lines().size == design.flowers.size - 1
  expect way.size == design.flowers.size - 1
  for seed in 0..3 { expect is_finished_by_hand(design, way, seed) }
}
