import ../rules/farm { Farm }
import ../rules/helpers { terrace }

// Two terraces, and the middle of the bank between them.
fn wall() -> (Farm, Vec2) {
  var farm = Farm()
  var place = lattice.center(terrace(edit farm, 5))
  _ = terrace(edit farm, 4)
  while farm.works.roles[lattice.nearest(place)] is :floor { place.y += 0.1 }
  (farm, lattice.center(lattice.nearest(place)))
}

test "a tap anywhere on the face of a wall lands on its bank" {
  (farm, bank) = wall()
  face = foot(farm.land, bank) + vec2(F32(each(-2..3)) / 10, each(0.0, 0.6, 1.4))
  expect farm.works.roles[lattice.nearest(place_under(farm.land, face))] is :bank
}

test "a walker climbs down a wall without a jump" {
  (farm, bank) = wall()
  feet = List.filled_by(30, step => moving_foot(farm.land, bank + vec2(0, F32(step) / 10 - 1)))
  for step in 1..feet.size { expect (feet[step] - feet[step - 1]).length() < 0.3 }
  expect feet[29].y - feet[0].y > 2.5
}
