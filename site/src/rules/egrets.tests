import ./helpers { terrace }

test "egrets leave the shore only for a flooded field" {
  var farm = Farm(), birds = flock()
  has_fields = each(false, true)
  if has_fields {
    for tier in 4..8 { _ = terrace(edit farm, tier) }
  }

  for _ in 0..60 * ticks_per_second {
    farm.tick()
    tick(edit birds, farm)
  }

  expect birds.any(bird => farm.is_in_field(lattice.nearest(bird.place))) == has_fields
  expect has_fields or birds == flock()
}
