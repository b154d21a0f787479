import ../rules/helpers { terrace }

test "a tap on a badge lands in its own field" {
  var farm = Farm()
  for tier in 3..8 { _ = terrace(edit farm, tier) }
  shown = badges(farm)
  expect shown.size == 5
  for index, badge in shown {
    expect farm.plots[index].cells.has(lattice.nearest(picture.place_under(farm.land, badge.at)))
  }
}
