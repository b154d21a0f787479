import shading { vec2 }
import ./farm { Farm }
import ./hoe { Stroke }

type Site { land: Land, works: Works }

fn one_terrace() -> Site {
  var farm = Farm()
  var stroke = Stroke(farm.works, hoe.middle_of_tier(4, vec2(40, 31)) else panic("tier 4 is near"))
  for x in 40..50 { stroke.carve(edit farm, vec2(F32(x), 31)) }
  Site { land: farm.land, works: farm.works }
}

fn Site.flaws(self) -> List<Cell?> { survey(@land, @works).map(plot => plot.flaw) }

// The cells of the front bank, starting from its middle.
fn Site.front(self) -> List<Cell> {
  lattice.within(9, vec2(45, 36)).filter(cell => @works.roles[cell] is :bank)
}

test "the bare hill has no fields, and a stroke of the hoe makes one" {
  expect survey(Land(hill.heights), Works()).is_empty()
  expect one_terrace().flaws() == [none]
}

test "a bank counts only while it really stands high enough" {
  var site = one_terrace()
  bank = site.front()[0]
  site.land.scour(bank, 70 * mm)
  expect site.flaws() == [none]
  site.land.scour(bank, 1)
  expect site.flaws() == [bank]
}

test "a notch keeps a field, unless it's worn below the floor" {
  var site = one_terrace()
  notch = site.front()[0]
  site.works.make(edit site.land, notch, :notch(:drain))
  expect site.flaws() == [none]
  site.land.scour(notch, 1)
  expect site.flaws() == [notch]
}

test "a row of notches isn't a bank" {
  var site = one_terrace()
  for cell in site.front() { site.works.make(edit site.land, cell, :notch(:deep)) }
  expect site.flaws() is [some(_)]
}

test "a floor with a hole or a hump isn't a field" {
  var site = one_terrace()
  cell = hoe.middle_of_tier(4, vec2(45, 31)) else panic("tier 4 is near")
  site.land.grade(cell, floor_height(cell) + each(-1, 12 * mm + 1))
  expect site.flaws() == [cell]
}

test "the red mark goes on a sunken floor before the gap beside it, and on that before later ones" {
  var site = one_terrace()
  plot = survey(site.land, site.works)[0]
  (first, last) = (plot.first_cell, plot.cells.keys()[plot.cells.size - 1])
  gap = neighbors(first).first_where(cell => not plot.cells.has(cell))
    else panic("it's at the edge")
  site.land.grade(last, plot.level - 1)
  expect site.flaws() == [last]
  site.land.grade(gap, plot.level)
  expect site.flaws() == [gap]
  site.land.grade(first, plot.level - 1)
  expect site.flaws() == [first]
  expect Set.of(plot.all_flaws(site.land, site.works)).keys() == [first, gap, last]
}
