import shading { Vec2, vec2 }
import ./chores { Chore, Chores }
import ./farm { Farm }
import ./fields { Plot }
import ./hill { mm }
import ./hoe { Stroke }
import ./lattice { Cell }
import ./notches
import ./rice { Rice }
import ./tools { Gesture, Snag, Tool }
import ./weather { ticks_per_second }
import ./works { Role, Sill }
import ./world { World }

// Carves a field across the stream, and returns a cell in the middle of it.
pub fn terrace(edit farm: Farm, tier: Int) -> Cell {
  middle = hoe.middle_of_tier(tier, vec2(54, 52 - F32(tier) * 5)) else panic("the tier is near")
  var stroke = Stroke(farm.works, middle)
  for x in -6..=6 {
    stroke.carve(edit farm, lattice.center(middle) + vec2(F32(x), 0))
  }

  farm.survey()
  middle
}

pub fn plot_at(farm: Farm, cell: Cell) -> Plot { farm.plot_at(cell) else panic("no plot here") }

pub fn set_sill(edit farm: Farm, cell: Cell, sill: Sill) {
  notches.set_outlets(edit farm, plot_at(farm, cell), sill, lattice.center(cell))
}

pub fn run(edit farm: Farm, seconds: Int) {
  for _ in 0..seconds * ticks_per_second { farm.tick() }
}

// The least and the greatest depth in the plot, in millimeters.
pub fn depths(farm: Farm, cell: Cell) -> (Int, Int) {
  all = plot_at(farm, cell).cells.keys().map(each_cell => farm.land.water[each_cell] / mm).sorted()
  (all[0], all[all.size - 1])
}

// It's 108 m², and is ready to plant.
pub fn flooded_field(edit farm: Farm) -> Cell {
  field = terrace(edit farm, 7)
  set_sill(edit farm, field, :shallow)
  run(edit farm, 8)
  field
}

// Plants this many of the field's empty cells.
pub fn plant(edit farm: Farm, field: Cell, count: Size) {
  empty = plot_at(farm, field).cells.keys().filter(cell => farm.crops[cell] is none)
  for cell in empty[..count] { expect farm.plant(cell) }
}

pub fn ripen(edit farm: Farm, field: Cell) {
  run(edit farm, 26)
  set_sill(edit farm, field, :deep)
  run(edit farm, 50)
  set_sill(edit farm, field, :drain)
  run(edit farm, 40)
}

// It's drained, and all of its plants are ripe. 108 of them fill it.
pub fn ripe_field(edit farm: Farm, count: Size = 108) -> Cell {
  field = flooded_field(edit farm)
  plant(edit farm, field, count)
  ripen(edit farm, field)
  field
}

// The upper has 108 plants, and the lower has 97.
pub fn two_ripe_fields(edit farm: Farm) -> (Cell, Cell) {
  (upper, lower) = (terrace(edit farm, 7), terrace(edit farm, 6))
  for field in [upper, lower] { set_sill(edit farm, field, :shallow) }
  run(edit farm, 20)
  plant(edit farm, upper, 108)
  plant(edit farm, lower, 97)
  for (sill, seconds) in [(Sill.shallow, 26), (Sill.deep, 60), (Sill.drain, 45)] {
    for field in [upper, lower] { set_sill(edit farm, field, sill) }
    run(edit farm, seconds)
  }

  (upper, lower)
}

pub fn tap(edit farm: Farm, tool: Tool, at: Vec2) -> Snag? {
  Gesture(edit farm, tool, at).finish(edit farm)
}

pub fn tap_cell(edit farm: Farm, tool: Tool, cell: Cell) -> Snag? {
  tap(edit farm, tool, lattice.center(cell))
}

pub fn stroke(edit farm: Farm, tool: Tool, from: Vec2, to: Vec2) -> ignorable Snag? {
  var gesture = Gesture(edit farm, tool, from)
  gesture.drag(edit farm, to)
  gesture.finish(edit farm)
}

// Splits the field on tier 7 into 53 m² and 51 m², and returns a cell of each.
pub fn split_terrace(edit farm: Farm) -> (Cell, Cell) {
  _ = terrace(edit farm, 7)
  stroke(edit farm, :bank, vec2(50, 11), vec2(54, 18))
  (lattice.nearest(vec2(46, 14)), lattice.nearest(vec2(58, 13)))
}

// Cuts a shallow notch between those two halves.
pub fn cut_shared_notch(edit farm: Farm) -> Cell {
  before = copy farm.works
  expect tap(edit farm, :notch(:shallow), vec2(51.6, 13.8)) is none
  hill.cells.first_where(cell => farm.works.roles[cell] != before.roles[cell])
    else panic("no notch was cut")
}

pub fn plants(farm: Farm, field: Cell) -> List<Rice> {
  plot_at(farm, field).cells.filter_map(cell => farm.crops[cell])
}

pub fn sills(farm: Farm, field: Cell) -> List<Role> {
  notches.outlets(farm, plot_at(farm, field)).map(cell => farm.works.roles[cell])
}

pub fn sills_on_hill(farm: Farm) -> List<Role> {
  farm.works.roles.filter(role => role is :notch(_))
}

// Runs the world, with Villagers help on unless `is_on` says otherwise.
pub fn help(edit world: World, chores: Chores, seconds: Int, is_on: Bool = true) {
  for _ in 0..seconds * ticks_per_second { world.tick(is_on, chores: chores) }
}

// Runs the world until someone has begun this chore, and has more of it to do.
pub fn help_until_partway(edit world: World, chores: Chores, chore: Chore) {
  for _ in 0..60 * ticks_per_second {
    world.tick(true, chores: chores)
    if world.village.people.any(one => one.is_working() and one.errand?.chore() == chore) { return }
  }

  panic("nobody began it")
}

// Banking these cells, far down the hill, uses up the heap.
pub fn hollows() -> List<Cell> {
  hill.cells.filter(cell => hill.tier(cell) == 1 and hill.heights[cell] < works.floor_height(cell))
}

// The heap is tied up far down the hill meanwhile, so the cell is left no higher than it was.
pub fn make_with_no_earth(edit farm: Farm, cell: Cell, role: Role) {
  for low in hollows() { farm.make(low, :bank) }
  farm.make(cell, role)
  for low in hollows() { farm.make(low, :wild) }
}
