import shading { vec2 }
import ./chores { Chores }
import ./helpers {
  cut_shared_notch, flooded_field, help, plant, plants, plot_at, run, set_sill, sills,
  split_terrace, stroke, tap, tap_cell, terrace,
}
import ./needs
import ./rice { Stage }
import ./weather { ticks_per_second }
import ./world { World }

const no_carving = Chores { carve: false }

fn fields_beside(farm: Farm, cell: Cell) -> List<Plot> {
  farm.plots.filter(plot => rim(farm, plot).has(cell))
}

// It has a notch that no other field shares, with ground beside it that's lower than the floor.
fn has_own_notch(farm: Farm, field: Cell) -> Bool {
  outlets(farm, plot_at(farm, field)).any(notch => {
    fields_beside(farm, notch).size == 1
      and neighbors(notch).any(next => farm.land.ground[next] < floor_height(field))
  })
}

test "villagers give each half its own notch, where the two have only one between them" {
  set_time_limit(5m)
  var farm = Farm()
  (left, right) = split_terrace(edit farm)
  _ = cut_shared_notch(edit farm)
  var world = World(farm)
  help(edit world, no_carving, 240)
  expect has_own_notch(world.farm, left) and has_own_notch(world.farm, right)
  expect world.farm.harvested_grams >= 100_000
}

test "villagers don't fight over the notch between two crops of different ages" {
  set_time_limit(5m)
  var farm = Farm()
  _ = split_terrace(edit farm)
  for at in [vec2(46, 14), vec2(58, 13)] { expect tap(edit farm, :notch(:shallow), at) is none }
  shared = cut_shared_notch(edit farm)
  run(edit farm, 10)
  expect tap(edit farm, :plant, vec2(58, 13)) is none

  var world = World(farm), resets = 0
  for _ in 0..240 * ticks_per_second {
    before = world.farm.works.roles[shared]
    world.tick(true, chores: no_carving)
    if world.farm.works.roles[shared] != before { resets += 1 }
  }

  expect resets <= 12 and world.farm.harvested_grams >= 100_000
}

test "a shared notch is kept at the higher height, whichever half wants it" {
  set_time_limit(2m)
  var farm = Farm()
  (left, right) = split_terrace(edit farm)
  shared = cut_shared_notch(edit farm)
  set_sill(edit farm, right, :shallow)
  run(edit farm, 10)
  (older, empty) = each((left, right), (right, left))
  plant(edit farm, older, 50)
  run(edit farm, 26)

  var world = World(farm)
  help(edit world, Chores { carve: false, plant: false }, 15)
  expect world.farm.works.roles[shared] == :notch(:deep)
  expect sills(world.farm, older) == [:notch(:deep), :notch(:deep)]
  expect sills(world.farm, empty).filter(role => role != :notch(:deep)) == [:notch(:shallow)]
}

test "a broken plot's rice still counts toward the height of the notch that it shares" {
  set_time_limit(2m)
  var farm = Farm()
  (left, right) = split_terrace(edit farm)
  for at in [vec2(46, 14), vec2(58, 13)] { expect tap(edit farm, :notch(:shallow), at) is none }
  shared = cut_shared_notch(edit farm)
  run(edit farm, 10)
  plant(edit farm, left, 53)
  run(edit farm, 26)
  _ = tap(edit farm, :unmake, vec2(43, 15))
  expect not farm.is_in_field(left) and plants(farm, left).size == 42

  var world = World(farm)
  help(edit world, Chores { carve: false, mend: false }, 15)
  expect world.farm.works.roles[shared] == :notch(:deep) and not world.farm.is_in_field(left)
  for half in [left, right] {
    own = outlets(world.farm, plot_at(world.farm, half)).filter(cell => cell != shared)
    expect own.map(cell => world.farm.works.roles[cell]) == [:notch(:shallow)]
  }
}

test "a field with no room to spill has its shared notch set by a tap, and drains next door" {
  var farm = Farm()
  middle = lattice.center(terrace(edit farm, 5))
  stroke(edit farm, :bank, middle - vec2(14, 0), middle + vec2(14, 0))
  back = farm.plots.first_where(plot => downhill_sites(farm, plot).is_empty())
    else panic("the back has no lower ground")
  shared = rim(farm, back).first_where(cell => can_cut(farm, cell)) else panic("there's room")
  farm.make(shared, :notch(:deep))
  expect needs.condition(farm, back).need is :widening
  expect tap_cell(edit farm, :notch(:shallow), back.first_cell) == :nowhere_to_spill
  expect sills(farm, back.first_cell) == [:notch(:shallow)]

  for plot in fields_beside(farm, shared) { set_sill(edit farm, plot.first_cell, :shallow) }
  expect needs.condition(farm, back).need is :flooding
}

test "a notch into a closed hollow is no way downhill, and a tap sets it and cuts another" {
  var farm = Farm()
  field = terrace(edit farm, 7)
  hollow = plot_at(farm, field).cells
      .keys()
      .filter(cell => neighbors(cell).all(next => farm.works.roles[next] is :floor))
      .min_by(cell => hill.heights[cell])
    else panic("it has a middle")
  notch = neighbors(hollow)[4]
  farm.make(hollow, :wild)
  expect farm.dig(hollow, 0)
  for cell in neighbors(hollow) {
    farm.make(cell, if cell == notch { :notch(:deep) } else { :bank })
  }

  farm.survey()
  plot = farm.plots[0]
  expect farm.land.ground[hollow] < plot.level
  expect needs.condition(farm, plot).need is :notching

  expect tap_cell(edit farm, :notch(:drain), plot.first_cell) is none
  expect sills(farm, plot.first_cell) == [:notch(:drain), :notch(:drain)]
}

test "villagers finish a notch that they raised with an empty heap, once there's earth" {
  set_time_limit(5m)
  var farm = Farm()
  field = flooded_field(edit farm)
  plant(edit farm, field, 108)
  stroke(edit farm, :bank, vec2(30, 35), vec2(80, 35))
  expect farm.land.heap == 0
  var world = World(farm)
  help(edit world, no_carving, 40)

  stroke(edit world.farm, :ditch, vec2(20, 28), vec2(30, 40))
  help(edit world, no_carving, 20)
  expect needs.condition(world.farm, plot_at(world.farm, field)).depth >= 110 * hill.mm
  help(edit world, no_carving, 100)
  expect world.farm.harvested_grams >= 55_000
}

// The halves are split again at `x`. Each number in `cuts` picks a bank to notch, mostly between
// two fields, and each in `sown` picks a field to plant.
type Across = Int where 44 <= it <= 60
type Layout { x: Across, cuts: [(u8, Sill); 3], sown: [u8; 2] }

fn Layout.notched(self) -> Farm {
  var farm = Farm()
  _ = split_terrace(edit farm)
  stroke(edit farm, :bank, vec2(F32(@x) - 2, 10.5), vec2(F32(@x) + 2, 17.5))
  for turn, (number, sill) in @cuts {
    banks = hill.cells.filter(
      cell => can_cut(farm, cell) and (turn == 2 or fields_beside(farm, cell).size > 1)
    )
    if banks.is_empty() { continue }
    _ = tap_cell(edit farm, :notch(sill), banks[Int(number) % banks.size])
  }

  farm
}

test "however fields share notches, a tap sets them all, and cuts one just where the card asks" (
  layout: Layout,
  sill: Sill,
) {
  farm = layout.notched()
  for plot in farm.plots {
    var tapped = copy farm
    snag = tap_cell(edit tapped, :notch(sill), plot.first_cell)
    need = needs.condition(farm, plot).need
    count = outlets(farm, plot).size + if need is :notching { 1 } else { 0 }
    expect sills(tapped, plot.first_cell) == List.filled(count, :notch(sill))
    expect (snag == :nowhere_to_spill) == (need is :widening)
    expect needs.condition(tapped, plot).need is not :notching
  }
}

fn Layout.planted(self) -> Farm {
  var farm = @notched()
  run(edit farm, 6)
  for number in @sown {
    for cell in copy farm.plots[Int(number) % farm.plots.size].cells { farm.plant(cell) }
    run(edit farm, 4)
  }

  farm
}

// All that decides what water the crops on either side of this notch need.
fn crops_beside(farm: Farm, notch: Cell) -> List<(Stage?, Bool)> {
  fields_beside(farm, notch).map(plot => {
    condition = needs.condition(farm, plot)
    (condition.laggard?.stage(), condition.planted * 4 < condition.area)
  })
}

test "however fields share notches, villagers set each just once for the same crops" (
  layout: Layout,
) {
  set_time_limit(5m)
  var world = World(layout.planted())
  var set_for = Map<Cell, List<(Stage?, Bool)>>()
  banks = Set.of(world.farm.plots.flat_map(plot => rim(world.farm, plot))).keys()
  for _ in 0..50 * ticks_per_second {
    before = banks.map(cell => world.farm.works.roles[cell])
    world.tick(true, chores: no_carving)
    for index, cell in banks {
      if world.farm.works.roles[cell] == before[index] { continue }
      crops = crops_beside(world.farm, cell)
      expect set_for.get(cell) != crops
      set_for[cell] = crops
    }
  }

  for plot in world.farm.plots {
    has_room = downhill_sites(world.farm, plot).any(site => can_cut(world.farm, site))
    expect not has_room or has_own_notch(world.farm, plot.first_cell)
  }
}
