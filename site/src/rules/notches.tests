import shading { vec2 }
import ./chores { Chores }
import ./helpers { cut_shared_notch, help, plot_at, run, split_terrace, stroke, tap }
import ./needs
import ./rice { Stage }
import ./weather { ticks_per_second }
import ./world { World }

const no_carving = Chores { carve: false }

fn has_notch_to_lower_tier(farm: Farm, field: Cell) -> Bool {
  outlets(farm, plot_at(farm, field))
    .any(notch => neighbors(notch).any(next => floor_height(next) < floor_height(field)))
}

test "villagers give each half its own notch, where the two have only one between them" {
  set_time_limit(5m)
  var farm = Farm()
  (left, right) = split_terrace(edit farm)
  _ = cut_shared_notch(edit farm)
  var world = World(farm)
  help(edit world, no_carving, 240)
  expect has_notch_to_lower_tier(world.farm, left) and has_notch_to_lower_tier(world.farm, right)
  expect world.farm.harvested_grams >= 100_000
}

test "villagers don't fight over the notch between two crops of different ages" {
  set_time_limit(5m)
  var farm = Farm()
  _ = split_terrace(edit farm)
  for at in [vec2(46, 14), vec2(58, 13)] { expect tap(edit farm, :notch(:shallow), at) is none }
  shared = cut_shared_notch(edit farm)
  run(edit farm, 10)
  expect tap(edit farm, :plant, vec2(58, 13)) is none

  var world = World(farm), resets = 0
  for _ in 0..240 * ticks_per_second {
    before = world.farm.works.roles[shared]
    world.tick(true, chores: no_carving)
    if world.farm.works.roles[shared] != before { resets += 1 }
  }

  expect resets <= 12 and world.farm.harvested_grams >= 100_000
}

// The halves are split again at `x`. Each number in `cuts` picks a bank to notch, mostly between
// two fields, and each in `sown` picks a field to plant.
type Across = Int where 44 <= it <= 60
type Layout { x: Across, cuts: [(u8, Sill); 3], sown: [u8; 2] }

fn fields_beside(farm: Farm, cell: Cell) -> List<Plot> {
  farm.plots.filter(plot => rim(farm, plot).has(cell))
}

fn Layout.farm(self) -> Farm {
  var farm = Farm()
  _ = split_terrace(edit farm)
  stroke(edit farm, :bank, vec2(F32(@x) - 2, 10.5), vec2(F32(@x) + 2, 17.5))
  for turn, (number, sill) in @cuts {
    banks = hill.cells.filter(
      cell => can_cut(farm, cell) and (turn == 2 or fields_beside(farm, cell).size > 1)
    )
    if banks.is_empty() { continue }
    _ = tap(edit farm, :notch(sill), lattice.center(banks[Int(number) % banks.size]))
  }

  run(edit farm, 6)
  for number in @sown {
    for cell in copy farm.plots[Int(number) % farm.plots.size].cells { farm.plant(cell) }
    run(edit farm, 4)
  }

  farm
}

// All that decides what water the crops on either side of this notch need.
fn crops_beside(farm: Farm, notch: Cell) -> List<(Stage?, Bool)> {
  fields_beside(farm, notch).map(plot => {
    condition = needs.condition(farm, plot)
    (condition.laggard?.stage(), condition.planted * 4 < condition.area)
  })
}

test "however fields share notches, villagers set each just once for the same crops" (
  layout: Layout,
) {
  set_time_limit(5m)
  var world = World(layout.farm())
  var set_for = Map<Cell, List<(Stage?, Bool)>>()
  banks = Set.of(world.farm.plots.flat_map(plot => rim(world.farm, plot))).keys()
  for _ in 0..50 * ticks_per_second {
    before = banks.map(cell => world.farm.works.roles[cell])
    world.tick(true, chores: no_carving)
    for index, cell in banks {
      if world.farm.works.roles[cell] == before[index] { continue }
      crops = crops_beside(world.farm, cell)
      expect set_for.get(cell) != crops
      set_for[cell] = crops
    }
  }

  for plot in world.farm.plots {
    has_room = downhill_sites(world.farm, plot).any(site => can_cut(world.farm, site))
    expect not has_room or has_notch_to_lower_tier(world.farm, plot.first_cell)
  }
}
