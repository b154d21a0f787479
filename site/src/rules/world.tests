import json
import shading { Vec2, vec2 }
import ./chores { Chore }
import ./farm { Snapshot }
import ./helpers { run, set_sill, tap, terrace }
import ./hill { mm }
import ./needs
import ./tools { Gesture, Tool }
import ./weather
import ./works { is_workable }
import ./fields
import ./notches

// Two planted fields, just as the first storm gets going.
fn stormy_farm() -> Farm {
  var farm = Farm(start_second: weather.first_rain - 6)
  for field in [terrace(edit farm, 7), terrace(edit farm, 6)] {
    set_sill(edit farm, field, :shallow)
  }

  run(edit farm, 9)
  for cell in hill.cells { farm.plant(cell) }
  farm
}

// Offsets are small, so that the player keeps crossing the same fields.
type Offset = Int where -8 <= it <= 8
type Turn { tool: Tool, x: Offset, y: Offset, across: Offset, down: Offset, reloads: Bool }

test "the hill stays sound while the player and the villagers work it at once in a storm" (
  turns: [Turn; 6],
) {
  set_time_limit(120s)
  var world = World(stormy_farm())
  expect world.farm.crops.count(crop => crop is not none) > 40

  for Turn { tool, x, y, across, down, reloads } in turns {
    from = vec2(F32(52 + x), F32(17 + y))
    var gesture = Gesture(edit world.farm, tool, from)
    for step in 1..=40 {
      world.tick(true)
      gesture.drag(edit world.farm, from + vec2(F32(across), F32(down)) * F32(step / 10) / 4)
    }

    _ = gesture.finish(edit world.farm)
    expect_sound(world.farm)
    if reloads {
      restored = Farm.restore(json.decode<Snapshot>(json.encode(world.farm.snapshot())))
      expect restored.land == world.farm.land and restored.works == world.farm.works
      expect restored.crops == world.farm.crops and restored.plots == world.farm.plots
      expect restored.flags == world.farm.flags
      world = World(restored)
    }
  }
}

// The player sets one chore, uses a tool, and taps Stake.
type Move { chore: Chore, is_on: Bool, tool: Tool, from: Spot, to: Spot, stake: Spot }
type Spot { x: Offset, y: Offset }

fn Spot.place(self) -> Vec2 { vec2(F32(52 + @x), F32(17 + @y)) }

test "whatever the player stakes, switches off and digs meanwhile, villagers keep to their share" (
  moves: [Move; 3],
) {
  set_time_limit(5m)
  var world = World(stormy_farm()), chores = Chores {}
  for Move { chore, is_on, tool, from, to, stake } in moves {
    chores.set(chore, is_on)
    _ = tap(edit world.farm, :stake, stake.place())
    var gesture = Gesture(edit world.farm, tool, from.place())
    for step in 1..=150 {
      world.farm.tick()
      if step % 15 == 0 {
        gesture.drag(edit world.farm, from.place().mix(to.place(), F32(step) / 150))
      }

      before = copy world.farm
      world.village.tick(edit world.farm, true, chores: chores)
      expect_fair_share(before, world.farm, chores)
    }

    _ = gesture.finish(edit world.farm)
  }
}

fn expect_fair_share(before: Farm, after: Farm, chores: Chores) {
  expect after.flags == before.flags
  expect chores.reap or after.harvested_grams == before.harvested_grams
  if (after.works, after.crops, after.land.ground)
      == (before.works, before.crops, before.land.ground) {
    return
  }

  plots = fields.survey(before.land, before.works)
  for plot in plots.filter(one => before.is_staked(one)) {
    expect after.works.floor_at(plot.first_cell) == plot.cells
    for cell in plot.cells.keys() + notches.rim(before, plot) {
      expect after.works.roles[cell] == before.works.roles[cell]
      expect after.land.ground[cell] == before.land.ground[cell]
      expect after.crops[cell] == before.crops[cell]
    }
  }

  for cell in hill.cells {
    (was, now) = (before.works.roles[cell], after.works.roles[cell])
    expect chores.carve or now == was or now is not :floor
    expect chores.set_notches or now == was or now is not :notch(_)
    expect chores.plant or after.crops[cell] is none or before.crops[cell] is not none
    expect chores.reap or before.crops[cell] is none or after.crops[cell] is not none
  }
}

fn expect_sound(farm: Farm) {
  for cell in 0..lattice.cell_count {
    expect hill.has(cell) or (farm.land.water[cell] == 0 and farm.land.silt[cell] == 0)
    expect farm.works.roles[cell] is :wild or is_workable(cell)
    expect farm.works.roles[cell] is not :floor or farm.shortfall(cell) >= -12 * mm
  }

  for plot in farm.plots {
    expect (needs.condition(farm, plot).need is :mending) == not plot.is_field()
    expect plot.cells.keys().all(cell => hill.tier(cell) == hill.tier(plot.first_cell))
  }
}
