import json
import shading { vec2 }
import ./farm { Snapshot }
import ./helpers { run, set_sill, terrace }
import ./hill { mm }
import ./needs
import ./tools { Gesture, Tool }
import ./weather
import ./works { is_workable }

// Two planted fields, just as the first storm gets going.
fn stormy_farm() -> Farm {
  var farm = Farm(start_second: weather.first_rain - 6)
  for field in [terrace(edit farm, 7), terrace(edit farm, 6)] {
    set_sill(edit farm, field, :shallow)
  }

  run(edit farm, 9)
  for cell in hill.cells { farm.plant(cell) }
  farm
}

// Offsets are small, so that the player keeps crossing the same fields.
type Offset = Int where -8 <= it <= 8
type Turn { tool: Tool, x: Offset, y: Offset, across: Offset, down: Offset, reloads: Bool }

test "the hill stays sound while the player and the villagers work it at once in a storm" (
  turns: [Turn; 6],
) {
  set_time_limit(120s)
  var world = World(stormy_farm())
  expect world.farm.crops.count(crop => crop is not none) > 40

  for Turn { tool, x, y, across, down, reloads } in turns {
    from = vec2(F32(52 + x), F32(17 + y))
    var gesture = Gesture(edit world.farm, tool, from)
    for step in 1..=40 {
      world.tick(true)
      gesture.drag(edit world.farm, from + vec2(F32(across), F32(down)) * F32(step / 10) / 4)
    }

    _ = gesture.finish(edit world.farm)
    expect_sound(world.farm)
    if reloads {
      restored = Farm.restore(json.decode<Snapshot>(json.encode(world.farm.snapshot())))
      expect restored.land == world.farm.land and restored.works == world.farm.works
      expect restored.crops == world.farm.crops and restored.plots == world.farm.plots
      expect restored.flags == world.farm.flags
      world = World(restored)
    }
  }
}

fn expect_sound(farm: Farm) {
  for cell in 0..lattice.cell_count {
    expect hill.has(cell) or (farm.land.water[cell] == 0 and farm.land.silt[cell] == 0)
    expect farm.works.roles[cell] is :wild or is_workable(cell)
    expect farm.works.roles[cell] is not :floor or farm.shortfall(cell) >= -12 * mm
  }

  for plot in farm.plots {
    expect (needs.condition(farm, plot).need is :mending) == not plot.is_field()
    expect plot.cells.keys().all(cell => hill.tier(cell) == hill.tier(plot.first_cell))
  }
}
