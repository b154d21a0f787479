import ../draw/marks
import ../rules/farm { Farm }
import ../rules/helpers { run, set_sill, tap_cell, terrace }
import ../rules/hill
import ../rules/lattice { Cell }
import ../rules/rice { Rice }
import ../rules/tools { Tool }
import ../rules/weather
import ../rules/works { Works }
import ../rules/world { World }
import ./report { Report }

// A save as someone might edit it by hand, with no rule on its figures.
data Edited { land: EditedLand, works: Works, crops: List<Rice?>, harvested_grams: Int, ticks: Int }

data EditedLand {
  ground: List<Int>,
  silt: List<Int>,
  water: List<Int>,
  earth_at_start: Int,
  heap: Int,
  washed_away: Int,
  from_spring: Int,
  from_rain: Int,
  soaked: Int,
  dried: Int,
  ran_off: Int,
}

Edited is Json
EditedLand is Json

fn for_editing(farm: Farm) -> Edited { json.decode<Edited>(json.encode(farm.snapshot())) }

type Figure =
  | ground
  | silt
  | heap
  | washed_away
  | water
  | soaked
  | dried
  | ran_off
  | harvest
  | ticks

// Sets a figure, and keeps the books balanced.
fn Edited.set(edit self, figure: Figure, cell: Cell, amount: Int, is_rain: Bool = false) {
  edit land = @land
  added = amount - match figure {
    :ground => replace(edit land.ground[cell], amount)
    :silt => replace(edit land.silt[cell], amount)
    :heap => replace(edit land.heap, amount)
    :washed_away => replace(edit land.washed_away, amount)
    :water => replace(edit land.water[cell], amount)
    :soaked => replace(edit land.soaked, amount)
    :dried => replace(edit land.dried, amount)
    :ran_off => replace(edit land.ran_off, amount)
    :harvest => replace(edit @harvested_grams, amount)
    :ticks => replace(edit @ticks, amount)
  }

  match figure {
    :ground | :silt | :heap | :washed_away => land.earth_at_start += added
    :water | :soaked | :dried | :ran_off => if is_rain {
      land.from_rain += added
    } else {
      land.from_spring += added
    }
    :harvest | :ticks => {}
  }
}

test "however large a figure is made, the save is refused or can be played" {
  set_time_limit(5m)
  var farm = Farm(start_second: weather.first_rain)
  field = terrace(edit farm, 7)
  set_sill(edit farm, field, :shallow)
  run(edit farm, 5)

  figure = each(Figure.all)
  var played = 0
  for power in [36, 39, 43, 47, 50, 53, 55, 56] {
    var edited = for_editing(farm)
    edited.crops[field] = Rice { growth: 180 }
    edited.set(figure, field, Int(2).pow(power) - 6, is_rain: power % 2 == 0)
    some(some(saved)) = parse(json.encode(edited)) else continue

    var world = World(Farm.restore(saved.hill.value))
    for tool in [Tool.reap, :plant, :notch(:drain), :hoe, :bank, :unmake, :ditch] {
      for _ in 0..10 { world.tick(true) }
      expect Report(world, field).accounts.all(account => account.missing() == 0)
      _ = marks.badges(world.farm)
      _ = tap_cell(edit world.farm, tool, field)
    }

    played += 1
  }

  expect played > 0
}

test "a year at Fast can be read, even if it poured all the while and every cell was cropped" {
  ticks = 366 * 24 * 3600 * 4 * 60
  var edited = for_editing(Farm())
  edited.set(:ticks, hill.spring, ticks)
  edited.set(:ran_off, hill.spring, ticks * 24_000)
  edited.set(:soaked, hill.spring, ticks * 160 * hill.cells.size, is_rain: true)

  // A crop takes 90 seconds, and a plant in the deepest silt gives 1,065 grams.
  edited.set(:harvest, hill.spring, ticks / (90 * 60) * 1065 * hill.cells.size)
  expect parse(json.encode(edited)) is some(some(_))
}

test "a figure may be at its limit, and no higher" {
  (figure, limit) = each(
    (Figure.ran_off, Int(10).pow(16)),
    (Figure.ticks, Int(10).pow(16)),
    (Figure.harvest, Int(10).pow(16)),
    (Figure.heap, Int(10).pow(12) - Farm().land.earth_at_start),
  )

  for over in [0, 1] {
    var edited = for_editing(Farm())
    edited.set(figure, hill.spring, limit + over)
    expect (parse(json.encode(edited)) is none) == (over == 1)
  }
}

test "a save whose cells add up to more than any number can hold is refused" {
  var edited = for_editing(Farm())
  huge = List.filled(lattice.cell_count, Int(2).pow(56))
  match each(Figure.ground, :silt, :water) {
    :ground => edited.land.ground = huge
    :silt => edited.land.silt = huge
    else => edited.land.water = huge
  }

  expect parse(json.encode(edited)) is none
}
