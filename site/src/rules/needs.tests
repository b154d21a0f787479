import shading { vec2 }
import ./helpers { plot_at, run, set_sill, stroke, terrace }
import ./hill

test "a farmer who does as each need says goes from bare earth to a harvest" {
  var farm = Farm(), told = List<Need>()
  field = terrace(edit farm, 7)
  for _ in 0..120 {
    need = condition(farm, plot_at(farm, field)).need
    if told.last() != need { told.push(need) }
    match need {
      :notching => set_sill(edit farm, field, :shallow)
      :planting => for cell in plot_at(farm, field).cells { farm.plant(cell) }
      :more_water => set_sill(edit farm, field, :deep)
      :less_water => set_sill(edit farm, field, :drain)
      :mending | :widening | :flooding | :evening_out | :time | :reaping => {}
    }

    run(edit farm, 1)
  }

  expect told
    == [:notching, :flooding, :planting, :time, :more_water, :time, :less_water, :time, :reaping]
  farm.make(field, :wild)
  expect farm.dig(field, 0)
  farm.survey()
  expect condition(farm, farm.plots[0]).need is :mending
}

test "in a crop of two ages, the advice is for the younger" {
  var farm = Farm()
  field = terrace(edit farm, 7)
  set_sill(edit farm, field, :shallow)
  run(edit farm, 6)
  cells = plot_at(farm, field).cells.keys()
  for cell in cells[cells.size / 4..] { farm.plant(cell) }
  run(edit farm, 1)
  for cell in cells { farm.plant(cell) }
  expect condition(farm, plot_at(farm, field)).laggard == Rice {}
}

test "a long field that's drained at one end is too deep, though its average is right" {
  var farm = Farm()
  expect stroke(edit farm, :hoe, vec2(41, 22), vec2(64, 26)) is none and farm.plots.size == 1
  cells = farm.plots[0].cells.keys().sorted_by(hill.bearing)
  set_sill(edit farm, cells[0], :shallow)
  run(edit farm, 20)
  for cell in cells { farm.plant(cell) }
  run(edit farm, 25)
  set_sill(edit farm, cells[0], :deep)
  run(edit farm, 50)
  set_sill(edit farm, cells[0], :drain)
  run(edit farm, 25)

  expect cells.sum(cell => Int(farm.land.water[cell])) < cells.size * 50_000
  expect cells.count(cell => farm.crops[cell]?.growth == 130) > cells.size / 4
  expect condition(farm, farm.plots[0]).need is :less_water
}

expect need_of_crop(none, 101_000, false) is :less_water
