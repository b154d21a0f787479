import ./helpers { plot_at, run, set_sill, terrace }

test "a farmer who does as each need says goes from bare earth to a harvest" {
  var farm = Farm(), told = List<Need>()
  field = terrace(edit farm, 7)
  for _ in 0..120 {
    need = condition(farm, plot_at(farm, field)).need
    if told.last() != need { told.push(need) }
    match need {
      :notching => set_sill(edit farm, field, :shallow)
      :planting => for cell in plot_at(farm, field).cells { farm.plant(cell) }
      :more_water => set_sill(edit farm, field, :deep)
      :less_water => set_sill(edit farm, field, :drain)
      :mending | :flooding | :time | :reaping => {}
    }

    run(edit farm, 1)
  }

  expect told
    == [:notching, :flooding, :planting, :time, :more_water, :time, :less_water, :time, :reaping]
  farm.make(field, :wild)
  expect farm.dig(field, 0)
  farm.survey()
  expect condition(farm, farm.plots[0]).need is :mending
}

test "in a crop of two ages, the advice is for the younger" {
  var farm = Farm()
  field = terrace(edit farm, 7)
  set_sill(edit farm, field, :shallow)
  run(edit farm, 6)
  cells = plot_at(farm, field).cells.keys()
  for cell in cells[cells.size / 4..] { farm.plant(cell) }
  run(edit farm, 1)
  for cell in cells { farm.plant(cell) }
  expect condition(farm, plot_at(farm, field)).laggard == Rice {}
}

expect need_of_crop(none, 101_000) is :less_water
