import ./helpers { plot_at, run, set_sill, terrace }

test "a farmer who does as each need says goes from bare earth to a harvest" {
  var farm = Farm(), told = List<Need>()
  field = terrace(edit farm, 7)
  for _ in 0..120 {
    need = condition(farm, plot_at(farm, field)).need
    if told.last() != need { told.push(need) }
    match need {
      :notching => set_sill(edit farm, field, :shallow)
      :planting => for cell in plot_at(farm, field).cells { farm.plant(cell) }
      :more_water => set_sill(edit farm, field, :deep)
      :less_water => set_sill(edit farm, field, :drain)
      :mending | :flooding | :time | :reaping => {}
    }

    run(edit farm, 1)
  }

  expect told
    == [:notching, :flooding, :planting, :time, :more_water, :time, :less_water, :time, :reaping]
  farm.make(field, :wild)
  expect farm.dig(field, 0)
  farm.survey()
  expect condition(farm, farm.plots[0]).need is :mending
}

expect need_of_crop(none, 101_000) is :less_water
