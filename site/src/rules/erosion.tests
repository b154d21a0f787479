import ./farm { Farm }
import ./helpers { plot_at, run, set_sill, tap_cell, terrace }
import ./notches
import ./weather

test "a storm breaks a bank that has one high notch, and the bank tool mends it" {
  var farm = Farm(start_second: weather.first_rain - 30)
  field = terrace(edit farm, 3)
  set_sill(edit farm, field, :deep)
  run(edit farm, 29)
  expect farm.is_in_field(field) and farm.land.washed_away == 0

  run(edit farm, 30)
  expect not farm.is_in_field(field) and farm.land.washed_away > 0
  for _ in 0..8 {
    breach = plot_at(farm, field).flaw else break
    expect tap_cell(edit farm, :bank, breach) is none
  }

  expect farm.is_in_field(field)
}

test "a field with several open notches rides out the same storm, and gains silt" {
  var farm = Farm(start_second: weather.first_rain - 30)
  field = terrace(edit farm, 3)
  for cell in notches.downhill_sites(farm, plot_at(farm, field)) {
    if notches.can_cut(farm, cell) { farm.make(cell, :notch(:shallow)) }
  }

  run(edit farm, 59)
  expect farm.is_in_field(field) and farm.shortfall(field) < 0
}
