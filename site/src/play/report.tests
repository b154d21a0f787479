import shading { vec2 }
import ../rules/farm { Farm }
import ../rules/helpers { tap }

test "a first field whose bank ran out of earth is to be mended, and not left to fill" {
  var farm = Farm()
  expect tap(edit farm, :hoe, vec2(48, 7)) == :no_earth
  report = Report(World(farm), none)
  expect report.field_count == 0 and report.lesson == :mend
}
