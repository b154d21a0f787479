import shading { vec2 }
import test_tabs { BrowserTab, css, wait }
import ../browsing {
  click_here, color, is_red, look, open_paused, pixel_of, point_at_cell, saved_farm, switch_chores,
}
import ../draw/marks
import ../rules/chores { Chore, Chores }
import ../rules/farm { Farm }
import ../rules/helpers {
  cut_shared_notch, flooded_field, help, plant, plot_at, ripe_field, run, set_sill, split_terrace,
  stroke, tap, tap_cell, terrace,
}
import ../rules/lattice { Cell }
import ../rules/needs { Need }
import ../rules/notches
import ../rules/world { World }

fn card(farm: Farm, cell: Cell) -> Text { describe(needs.condition(farm, plot_at(farm, cell))) }

fn reap(edit farm: Farm, field: Cell) -> Int {
  plot_at(farm, field).cells.keys().count(cell => farm.reap(cell))
}

test "the card counts the older plants that outgrow the water of the younger" {
  set_time_limit(120s)
  var farm = Farm()
  field = flooded_field(edit farm)
  plant(edit farm, field, 81)
  run(edit farm, 20)
  plant(edit farm, field, 27)
  run(edit farm, 2)
  expect card(farm, field) == "The rice is thriving." and marks.badges(farm).is_empty()

  run(edit farm, 8)
  expect card(farm, field) == "81 of 108 plants are at the wrong depth for their age."
  expect marks.badges(farm).size == 1

  run(edit farm, 20)
  expect card(farm, field) == "Too shallow: raise the notch, or send more water."
}

test "the card says to reap the ripe rice that stands in the seedlings' water" {
  set_time_limit(120s)
  var farm = Farm()
  field = ripe_field(edit farm, count: 81)
  set_sill(edit farm, field, :shallow)
  run(edit farm, 5)
  plant(edit farm, field, 27)
  run(edit farm, 5)
  expect card(farm, field)
    == "81 of 108 plants are at the wrong depth for their age. Reap the ripe ones."

  expect reap(edit farm, field) == 81
  expect card(farm, field) == "The rice is thriving."
}

test "the page shows the count of plants at a wrong depth, and a badge" with test_tabs {
  set_time_limit(20m)
  var farm = Farm()
  field = flooded_field(edit farm)
  plant(edit farm, field, 81)
  run(edit farm, 20)
  plant(edit farm, field, 27)
  run(edit farm, 10)

  tab = open_paused(farm)
  point_at_cell(tab, farm, field)
  expect tab.texts(css(".need")) == ["81 of 108 plants are at the wrong depth for their age."]

  look(tab)
  (x, y) = pixel_of(marks.badges(farm)[0].quad().center)
  expect is_red(color(tab, x + 4.0, y))
}

fn ripe_field_with_no_notch(edit farm: Farm) -> Cell {
  field = ripe_field(edit farm)
  [notch] = notches.outlets(farm, plot_at(farm, field)) else panic("it has one notch")
  expect tap_cell(edit farm, :bank, notch) is none
  run(edit farm, 1)
  field
}

test "ripe rice is to be reaped before its field is notched, but after it's mended" {
  set_time_limit(120s)
  var farm = Farm()
  field = ripe_field_with_no_notch(edit farm)
  expect card(farm, field) == "It's ready to reap."

  var broken = copy farm
  broken.make(notches.downhill_sites(farm, plot_at(farm, field))[0], :wild)
  broken.survey()
  expect card(broken, field) == "Mend it at the red mark, with Bank or the hoe."

  expect reap(edit farm, field) == 108
  expect card(farm, field) == "It needs a notch."
}

test "villagers reap a ripe field that has no notch, and only then cut one" {
  set_time_limit(120s)
  var farm = Farm()
  field = ripe_field_with_no_notch(edit farm)
  var world = World(farm)
  for _ in 0..30 * 60 {
    world.tick(true)
    if not notches.outlets(world.farm, plot_at(world.farm, field)).is_empty() { break }
  }

  expect world.farm.crops.all(crop => crop is none) and world.farm.harvested_grams > 60_000
  expect notches.outlets(world.farm, plot_at(world.farm, field)).size == 1
}

const nowhere = "It has nowhere to spill. Hoe it wider, or unmake it."

// Returns a cell of the 8 m² at the back, which have no lower ground beside them.
fn split_field(edit farm: Farm) -> Cell {
  stroke(edit farm, :hoe, vec2(58, 18), vec2(58, 21))
  stroke(edit farm, :hoe, vec2(67, 14), vec2(60, 15))
  stroke(edit farm, :bank, vec2(61, 16), vec2(53, 19))
  (farm.plots.first_where(plot => plot.cells.size == 8) else panic("it's split")).first_cell
}

test "the back half of a split field has nowhere to spill" {
  var farm = Farm()
  field = split_field(edit farm)
  expect card(farm, field) == nowhere

  before = copy farm
  expect tap_cell(edit farm, :notch(:shallow), field) == :nowhere_to_spill
  expect farm == before
}

test "the card, the lesson and a tap all say that a field has nowhere to spill" with test_tabs {
  set_time_limit(20m)
  var farm = Farm()
  _ = tap(edit farm, :hoe, vec2(4, 6))
  plot = farm.plots.first_where(one => one.is_field()) else panic("the tap makes a field")

  tab = open_paused(farm)
  tab.click("Shallow notch")
  point_at_cell(tab, farm, plot.first_cell)
  expect tab.texts(css(".field h2")) == ["Empty field · 1 m²"]
  expect tab.texts(css(".need")) == [nowhere]
  expect tab.texts(css(".summary p"))
    == ["Your field has nowhere to spill. Hoe it wider, or unmake it."]

  click_here(tab)
  expect tab.has_text(css(".toast"), nowhere)
  tab.hide()
  expect saved_farm(tab).snapshot() == farm.snapshot()
}

test "two halves with only a notch between them need a notch, and a tap in one drains both" {
  var farm = Farm()
  (left, right) = split_terrace(edit farm)
  shared = cut_shared_notch(edit farm)
  run(edit farm, 20)
  expect [left, right].map(half => plot_at(farm, half).cells.size) == [53, 51]
  for half in [left, right] { expect card(farm, half) == "It needs a notch." }

  expect tap(edit farm, :notch(:shallow), vec2(58, 13)) is none
  expect notches.outlets(farm, plot_at(farm, right)).size == 2
  expect notches.outlets(farm, plot_at(farm, left)) == [shared]
  run(edit farm, 20)
  for half in [left, right] { expect card(farm, half) == "It's ready to plant." }
}

// The corner of a square badge is white, and a round one doesn't reach that far.
fn has_square_badge(tab: BrowserTab, farm: Farm) -> Bool {
  look(tab)
  (x, y) = pixel_of(marks.badges(farm)[0].quad().center)
  expect color(tab, x + 4.0, y).b > color(tab, x + 4.0, y).r + 60
  corner = color(tab, x + 6.0, y + 6.0)
  corner.r > 220 and corner.g > 220
}

test "a field whose notch is the player's to set says so, and its badge is square" with test_tabs {
  set_time_limit(20m)
  var farm = Farm()
  field = flooded_field(edit farm)
  var world = World(farm)
  chores = Chores { carve: false, set_notches: false }
  help(edit world, chores, 60)
  advice = "Too shallow: raise the notch, or send more water."

  tab = open_paused(world.farm, chores: chores)
  tab.click("Villagers help")
  point_at_cell(tab, world.farm, field)
  expect tab.texts(css(".field p"))[1..] == [advice, "Left to you."]
  expect has_square_badge(tab, world.farm)

  tab.press("v")
  wait(300ms)
  expect tab.texts(css(".field p"))[1..] == [advice]
  expect not has_square_badge(tab, world.farm)

  tab.press("v")
  switch_chores(tab, ["Set notches"])
  point_at_cell(tab, world.farm, field)
  expect tab.texts(css(".field p"))[1..] == [advice]

  tab.click("Stake")
  point_at_cell(tab, world.farm, field)
  click_here(tab)
  expect tab.texts(css(".field p"))[1..] == [advice, "Left to you."]
}

test "each piece of advice is left to the player only when its own chore is off" {
  (need, owner) = each(
    (Need.mending, some(Chore.mend)),
    (:planting, some(:plant)),
    (:reaping, some(:reap)),
    (:notching, some(:set_notches)),
    (:more_water, some(:set_notches)),
    (:less_water, some(:set_notches)),
    (:widening, none),
    (:flooding, none),
    (:evening_out, none),
    (:time, none),
  )

  var farm = Farm()
  field = terrace(edit farm, 7)
  condition = Condition { ..needs.condition(farm, plot_at(farm, field)), need }
  for chore in Chore.all {
    var chores = Chores {}
    chores.set(chore, false)
    expect condition.is_left_to_player(true, chores) == (owner == chore)
    expect not condition.is_left_to_player(false, chores)
  }
}
