// Steps for tests that play the game in a tab that has a GPU.
import format { Flat }
import json
import shading { Vec2, vec2 }
import test_tabs { BrowserTab, TestColor, css, open_blank_tab, role, wait }
import ./draw/picture
import ./draw/viewpoint { Viewpoint }
import ./play/saved_game { SavedGame, Switches }
import ./rules/chores { Chores }
import ./rules/farm { Farm, Snapshot }
import ./rules/lattice { Cell }

// At this size, a unit of the picture is 8 pixels. Drawing is slow, so it's off until `look`.
fn visit_game(tab: BrowserTab) {
  tab.add_gpu()
  tab.resize(896, 640)
  tab.visit("/")
  tab.set_gpu_drawing(false)
  tab.set_frame_rate(10)
}

pub fn open_game(has_touch_screen: Bool = false, browser: Str = "tab") -> BrowserTab {
  tab = open_blank_tab(browser: browser)
  if has_touch_screen { tab.add_touch_screen() }
  visit_game(tab)
  wait(200ms)
  tab
}

// Opens a saved game, in which the bare hill has reached this time.
pub fn open_game_at(second: Size) -> BrowserTab {
  open_saved_game(json.encode(Farm(start_second: second).snapshot()))
}

pub fn open_saved_game(saved: Str, has_touch_screen: Bool = false) -> BrowserTab {
  tab = open_blank_tab()
  if has_touch_screen { tab.add_touch_screen() }
  tab.store(:local, "terraces", saved)
  visit_game(tab)
  tab
}

pub fn open_paused(
  farm: Farm,
  chores: Chores = Chores {},
  has_touch_screen: Bool = false,
) -> BrowserTab {
  saved = SavedGame { hill: Flat(farm.snapshot()), switches: Switches { pace: :paused, chores } }
  tab = open_saved_game(json.encode(saved), has_touch_screen: has_touch_screen)
  wait(200ms)
  tab
}

pub fn reload_game(tab: BrowserTab) {
  tab.reload()
  tab.set_gpu_drawing(false)
  wait(300ms)
}

pub fn saved_farm(tab: BrowserTab) -> Farm {
  Farm.restore(json.decode<Snapshot>(tab.stored(:local, "terraces") else panic("it isn't saved")))
}

pub fn look(tab: BrowserTab) {
  tab.set_gpu_drawing(true)
  wait(200ms)
  tab.set_gpu_drawing(false)
}

pub fn color(tab: BrowserTab, x: F64, y: F64) -> TestColor { tab.color_at(css("canvas"), x, y) }

pub fn is_green(seen: TestColor) -> Bool { seen.g > seen.r and seen.g - seen.b > 30 }
pub fn is_brown(seen: TestColor) -> Bool { seen.r - seen.g > 15 and seen.g - seen.b > 10 }
pub fn is_watery(seen: TestColor) -> Bool { seen.b >= seen.r and seen.b > 140 }

// Where a point of the picture is in the window, until the view is moved.
pub fn pixel_of(point: Vec2) -> (F64, F64) {
  pixel = (point - Viewpoint().camera(896.0 / 640.0).top_left) * 8
  (F64(pixel.x), F64(pixel.y))
}

// Where a place on the hill is drawn.
pub fn pixel_at(farm: Farm, place: Vec2) -> (F64, F64) { pixel_of(picture.foot(farm.land, place)) }

pub fn point_at_cell(tab: BrowserTab, farm: Farm, cell: Cell) {
  (x, y) = pixel_at(farm, lattice.center(cell))
  tab.point_at(css("canvas"), x, y)
  wait(300ms)
}

pub fn drag(tab: BrowserTab, from: (F64, F64), to: (F64, F64)) {
  tab.point_at(css("canvas"), from.0, from.1)
  tab.pointer_down()
  tab.point_at(css("canvas"), to.0, to.1)
  tab.pointer_up()
  wait(300ms)
}

// Clicks wherever the mouse is.
pub fn click_here(tab: BrowserTab) {
  tab.pointer_down()
  tab.pointer_up()
  wait(300ms)
}

pub fn click_hill(tab: BrowserTab, x: F64, y: F64) {
  tab.point_at(css("canvas"), x, y)
  click_here(tab)
}

pub fn use(tab: BrowserTab, tool: Str, x: F64, y: F64) {
  tab.click(tool)
  click_hill(tab, x, y)
}

// It leaves the question up.
pub fn ask_to_start_over(tab: BrowserTab) {
  for button in ["How to play", "Start over"] { tab.click(button) }
  expect tab.is_visible(start_over_question)
}

pub const start_over_question = "Start over with a bare hill?"

pub fn start_over(tab: BrowserTab) {
  ask_to_start_over(tab)
  tab.click("Clear the hill")
  wait(300ms)
}

pub fn is_golden(seen: TestColor) -> Bool {
  seen.r > 170 and seen.r > seen.g and seen.g - seen.b > 60
}

pub fn is_red(seen: TestColor) -> Bool { seen.r - seen.g > 70 }

// It looks at the cloth of the flag that would stand in this cell.
pub fn shows_flag(tab: BrowserTab, farm: Farm, cell: Cell) -> Bool {
  look(tab)
  (x, y) = pixel_of(picture.foot(farm.land, lattice.center(cell)) + vec2(0.55, -2.1))
  is_red(color(tab, x, y))
}

// Small things sway and drift, so a test looks for them along a line.
pub fn colors_along(tab: BrowserTab, x: F64, y: F64, count: Size) -> List<TestColor> {
  List.filled_by(count, step => color(tab, x + F64(step), y))
}

// The accounts have to be open. The figures are in milliliters.
pub fn figures_in_books(tab: BrowserTab) -> List<Int> {
  tab.texts(css(".books dd")).filter_map(text => text.replace(",", "").replace(".", "").to_int())
}

// Chores has to be open. Plant and Reap are also the names of tools.
pub fn chore_switch(title: Str) -> Text { role(:switch, title) }

pub fn chores_shown(tab: BrowserTab) -> List<Text> {
  tab.click("Chores")
  on = tab.texts(css(".chores label")).filter(title => tab.is_checked(chore_switch(title)))
  tab.press("escape")
  on
}

pub fn switch_chores(tab: BrowserTab, titles: [Str]) {
  tab.click("Chores")
  for title in titles { tab.click(chore_switch(title)) }
  tab.press("escape")
}

// The pace that's pressed, and whether the villagers help.
pub fn switches_shown(tab: BrowserTab) -> (Text, Bool) {
  (tab.name_of(css(`.options [aria-pressed="true"]`)), tab.is_checked("Villagers help"))
}

// It's the line under the score.
pub fn lesson_shown(tab: BrowserTab) -> Text { tab.texts(css(".summary p"))[0] }
