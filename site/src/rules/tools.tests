import shading { vec2 }
import ./helpers {
  depths, hollows, make_with_no_earth, plot_at, run, sills_on_hill, stroke, tap, tap_cell, terrace,
}
import ./hill
import ./hoe
import ./needs
import ./notches
import ./works { Role, is_workable }

test "a tap on a bank cuts a notch, a tap in the field sets them all, and a bank closes one" {
  var farm = Farm()
  field = terrace(edit farm, 5)
  sites = notches.downhill_sites(farm, plot_at(farm, field)).sorted()
  expect tap_cell(edit farm, :notch(:shallow), sites[0]) is none
  expect tap_cell(edit farm, :notch(:drain), sites[sites.size - 1]) is none
  expect sills_on_hill(farm) == [:notch(:shallow), :notch(:drain)]
  expect tap_cell(edit farm, :notch(:deep), field) is none
  expect sills_on_hill(farm) == [:notch(:deep), :notch(:deep)]
  expect tap_cell(edit farm, :bank, sites[0]) is none
  expect sills_on_hill(farm) == [:notch(:deep)]
}

test "a bank across a field makes two, and unmaking its front leaves none" {
  var farm = Farm()
  middle = lattice.center(terrace(edit farm, 5))
  expect stroke(edit farm, :bank, middle - vec2(0, 3), middle + vec2(0, 3)) is none
  expect farm.plots.map(plot => plot.is_field()) == [true, true]
  stroke(edit farm, :unmake, middle + vec2(-5, 4), middle + vec2(5, 4))
  expect farm.plots.map(plot => plot.is_field()) == [false, false]
}

test "a ditch leads the stream to a field that's off to one side" {
  var farm = Farm()
  field = lattice.nearest(vec2(38, 30))
  _ = tap_cell(edit farm, :hoe, field)
  run(edit farm, 8)
  expect depths(farm, field).1 == 0
  expect stroke(edit farm, :ditch, vec2(58, 14), vec2(38, 29)) is none
  run(edit farm, 15)
  expect depths(farm, field).0 > 100
}

test "planting stays in the field that's under the hand" {
  var farm = Farm()
  (upper, lower) = (terrace(edit farm, 7), terrace(edit farm, 6))
  _ = tap_cell(edit farm, :notch(:shallow), upper)
  run(edit farm, 12)
  expect depths(farm, lower).0 > 10 and tap_cell(edit farm, :plant, upper) is none
  expect farm.crops[upper] is not none
  for cell in plot_at(farm, lower).cells { expect farm.crops[cell] is none }
}

test "each tool says why it did nothing" {
  var farm = Farm()
  field = terrace(edit farm, 5)
  grass = lattice.nearest(vec2(25, 25))
  expect tap_cell(edit farm, :hoe, lattice.nearest(vec2(110, 58))) == :cannot_dig
  expect tap_cell(edit farm, :notch(:deep), grass) == :no_field
  expect tap_cell(edit farm, :plant, grass) == :no_field
  expect tap_cell(edit farm, :plant, field) == :no_water
  expect tap_cell(edit farm, :reap, field) == :not_ripe
}

test "a bank can't be raised with no earth" {
  var farm = Farm()
  low = hill.cells.first_where(
    cell => is_workable(cell) and hill.heights[cell] < works.floor_height(cell)
  ) else panic("every tier has a low side")
  expect tap_cell(edit farm, :bank, low) == :no_earth
  expect farm.land.ground == hill.heights
}

type Scribble { tool: Tool, x: u8, y: u8, across: i8, down: i8 }

test "whatever is scribbled, each floor is in one plot, and the books balance" (
  scribbles: [Scribble; 6],
) {
  var farm = Farm()
  _ = terrace(edit farm, 5)
  for Scribble { tool, x, y, across, down } in scribbles {
    from = vec2(F32((Int(x) + 50) % 120), F32((Int(y) + 25) % 64))
    stroke(edit farm, tool, from, from + vec2(F32(across), F32(down)) / 12)
    farm.tick()
  }

  floors = hill.cells.filter(cell => farm.works.roles[cell] is :floor)
  expect farm.plots.flat_map(plot => plot.cells.keys()).sorted() == floors
  expect farm.land.ground.sum(height => Int(height)) + farm.land.heap == farm.land.earth_at_start
}

test "a cell that's banked over during a drag can't be planted before the next survey" {
  var farm = Farm()
  field = terrace(edit farm, 7)
  run(edit farm, 6)
  var banking = Gesture(edit farm, :bank, lattice.center(field - 2))
  banking.drag(edit farm, lattice.center(field))
  expect tap_cell(edit farm, :plant, field + 1) is none
  expect farm.works.roles[field] is :bank and farm.crops[field] is none
  expect farm.crops[field + 1] is not none
}

test "a hoe that ran out of earth finishes its bank later, but spares a notch cut meanwhile" {
  var farm = Farm()
  start = vec2(48, 7)
  var held = Gesture(edit farm, :hoe, start)
  gap = hill.cells.first_where(cell => farm.is_worn(cell)) else panic("the bank is unfinished")

  _ = terrace(edit farm, 4)
  farm.make(gap, :notch(:shallow))
  held.drag(edit farm, start + vec2(6, 5))
  expect farm.works.roles[gap] == :notch(:shallow)
  expect not hill.cells.any(cell => farm.is_worn(cell))
}

test "no tool digs by the spring, on the ridge or in the lake" {
  var farm = Farm()
  place = each(lattice.center(hill.spring), vec2(30, hill.ridge(30) + 1), vec2(110, 58))
  _ = tap(edit farm, each(Tool.hoe, :bank, :ditch, :unmake), place)
  for cell in lattice.within(1.5, place) {
    expect farm.works.roles[cell] is :wild and farm.land.ground[cell] == hill.heights[cell]
  }
}

test "unmaking a field puts the hill back as it was, with nothing left on the heap" {
  var farm = Farm()
  _ = terrace(edit farm, 5)
  worked = hill.cells.filter(cell => farm.works.roles[cell] is not :wild)

  // The first round may run out of earth before it has taken down all the fill.
  for cell in worked + worked { _ = tap_cell(edit farm, :unmake, cell) }
  expect farm == Farm()
}

test "a ditch that's drawn uphill keeps the bed that it began with" {
  var farm = Farm()
  start = hoe.middle_of_tier(4, vec2(40, 31)) else panic("tier 4 is near")
  end = lattice.nearest(lattice.center(start) - vec2(0, 1.7))
  expect stroke(edit farm, :ditch, lattice.center(start), lattice.center(end)) is none
  expect hill.heights[end] > hill.heights[start]
  expect farm.land.ground[end] == hill.heights[start] - 500_000
}

test "mending a breach beside a notch leaves the notch open" {
  var farm = Farm()
  field = terrace(edit farm, 5)
  site = notches.downhill_sites(farm, plot_at(farm, field))[0]
  beside = lattice.neighbors(site).first_where(cell => farm.works.roles[cell] is :bank)
    else panic("a bank flanks it")
  farm.make(site, :notch(:deep))

  // The bank is cut down, and built again while its earth is tied up elsewhere.
  farm.make(beside, :notch(:drain))
  for cell in hollows() + [beside] { farm.make(cell, :bank) }
  for cell in hollows() { farm.make(cell, :wild) }
  expect farm.is_worn(beside)

  expect tap_cell(edit farm, :bank, beside) is none
  expect farm.shortfall(beside) == 0 and sills_on_hill(farm) == [:notch(:deep)]
}

test "a bank that's drawn across a field at a steady hand's pace splits it" {
  var farm = Farm()
  start = lattice.center(terrace(edit farm, 5)) + vec2(F32(each(-5..5)) / 10, -4)
  var gesture = Gesture(edit farm, :bank, start)
  for step in 1..=9 { gesture.drag(edit farm, start + vec2(0.18, 0.9) * F32(step)) }
  expect gesture.finish(edit farm) is none
  expect farm.plots.map(plot => plot.is_field()) == [true, true]
}

// A pointer reports many small moves. These are in eighths of a cell.
type Nudge = Int where -12 <= it <= 12

test "however the hand moves, a bank or a ditch is drawn in one piece" (
  moves: [(Nudge, Nudge); 12],
) {
  (tool, role) = each((Tool.bank, Role.bank), (Tool.ditch, Role.ditch))
  var farm = Farm(), at: Vec2 = vec2(54, 31)
  var gesture = Gesture(edit farm, tool, at)
  for (across, down) in moves {
    at += vec2(F32(across), F32(down)) / 8
    gesture.drag(edit farm, at)
  }

  drawn = hill.cells.filter(cell => farm.works.roles[cell] == role)
  var joined = Set.of(drawn[..1])
  for _ in drawn {
    for cell in drawn {
      if lattice.neighbors(cell).any(next => joined.has(next)) { joined.add(cell) }
    }
  }

  expect joined.size == drawn.size
}

test "unmaking a cut with too little earth says that the heap is empty" {
  var farm = Farm()
  middle = lattice.center(terrace(edit farm, 5))
  snag = stroke(edit farm, :unmake, middle + vec2(-12, -3), middle + vec2(12, -3))
  expect hill.cells.any(cell => farm.shortfall(cell) > 0)
  expect snag == :no_earth
}

type Swipe { tool: Tool, from: (Nudge, Nudge), to: (Nudge, Nudge) }

// It's in or near the field that `terrace` carves on tier 5.
fn near_terrace(offset: (Nudge, Nudge)) -> Vec2 { vec2(F32(54 + offset.0), F32(27 + offset.1)) }

test "a tool leaves its work short of earth only when the heap is empty, and then says so" (
  swipes: [Swipe; 6],
) {
  var farm = Farm()
  _ = terrace(edit farm, 5)
  for cell in hollows() { farm.make(cell, :bank) }
  expect farm.land.heap == 0

  for Swipe { tool, from, to } in swipes {
    before = copy farm.works
    snag = stroke(edit farm, tool, near_terrace(from), near_terrace(to))
    made = hill.cells.filter(cell => farm.works.roles[cell] != before.roles[cell])
    if made.any(cell => farm.works.roles[cell] is not :ditch and farm.shortfall(cell) > 0) {
      expect snag == :no_earth
    }

    expect snag != :no_earth or farm.land.heap == 0
  }
}

test "a field can't be planted once someone else has cut its bank, even before the next beat" {
  var farm = Farm()
  field = terrace(edit farm, 7)
  run(edit farm, 6)
  edge = lattice.center(field) + vec2(5, 2)
  var unmaking = Gesture(edit farm, :unmake, edge + vec2(0, 8))
  unmaking.drag(edit farm, edge)
  expect tap_cell(edit farm, :plant, field - 3) == :no_field
  expect farm.crops.all(crop => crop is none)
}

test "a field whose front bank is all zigzags can still be notched" {
  var farm = Farm()
  expect tap_cell(edit farm, :hoe, lattice.nearest(vec2(25, 38))) is none
  expect farm.plots[0].is_field() and farm.plots[0].cells.size > 35
  expect tap_cell(edit farm, :notch(:shallow), farm.plots[0].first_cell) is none
  expect sills_on_hill(farm) == [:notch(:shallow)] and farm.plots[0].is_field()
}

test "every field that a tap of the hoe makes can be notched, from inside or at its front bank" {
  set_time_limit(120s)
  bare = Farm()
  middles = hill.cells.filter_map(cell => hoe.middle_of_tier(hill.tier(cell), lattice.center(cell)))
  for middle in Set.of(middles) {
    var farm = copy bare
    if tap_cell(edit farm, :hoe, middle) is not none { continue }

    plot = copy farm.plots[0]
    front = notches.rim(farm, plot).filter(cell => has_ground_below(farm, cell, plot.level))
    var from_bank = copy farm
    expect front.any(cell => tap_cell(edit from_bank, :notch(:drain), cell) is none)
    expect tap_cell(edit farm, :notch(:drain), plot.first_cell) is none
    expect notches.outlets(farm, plot).any(cell => has_ground_below(farm, cell, plot.level))
    expect farm.plots[0].is_field() and from_bank.plots[0].is_field()
  }
}

fn has_ground_below(farm: Farm, cell: Cell, level: Int) -> Bool {
  lattice.neighbors(cell).any(next => farm.land.ground[next] < level)
}

test "Bank on an unmade gap beside a notch fills the gap, and leaves the notch open" {
  var farm = Farm()
  field = terrace(edit farm, 5)
  site = notches.downhill_sites(farm, plot_at(farm, field))[0]
  gap = lattice.neighbors(site).first_where(cell => farm.works.roles[cell] is :bank)
    else panic("a bank flanks it")
  farm.make(site, :notch(:deep))
  farm.make(gap, :wild)
  expect tap_cell(edit farm, :bank, gap) is none
  expect farm.is_in_field(field) and sills_on_hill(farm) == [:notch(:deep)]
}

test "a tap of Bank on any gap in a notched bank makes the field whole, and closes no notch" {
  var notched = Farm()
  field = terrace(edit notched, 5)
  plot = plot_at(notched, field)
  for site in notches.downhill_sites(notched, plot) {
    if notches.can_cut(notched, site) { notched.make(site, :notch(:deep)) }
  }

  for gap in notches.rim(notched, plot).filter(cell => notched.works.roles[cell] is :bank) {
    for role in [Role.wild, Role.ditch] {
      var farm = copy notched
      farm.make(gap, role)
      if farm.land.ground[gap] >= plot.level + 210_000 { continue }

      expect tap_cell(edit farm, :bank, gap) is none
      expect farm.works == notched.works and farm.plots[0].is_field()
    }
  }
}

test "the hoe says that a marked notch needs Bank, which then closes it" {
  var farm = Farm()
  field = terrace(edit farm, 5)
  notch = notches.downhill_sites(farm, plot_at(farm, field))[0]
  farm.make(notch, :wild)
  make_with_no_earth(edit farm, notch, :notch(:shallow))
  farm.survey()
  expect farm.plots[0].flaw == notch
  expect tap_cell(edit farm, :hoe, notch) == :needs_bank
    and sills_on_hill(farm) == [:notch(:shallow)]
  expect tap_cell(edit farm, :bank, notch) is none and farm.is_in_field(field)
}

test "Bank levels a marked floor, and leaves the notch beside it open" {
  var farm = Farm()
  field = terrace(edit farm, 5)
  notch = notches.downhill_sites(farm, plot_at(farm, field))[0]
  farm.make(notch, :notch(:shallow))
  whole = copy farm
  sunken = lattice.neighbors(notch).first_where(cell => farm.works.roles[cell] is :floor)
    else panic("a floor is behind it")
  farm.make(sunken, :wild)
  make_with_no_earth(edit farm, sunken, :floor)
  farm.survey()
  expect farm.plots[0].flaw == sunken
  expect tap_cell(edit farm, :bank, sunken) is none
  expect farm.works == whole.works and farm.land.ground == whole.land.ground
}

type Cut { from: (Nudge, Nudge), to: (Nudge, Nudge) }

test "however fields are hoed and split, a notch is asked for exactly where a tap cuts one" (
  cuts: [Cut; 4],
  sill: Sill,
) {
  var farm = Farm()
  middle = lattice.center(terrace(edit farm, 5))
  stroke(edit farm, :bank, middle - vec2(12, 1), middle + vec2(12, -1))
  for index, Cut { from, to } in cuts {
    stroke(
      edit farm,
      if index % 2 == 0 { :hoe } else { :bank },
      near_terrace(from),
      near_terrace(to),
    )
  }

  for plot in farm.plots {
    if not plot.is_field() { continue }

    need = needs.condition(farm, plot).need
    for cell in [plot.first_cell, plot.cells.keys()[plot.cells.size - 1]] {
      var tapped = copy farm
      snag = tap_cell(edit tapped, :notch(sill), cell)
      expect (need is :notching) == (sills_on_hill(tapped) == [:notch(sill)])
      expect if need is :widening {
        snag == :nowhere_to_spill and tapped == farm
      } else {
        need is :notching and snag != :nowhere_to_spill
      }
    }
  }
}

test "whether a notch has nowhere to spill goes by where it was pressed, if the hand then slips" {
  var farm = Farm()
  _ = tap(edit farm, :hoe, vec2(4, 6))
  field = lattice.center(farm.plots[0].first_cell)
  grass = vec2(25, 25)
  expect stroke(edit farm, :notch(:shallow), field, grass) == :nowhere_to_spill
  expect stroke(edit farm, :notch(:shallow), grass, field) == :no_room_for_notch
}

fn staking(farm: Farm) -> List<(Int, Bool)> {
  farm.plots.map(plot => (Int(plot.cells.size), farm.is_staked(plot))).sorted()
}

test "a stake stays with its half of a split field, and covers all of a joined one" {
  var farm = Farm()
  _ = terrace(edit farm, 7)
  expect tap(edit farm, :stake, vec2(46, 14)) is none
  expect farm.flags.keys() == [lattice.nearest(vec2(46, 14))]
  stroke(edit farm, :bank, vec2(52, 10.5), vec2(52, 20.5))
  expect staking(farm) == [(51, false), (53, true)]
  _ = tap(edit farm, :hoe, vec2(52, 15.5))
  expect staking(farm) == [(108, true)] and farm.plots[0].is_field()
  expect tap(edit farm, :stake, vec2(58, 13)) is none and farm.flags.is_empty()

  before = copy farm
  expect tap(edit farm, :stake, vec2(54, 40)) == :no_floor and farm == before
}

test "a tap pulls all the flags of its own plot, sound or not, and no others" {
  var farm = Farm()
  (_, lower) = (terrace(edit farm, 7), terrace(edit farm, 6))
  stroke(edit farm, :bank, vec2(52, 10.5), vec2(52, 17))
  for at in [vec2(46, 14), vec2(58, 13), lattice.center(lower)] { _ = tap(edit farm, :stake, at) }
  _ = tap(edit farm, :hoe, vec2(52, 15.5))
  expect farm.flags.size == 3 and staking(farm) == [(97, true), (108, true)]

  farm.make(notches.downhill_sites(farm, farm.plots[0])[0], each(Role.bank, Role.wild))
  expect tap(edit farm, :stake, vec2(52, 14)) is none and farm.flags.keys() == [lower]
}

test "a flag goes when its cell stops being floor, and not when it's hoed or dragged over" {
  var farm = Farm()
  field = terrace(edit farm, 7)
  middle = lattice.center(field)
  expect stroke(edit farm, :stake, middle, middle + vec2(3, 20)) is none
  stroke(edit farm, :hoe, middle, middle + vec2(12, 0))
  expect farm.flags.keys() == [field] and farm.plots[0].cells.size > 108

  _ = tap_cell(edit farm, each(Tool.bank, Tool.unmake), field)
  _ = tap_cell(edit farm, :hoe, field)
  expect farm.works.roles[field] is :floor and farm.flags.is_empty()
}
