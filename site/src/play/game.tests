import shading { vec2 }
import ../draw/marks
import ../draw/picture
import ../rules/helpers { flooded_field, make_with_no_earth, plant, run, stroke, tap_cell }
import ../rules/lattice { Cell }
import ../rules/notches
import ../rules/works { Role }

test "a second is sixty ticks, however it's cut into frames" {
  var game = Game(Farm())
  frames = each(1, 7, 60, 144)
  for _ in 0..frames { game.advance(1.0 / F64(frames), false) }
  expect game.world.farm.ticks == 60
}

// The planted field loses a stretch of ground, is hoed wider, or has a cell left too low.
type Harm = unmake | hoe | sink_floor | sink_bank | sink_notch | unmake_flank

fn harm(edit farm: Farm, kind: Harm, number: Int) {
  plot = copy farm.plots[number % farm.plots.size]
  (floor, rim) = (plot.cells.keys(), notches.rim(farm, plot))
  edge = rim[number % rim.size]
  match kind {
    :unmake => _ = tap_cell(edit farm, :unmake, edge)
    :hoe => _ = tap_cell(edit farm, :hoe, edge)
    :sink_floor => sink(edit farm, floor[number % floor.size], :floor)
    :sink_bank => sink(edit farm, edge, :bank)
    :sink_notch => sink(edit farm, edge, :notch(:shallow))
    :unmake_flank => {
      notch = notches.outlets(farm, plot).first() else return
      for side in lattice.neighbors(notch) {
        if farm.works.roles[side] is :bank { sink(edit farm, side, flank_roles[number % 2]) }
      }
    }
  }

  farm.survey()
}

const flank_roles: [Role; 2] = [:wild, :bank]

fn sink(edit farm: Farm, cell: Cell, role: Role) {
  farm.make(cell, :wild)
  _ = farm.dig(cell, 0)
  make_with_no_earth(edit farm, cell, role)
}

// In tenths of the picture's units. The mark's radius is 0.85.
type Offset = Int where -6 <= it <= 6
type Click { is_hoe: Bool, across: Offset, down: Offset }

test "a click of Bank or the hoe anywhere on any red mark mends that cell, or says why not" (
  harms: [(Harm, u8); 3],
  is_heap_spent: Bool,
  clicks: [Click; 10],
) {
  set_time_limit(2m)
  var farm = Farm()
  field = flooded_field(edit farm)
  plant(edit farm, field, 108)
  if is_heap_spent { stroke(edit farm, :bank, vec2(20, 35), vec2(90, 35)) }
  for (kind, number) in harms { harm(edit farm, kind, number) }
  run(edit farm, 1)

  var game = Game(farm)
  for Click { is_hoe, across, down } in clicks {
    before = copy game.world.farm
    flaws = before.plots.filter_map(plot => plot.flaw)
    if flaws.is_empty() { break }

    // Where marks overlap, the click is on the nearest.
    middles = flaws.map(flaw => (flaw, picture.foot(before.land, lattice.center(flaw))))
    expect marks.badges(before).any(badge => badge.quad().center == middles[0].1)
    at = middles[0].1 + vec2(F32(across), F32(down)) / 10
    (marked, _) = middles.min_by(((_, middle)) => (middle - at).length()) else panic("there's one")

    expect game.obey(:press(if is_hoe { :hoe } else { :bank }, at)) is none
    snag = game.obey(:release)
    after = game.world.farm
    is_mended = after.plots.all(plot => not plot.all_flaws(after.land, after.works).has(marked))
    expect is_mended or snag is not none
    expect snag != :cannot_dig and (snag != :no_earth or after.land.heap == 0)
    expect snag != :needs_bank or (is_hoe and after.works.roles[marked] is :notch(_))
    expect after.crops == before.crops
  }
}
