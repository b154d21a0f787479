// All of the world's earth and water. Other modules decide what should move, but only this one can
// move it, so nothing that they do can unbalance the books.
import json { Json }
import ./hill
import ./lattice { Cell, cell_count, neighbors }

pub type Source = spring | rain
pub type Loss = soaking | drying

// The three lists have an amount for each cell. Silt is earth that the water there is carrying, and
// the heap is earth that has been dug and not yet used. The other fields are running totals.
pub type Land {
  pub readonly ground: List<Size>,
  pub readonly silt: List<Size>,
  pub readonly water: List<Size>,
  pub readonly earth_at_start: Int,
  pub readonly heap: Size = 0,
  pub readonly washed_away: Size = 0,
  pub readonly from_spring: Size = 0,
  pub readonly from_rain: Size = 0,
  pub readonly soaked: Size = 0,
  pub readonly dried: Size = 0,
  pub readonly ran_off: Size = 0,
} where ground.size == cell_count and silt.size == cell_count and water.size == cell_count
  // Every unit of earth is in the ground, in the water, on the heap or washed off the hill.
  claim @ground.sum() + @silt.sum() + @heap + @washed_away == @earth_at_start
  // Every unit of water that has arrived is still here, or has left in one of three ways.
  claim @water.sum() + @soaked + @dried + @ran_off == @from_spring + @from_rain
  claim every method { keeps_books(old self, self) }

pub Land is Json

// They're the same books: the hill began with the same earth, and no total has been wound back.
pub spec fn keeps_books(before: Land, after: Land) -> Bool {
  after.earth_at_start == before.earth_at_start
    and after.washed_away >= before.washed_away
    and after.from_spring >= before.from_spring
    and after.from_rain >= before.from_rain
    and after.soaked >= before.soaked
    and after.dried >= before.dried
    and after.ran_off >= before.ran_off
}

pub fn Land.new(take ground: List<Size>) -> Land {
  require ground.size == cell_count
  claim result.ground == old ground and result.earth_at_start == (old ground).sum()
  claim result.from_spring == 0 and result.from_rain == 0

  earth_at_start = ground.sum(height => Int(height))
  nothing = List<Size>.filled(cell_count, 0)
  Land { ground, silt: nothing, water: nothing, earth_at_start }
}

// The height of the water's surface, or of the ground if it's dry.
pub fn Land.surface(self, cell: Cell) -> Int { @ground[cell] + @water[cell] }

// ## Earth

// Cuts a cell down to this height, or fills it up as far as the heap allows.
pub fn Land.grade(edit self, cell: Cell, height: Size) {
  claim @ground[cell] == min(height, old @ground[cell] + old @heap)
  claim every other in 0..cell_count { other == cell or @ground[other] == (old @ground)[other] }
  claim is_only_dug(old self, self)

  available = @ground[cell] + @heap
  @ground[cell] = min(height, available)
  @heap = available - @ground[cell]
}

// Earth may have moved between the ground and the heap, and all else is the same.
pub spec fn is_only_dug(before: Land, after: Land) -> Bool {
  identical(after, Land { ..before, ground: after.ground, heap: after.heap })
}

pub fn Land.scour(edit self, cell: Cell, most: Size) {
  amount = min(most, @ground[cell])
  @ground[cell] -= amount
  @silt[cell] += amount
}

pub fn Land.settle(edit self, cell: Cell, most: Size) {
  amount = min(most, @silt[cell])
  @silt[cell] -= amount
  @ground[cell] += amount
}

// ## Water

pub fn Land.add_water(edit self, cell: Cell, amount: Size, source: Source) {
  claim @water[cell] == old @water[cell] + amount
  claim @from_spring == old @from_spring + (if source is :spring { amount } else { 0 })
  claim @from_rain == old @from_rain + (if source is :rain { amount } else { 0 })
  claim identical(self, Land {
    ..old self,
    water: @water,
    from_spring: @from_spring,
    from_rain: @from_rain,
  })

  @water[cell] += amount
  match source {
    :spring => @from_spring += amount
    :rain => @from_rain += amount
  }
}

pub fn Land.lose_water(edit self, cell: Cell, most: Size, loss: Loss) {
  spec lost = min(most, old @water[cell])
  claim @water[cell] == old @water[cell] - lost
  claim @soaked == old @soaked + (if loss is :soaking { lost } else { 0 })
  claim @dried == old @dried + (if loss is :drying { lost } else { 0 })
  claim identical(self, Land { ..old self, water: @water, soaked: @soaked, dried: @dried })

  amount = min(most, @water[cell])
  @water[cell] -= amount
  match loss {
    :soaking => @soaked += amount
    :drying => @dried += amount
  }
}

// Moves water, with its share of the silt, and returns how much water moved.
pub fn Land.spill(edit self, from: Cell, to: Cell, most: Size) -> Size {
  require from != to
  proved require neighbors(from).has(to)
  claim @water[from] == old @water[from] - result and @water[to] == old @water[to] + result

  // A bank holds back all the water that's below its top, and none that's above it.
  claim result == 0 or @surface(from) >= @ground[to]
  claim result == most or (result < most and (@water[from] == 0 or @surface(from) <= @ground[to]))

  // Silt goes only where the water does, and nothing else changes.
  claim @silt[from] <= old @silt[from] and (result > 0 or @silt == old @silt)
  claim every other in 0..cell_count {
    if other != from and other != to {
      @water[other] == (old @water)[other] and @silt[other] == (old @silt)[other]
    }
  }

  claim identical(self, Land { ..old self, water: @water, silt: @silt })

  held_back = max(@ground[to] - @ground[from], 0)
  amount = min(most, @water[from] - held_back)
  if amount <= 0 { return 0 }

  if @silt[from] > 0 {
    carried = @silt[from] * amount / @water[from]
    @silt[from] -= carried
    @silt[to] += carried
  }

  @water[from] -= amount
  @water[to] += amount
  amount
}

// Empties a cell that's off the hill.
pub fn Land.run_off(edit self, cell: Cell) {
  proved require not hill.has(cell)
  claim @water[cell] == 0 and @ran_off == old @ran_off + old @water[cell]
  claim @silt[cell] == 0 and @washed_away == old @washed_away + old @silt[cell]
  claim has_only_flowed(old self, self)

  @ran_off += replace(edit @water[cell], 0)
  @washed_away += replace(edit @silt[cell], 0)
}

// Water and silt may have moved or left the hill, but the ground and the other totals are the same.
pub spec fn has_only_flowed(before: Land, after: Land) -> Bool {
  Land { water, silt, ran_off, washed_away, .. } = after
  identical(after, Land { ..before, water, silt, ran_off, washed_away })
    and ran_off >= before.ran_off
    and washed_away >= before.washed_away
}
