// All of the world's earth and water. Other modules decide what should move, but only this one can
// move it, so nothing that they do can unbalance the books.
import json { Json }
import ./lattice { Cell, cell_count }

pub type Source = spring | rain
pub type Loss = soaking | drying

// The three lists have an amount for each cell. Silt is earth that the water there is carrying, and
// the heap is earth that has been dug and not yet used. The other fields are running totals.
pub type Land {
  pub readonly ground: List<Size>,
  pub readonly silt: List<Size>,
  pub readonly water: List<Size>,
  pub readonly earth_at_start: Int,
  pub readonly heap: Size = 0,
  pub readonly washed_away: Size = 0,
  pub readonly from_spring: Size = 0,
  pub readonly from_rain: Size = 0,
  pub readonly soaked: Size = 0,
  pub readonly dried: Size = 0,
  pub readonly ran_off: Size = 0,
} where ground.size == cell_count and silt.size == cell_count and water.size == cell_count
  // Every unit of earth is in the ground, in the water, on the heap or washed off the hill.
  claim @ground.sum() + @silt.sum() + @heap + @washed_away == @earth_at_start
  claim every method { @earth_at_start == old @earth_at_start }
  // Every unit of water that has arrived is still here, or has left in one of three ways.
  claim @water.sum() + @soaked + @dried + @ran_off == @from_spring + @from_rain

pub Land is Json

pub fn Land.new(take ground: List<Size>) -> Land {
  require ground.size == cell_count

  earth_at_start = ground.sum(height => Int(height))
  nothing = List<Size>.filled(cell_count, 0)
  Land { ground, silt: nothing, water: nothing, earth_at_start }
}

// The height of the water's surface, or of the ground if it's dry.
pub fn Land.surface(self, cell: Cell) -> Int { @ground[cell] + @water[cell] }

// ## Earth

// Cuts a cell down to this height, or fills it up as far as the heap allows.
pub fn Land.grade(edit self, cell: Cell, height: Size) {
  claim @ground[cell] == min(height, old @ground[cell] + old @heap)
  claim every other in 0..cell_count { other == cell or @ground[other] == (old @ground)[other] }
  claim identical(self, Land { ..old self, ground: @ground, heap: @heap })

  available = @ground[cell] + @heap
  @ground[cell] = min(height, available)
  @heap = available - @ground[cell]
}

pub fn Land.scour(edit self, cell: Cell, most: Size) {
  amount = min(most, @ground[cell])
  @ground[cell] -= amount
  @silt[cell] += amount
}

pub fn Land.settle(edit self, cell: Cell, most: Size) {
  amount = min(most, @silt[cell])
  @silt[cell] -= amount
  @ground[cell] += amount
}

// ## Water

pub fn Land.add_water(edit self, cell: Cell, amount: Size, source: Source) {
  @water[cell] += amount
  match source {
    :spring => @from_spring += amount
    :rain => @from_rain += amount
  }
}

pub fn Land.lose_water(edit self, cell: Cell, most: Size, loss: Loss) {
  amount = min(most, @water[cell])
  @water[cell] -= amount
  match loss {
    :soaking => @soaked += amount
    :drying => @dried += amount
  }
}

// Moves water, with its share of the silt, and returns how much water moved.
pub fn Land.spill(edit self, from: Cell, to: Cell, most: Size) -> Size {
  require from != to
  claim @water[from] == old @water[from] - result and @water[to] == old @water[to] + result

  // A bank holds back all the water that's below its top, and none that's above it.
  claim result == 0 or @surface(from) >= @ground[to]
  claim result == most or (result < most and (@water[from] == 0 or @surface(from) <= @ground[to]))
  claim @ground == old @ground

  held_back = max(@ground[to] - @ground[from], 0)
  amount = min(most, @water[from] - held_back)
  if amount <= 0 { return 0 }

  if @silt[from] > 0 {
    carried = @silt[from] * amount / @water[from]
    @silt[from] -= carried
    @silt[to] += carried
  }

  @water[from] -= amount
  @water[to] += amount
  amount
}

// Empties a cell that's off the hill.
pub fn Land.run_off(edit self, cell: Cell) {
  @ran_off += replace(edit @water[cell], 0)
  @washed_away += replace(edit @silt[cell], 0)
}
