// The rice in one cell. It's tended twice a second, by the depth of the water in that same cell.
import json { Json }
import ./hill { mm }

const full_growth = 180
pub const full_vigor = 360

pub type Growth = Int where 0 <= it <= full_growth
pub type Vigor = Int where 1 <= it <= full_vigor

pub table Stage | shallowest: Int | deepest: Int {
  seedling      | 20 * mm         | 100 * mm
  growing       | 110 * mm        | 190 * mm
  ripening      | 0               | 50 * mm
}

pub type Fit = too_shallow | right | too_deep

pub fn Stage.fit(self, depth: Int) -> Fit {
  if depth < @shallowest { :too_shallow } else if depth > @deepest { :too_deep } else { :right }
}

pub data Rice { growth: Growth = 0, vigor: Vigor = full_vigor }
pub Rice is Json

pub fn Rice.stage(self) -> Stage {
  if @growth < 50 { :seedling } else if @growth < 130 { :growing } else { :ripening }
}

pub fn Rice.is_ripe(self) -> Bool { @growth == full_growth }

// It goes from 0.0 when the rice is planted to 1.0 when it's ripe.
pub fn Rice.maturity(self) -> F32 { F32(@growth) / full_growth }

pub fn Rice.weakness(self) -> F32 { 1 - F32(@vigor) / full_vigor }

pub spec fn suits(rice: Rice, depth: Int) -> Bool {
  (rice.growth < 50 and 20 * mm <= depth <= 100 * mm)
    or (50 <= rice.growth < 130 and 110 * mm <= depth <= 190 * mm)
    or (130 <= rice.growth and depth <= 50 * mm)
}

// Rice grows in a field at the right depth. Anywhere else it weakens, and returns none when it
// dies.
pub fn Rice.aged(self, depth: Size, is_in_field: Bool) -> Rice? {
  spec thrives = is_in_field and suits(self, depth)
  claim (result is none) == (not thrives and @vigor == 1)
  claim if result is some(after) {
    after.growth == (if thrives { min(@growth + 1, 180) } else { @growth })
      and after.vigor == (if thrives { @vigor } else { @vigor - 1 })
  }

  if is_in_field and @stage().fit(depth) is :right {
    return Rice { ..self, growth: min(@growth + 1, full_growth) }
  }

  Rice { ..self, vigor: try Vigor.of(@vigor - 1) }
}

// A perfect crop gives 720 grams, and each millimeter of silt under it adds 4%.
pub spec fn weight(rice: Rice, silt: Int) -> Int {
  720 * rice.vigor * (100 * mm + 4 * silt) / (360 * 100 * mm)
}

pub fn Rice.grams(self, silt: Size) -> Size {
  claim result == weight(self, silt)

  2 * @vigor * (25 * mm + silt) / (25 * mm)
}
