// Shows on the ground where the chosen tool would work.
import shading { Vec2, abs, smoothstep }
import ../rules/hill
import ../rules/tools { Tool, crop_radius }

// The hoe lights up the slope between two heights. The other tools have a ring of this radius.
pub type Cursor { place: Vec2 = Vec2.zero(), radius: F32 = -1, lowest: F32 = -9, highest: F32 = -9 }

pub const hidden = Cursor {}

pub fn Cursor.new(tool: Tool, place: Vec2, tier: Int) -> Cursor {
  rise = F32(hill.tier_height) / hill.meter
  match tool {
    :hoe if tier >= hill.tier_count => hidden
    :hoe => Cursor { place, lowest: F32(tier) * rise, highest: F32(tier + 1) * rise }
    :plant | :reap => Cursor { place, radius: crop_radius }
    :unmake => Cursor { place, radius: tools.unmake_radius }
    :notch(_) | :bank | :ditch | :stake => Cursor { place, radius: 1 }
  }
}

// How much to lighten the ground at a place that's this many meters high.
pub fn Cursor.glow(self, place: Vec2, meters: F32) -> F32 {
  distance = (place - @place).length()
  ring = smoothstep(0.2, 0.05, abs(distance - @radius)) * 0.5
  inside = min(meters - @lowest, @highest - meters)
  band = smoothstep(-0.015, 0.005, inside) * (0.09 + smoothstep(0.04, 0.01, inside) * 0.3)
  ring + band * smoothstep(22, 4, distance)
}
