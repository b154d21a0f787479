// Smooths the honeycomb into maps of the ground, as it would be seen from straight above.
import gpu
import graphics { Frame, Output, Texture }
import shading { Camera2d, Rgba, Vec2, rgba, smoothstep, vec2 }
import ../rules/lattice { columns, row_spacing, rows }
import ./patches { Blend, Patch }

const extent: Vec2 = vec2(116, 61.5)

// Heights are stored from halfway up the hill, where a 16-bit float keeps the most of them.
const middle_height: F32 = 4

// `shape` has the height, and the shares of floor, of bank and of bare earth. `water` and `crop`
// are as in a Blend.
pub type Relief {
  pub readonly shape: Texture,
  pub readonly water: Texture,
  pub readonly crop: Texture,
}

pub fn Relief.new(edit frame: Frame, cells: gpu.Buffer<Patch>) -> Relief {
  maps = frame.render_to_textures(812, 492, [:rgba16_float; 3], (edit pass) => {
    pass.camera = Camera2d { top_left: Vec2.zero(), size: extent }
    pass.fill_with_output(
      :replace,
      pixel => to_maps(blend_near(cells.items(), pixel.position_2d())),
    )
  })

  Relief { shape: maps[0], water: maps[1], crop: maps[2] }
}

fn blend_near(cells: [Patch], place: Vec2) -> Blend {
  var sum = Blend {}, total: F32 = 0.00001
  first_row = (place.y / row_spacing - 1).to_int_clamped(0, rows - 4)
  for down in 0..4 {
    row = first_row + down
    column = (place.x - 1 - F32(row % 2) / 2).to_int_clamped(0, columns - 4)
    first = (row * (2 * columns + 1) + 1) / 2 + column
    for across in 0..4 {
      patch = cells.get(first + across) else continue
      weight = max(1 - (patch.place - place).length_squared() / 1.9, 0).powi(3)
      sum += patch.blend * weight
      total += weight
    }
  }

  sum / total
}

// Each kind of ground keeps its own height almost to its edge, so floors are flat and walls are
// steep.
fn to_maps(blend: Blend) -> Output {
  Blend { shares, heights, water, crop } = blend
  (floor, bank) = (max(shares.x, 0.0001), max(shares.y, 0.0001))
  slope = max(1 - floor - bank, 0.0001)
  on_bank = smoothstep(0.25, 0.75, bank / (bank + slope))
  on_floor = smoothstep(0.24, 0.6, floor)
  dry_height = heights.y / bank * on_bank + heights.z / slope * (1 - on_bank)
  height = heights.x / floor * on_floor + dry_height * (1 - on_floor)
  planted = max(crop.x, 0.0001)
  Output {
    color: rgba(
      height - middle_height,
      floor,
      bank,
      (shares.z + shares.w + heights.w) / (bank + slope),
    ),
    second: rgba(water.x / floor, water.y / floor, water.z / (bank + slope + 0.02), water.w),
    third: rgba(crop.x / floor, crop.y / planted, crop.z / planted, crop.w / floor),
  }
}

pub fn look_up(map: Texture, place: Vec2) -> Rgba { map.sample(place / extent) }

// It's in meters above the lake.
pub fn height_at(shape: Texture, place: Vec2) -> F32 { look_up(shape, place).r + middle_height }
