// The days and the storms, which depend on nothing but the time.
import shading { random, smoothstep }

pub const ticks_per_second = 60
const ticks_per_day = 240 * ticks_per_second

// These are in seconds. The first storm waits until there's been time to bring in a crop.
pub const first_rain = 260
const storm_interval = 200
const warning_time = 20
const rain_time = 22
const clearing_time = 24

pub type Spell = fair | gathering | storm | clearing

// `hour` goes from 0.0 at one midnight to 1.0 at the next, and the last three from 0.0 to 1.0 too.
pub data Weather { day: Int, hour: F32, spell: Spell, gloom: F32, rain: F32, rainbow: F32 }

pub fn at(ticks: Size) -> Weather {
  since_midnight = ticks + ticks_per_day / 4
  since_first_warning = max(ticks - (first_rain - warning_time) * ticks_per_second, -1)
  storm = since_first_warning.floor_div(storm_interval * ticks_per_second)
  since_warning = since_first_warning.floor_mod(storm_interval * ticks_per_second)
  since_start = F32(since_warning) / ticks_per_second - warning_time
  since_end = since_start - rain_time
  strength: F32 = if storm == 0 { 0.8 } else { 0.5 + random(storm) * 0.5 }
  Weather {
    day: since_midnight / ticks_per_day + 1,
    hour: F32(since_midnight % ticks_per_day) / ticks_per_day,
    spell: spell(since_start),
    gloom: smoothstep(-warning_time, 0, since_start) * smoothstep(8, -3, since_end),
    rain: smoothstep(0, 4, since_start) * smoothstep(0, -4, since_end) * strength,
    rainbow: smoothstep(1, 7, since_end) * smoothstep(clearing_time, 15, since_end),
  }
}

fn spell(since_start: F32) -> Spell {
  if since_start < 0 { return :gathering }
  if since_start < rain_time { return :storm }
  if since_start < rain_time + clearing_time { :clearing } else { :fair }
}

test "rain falls only in a storm, which always gives twenty seconds' warning" (ticks: u32) {
  now = at(Int(ticks) + 20 * ticks_per_second)
  expect now.rain == 0 or now.spell is :storm
  expect now.spell is not :storm or at(ticks).spell is :gathering | :storm
}

expect [0, 239, 240, 260, 282, 306, 460].map(seconds => at(seconds * 60).spell)
  == [:fair, :fair, :gathering, :storm, :clearing, :fair, :storm]
