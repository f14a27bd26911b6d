// Colors the map from the state of each band. The ice that's drawn is the ice that reflects.
import ./climate
import ./estate { Estate }
import ./farming
import ./noise { blend }
import ./terrain { Terrain, band_height, map_width }
import ./worlds { Latitude }

// How a band looks. Each of these goes from 0 to 1.
pub data Look { ice: F64, dust: F64, greenery: F64, fields: F64, flood: F64 }

pub fn looks_of(estate: Estate) -> List<Look> {
  Latitude.all.map(at => {
    band = estate.band(at)
    Look {
      ice: F64(climate.ice_cover(band.temperature)) / 1000.0,
      dust: F64(band.aid.dust) / F64(climate.max_dust),
      greenery: (F64(band.temperature) / F64(farming.best_crop_point)).clamp(0.0, 1.0),
      fields: F64(estate.count(:farm, at)) / F64(max(estate.limit(:farm, at), 1)),
      flood: if farming.condition(band.temperature) == :flooded { 1.0 } else { 0.0 },
    }
  })
}

data Color { red: F64, green: F64, blue: F64 }

fn rgb(red: F64, green: F64, blue: F64) -> Color { Color { red, green, blue } }

const deep_sea = rgb(12.0, 48.0, 104.0)
const shallows = rgb(38.0, 136.0, 172.0)
const floodwater = rgb(122.0, 132.0, 112.0)
const bare_ground = rgb(138.0, 108.0, 80.0)
const meadow = rgb(66.0, 128.0, 62.0)
const highland = rgb(152.0, 136.0, 108.0)
const young_crop = rgb(112.0, 164.0, 66.0)
const ripe_crop = rgb(216.0, 186.0, 92.0)
const sea_ice = rgb(196.0, 220.0, 242.0)
const snow = rgb(240.0, 245.0, 253.0)
const soot = rgb(58.0, 50.0, 56.0)

// A flood covers the ground up to this height, which is also as high as the fields go.
const lowland_height = 0.3

// One band's stripe of the map, with four bytes for each point: red, green, blue and alpha.
pub fn paint_stripe(land: Terrain, looks: [Look], band: Size) -> List<u8> {
  var pixels = List.filled(4 * map_width * band_height, u8(255)), next = 0
  for row in band * band_height..(band + 1) * band_height {
    var west = F64(land.heights[(row + 1) * map_width - 1])
    for column in 0..map_width {
      height = F64(land.heights[row * map_width + column])
      grain = F64(land.grain[row * map_width + column])

      // The grain bends the edges of the bands, which would otherwise look ruled.
      look = look_at(looks, F64(row) + 12.0 * grain + 8.0 * height)
      color = color_of(look, height, grain, field_lot(column, row))

      // The sun is in the west, so slopes that rise eastward catch its light.
      light = if height > 0.0 { 1.0 + 1.9 * (height - west) } else { 1.0 }
      pixels[next] = byte(color.red * light)
      pixels[next + 1] = byte(color.green * light)
      pixels[next + 2] = byte(color.blue * light)
      next += 4
      west = height
    }
  }

  pixels
}

// A stripe depends on its own band and, at its edges, on the two beside it.
pub fn has_stripe_changed(was: [Look], now: [Look], band: Size) -> Bool {
  (from, to) = (max(band - 1, 0), min(band + 2, now.size))
  was.size != now.size or was[from..to] != now[from..to]
}

// Each band keeps its own look, apart from a narrow blend at its edges.
fn look_at(looks: [Look], row: F64) -> Look {
  (north, south, position) = terrain.between_bands(row)
  (a, b, share) = (looks[north], looks[south], ramp(position, 0.3, 0.7))
  Look {
    ice: blend(a.ice, b.ice, share),
    dust: blend(a.dust, b.dust, share),
    greenery: max(a.greenery * ramp(share, 1.0, 0.6), b.greenery * ramp(share, 0.0, 0.4)),
    fields: if share < 0.5 { a.fields } else { b.fields },
    flood: blend(a.flood, b.flood, share),
  }
}

fn color_of(look: Look, height: F64, grain: F64, lot: F64) -> Color {
  // The sea opens first, and the peaks are the last to lose their snow.
  thaws_below = (0.5 - 0.8 * height + 0.7 * grain).clamp(0.06, 0.94)
  ice = ramp(look.ice, thaws_below - 0.05, thaws_below + 0.05)
  if ice == 1.0 { return ice_color(look, height, grain) }
  open = open_color(look, height, grain, lot)
  if ice == 0.0 { open } else { mix(open, ice_color(look, height, grain), ice) }
}

fn ice_color(look: Look, height: F64, grain: F64) -> Color {
  crack = ramp(grain.abs(), 0.03, 0.0)
  floes = mix(sea_ice, snow, 0.6 * ramp(height, -0.3, 0.0) * ramp(grain, -0.6, 0.6) + 0.3 * crack)
  clean = mix(floes, snow, ramp(height, -0.01, 0.02))
  mix(clean, soot, look.dust * (0.42 + 0.4 * ramp(grain, -0.35, 0.35)))
}

fn open_color(look: Look, height: F64, grain: F64, lot: F64) -> Color {
  sea = mix(deep_sea, shallows, ramp(height, -0.22, 0.03))
  if height < -0.01 { return sea }

  wild = mix(bare_ground, meadow, look.greenery * ramp(grain, -0.7, 0.1))
  is_field = 0.02 < height < lowland_height and lot < 0.7 * look.fields
  ground = if is_field {
    mix(young_crop, ripe_crop, (lot * 37.0).floor_mod(1.0))
  } else {
    mix(wild, highland, ramp(height, 0.25, 0.6))
  }

  water = mix(sea, floodwater, look.flood * ramp(height, 0.0, 0.2))
  shore = look.flood * (lowland_height + 0.05)
  mix(water, ground, ramp(height, shore - 0.01, shore + 0.01))
}

// A scattered number from 0 to 1 that's the same all over one field. The low ones are sown first.
fn field_lot(column: Size, row: Size) -> F64 {
  strip = row / 4
  field = (column + 2 * strip) / 5
  F64((field * field * 31 + field * strip * 57 + strip * strip * 83 + field * 13) % 101) / 101.0
}

// Goes from 0 at `from` to 1 at `to`, and is level beyond them.
fn ramp(value: F64, from: F64, to: F64) -> F64 { ((value - from) / (to - from)).clamp(0.0, 1.0) }

fn mix(a: Color, b: Color, share: F64) -> Color {
  rgb(blend(a.red, b.red, share), blend(a.green, b.green, share), blend(a.blue, b.blue, share))
}

fn byte(level: F64) -> u8 { u8(level.to_int_clamped(0, 255)) }
