// The lie of a world's land, as a map whose rows are evenly spaced in the sine of latitude. On such
// a map, as on a globe seen from the side, every band is a stripe of the same height.
import math { tau }
import ./noise { Noise, blend }
import ./worlds { Latitude, World, band_count }

pub const map_width = 1152
pub const band_height = 48
pub const map_height = band_height * band_count

// Each list has a value for every point of the map, row by row.
pub data Terrain {
  // Sea level is 0, and the highest ground is near 1.
  heights: List<F32>,
  // Fine noise from -1 to 1, drawn out from east to west as if by the wind.
  grain: List<F32>,
}

pub fn survey(world: World) -> Terrain {
  bumps = Noise(u64(Int(world) + 5))
  compass = List.filled_by(map_width, column => {
    longitude = tau * F64(column) / F64(map_width)
    (longitude.sin(), longitude.cos())
  })

  var heights = List<F32>(), grain = List<F32>()
  for row in 0..map_height {
    y = 1.0 - 2.0 * (F64(row) + 0.5) / F64(map_height)
    radius = (1.0 - y * y).sqrt()
    uplift = uplift_at(world, row)
    for (sine, cosine) in compass {
      (x, z) = (radius * sine, radius * cosine)
      heights.push(F32(1.3 * bumps.layered(3.0 * x, 3.0 * y, 3.0 * z, 6, 0.56) + uplift))
      grain.push(F32(1.4 * bumps.layered(9.0 * z, 20.0 * y, 9.0 * x, 3, 0.62)))
    }
  }

  Terrain { heights, grain }
}

// Raises the bands that have room for many farms, and sinks those that have none.
fn uplift_at(world: World, row: Int) -> F64 {
  (north, south, share) = between_bands(F64(row))
  plots = blend(F64(world.plots(Latitude.all[north])), F64(world.plots(Latitude.all[south])), share)
  0.23 * plots.sqrt() - 0.4
}

// The two bands whose middles a row lies between, and how far it is from the first to the second.
pub fn between_bands(row: F64) -> (Size, Size, F64) {
  position = (row / F64(band_height) - 0.5).clamp(0.0, F64(band_count - 1))
  north = position.to_int_clamped(0, band_count - 2)
  (north, north + 1, position - F64(north))
}
