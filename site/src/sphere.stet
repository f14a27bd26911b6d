// Wraps the map round a sphere. Seen from the side, that's two stretches, which a canvas does fast:
// the columns are squeezed toward the edges, as on a drum, and then each row is cut to its length.
import browser
import math { tau }
import ./terrain { band_height, map_height, map_width }
import ./worlds

// The picture's own units. The canvas has twice as many pixels, and CSS fits it to the page.
pub const scene_width = 600.0
pub const scene_height = 540.0
pub const radius = 243.0
pub const center_x = 345.0
pub const center_y = scene_height / 2.0
pub const stripe_height = 2.0 * radius / F64(worlds.band_count)

const drum_width = 960
const drum_strip = 12

pub type Sphere { newest: Sheet, shown: Sheet, drum: Sheet }

// A canvas that isn't on the page.
type Sheet { canvas: OffscreenCanvas, pen: OffscreenCanvasRenderingContext2D }

fn Sheet.new(width: Int) -> Sheet {
  canvas = OffscreenCanvas(width, map_height)
  Sheet { canvas, pen: canvas.get_context("2d") else panic("a new canvas has a 2D context") }
}

// The map that's shown repeats its first half, so the side that faces us is always in one piece.
pub fn Sphere.new() -> Sphere {
  Sphere { newest: Sheet(map_width), shown: Sheet(map_width * 3 / 2), drum: Sheet(drum_width) }
}

pub fn Sphere.set_stripe(self, band: Size, pixels: [u8]) {
  @newest.pen.put_image_data(ImageData(pixels, map_width, band_height), 0, band * band_height)
}

// Moves what's shown part of the way to the newest map, or all the way if `share` is 1.
pub fn Sphere.fade_in(self, share: F64) {
  @shown.pen.global_alpha = share
  @shown.pen.draw_image(@newest.canvas, 0, 0)
  @shown.pen.draw_image(@newest.canvas, map_width, 0)
}

// `spin` is in turns, and the ground moves east as it grows.
pub fn Sphere.draw(self, pen: CanvasRenderingContext2D, spin: F64) {
  west_edge = (-spin).floor_mod(1.0) * F64(map_width)
  for left in 0..drum_width by drum_strip {
    (from, to) = (map_column(left), map_column(left + drum_strip))
    @drum.pen.draw_image(
      @shown.canvas,
      west_edge + from,
      0,
      to - from,
      map_height,
      left,
      0,
      drum_strip,
      map_height,
    )
  }

  pen.save()
  trace_disc(pen, radius)
  pen.clip()
  rows = 2 * radius.to_int_clamped()
  row_height = F64(map_height) / F64(rows)
  for row in 0..rows {
    y = F64(row) - radius
    half = half_width(min(y.abs(), (y + 1.0).abs()))
    pen.draw_image(
      @drum.canvas,
      0,
      F64(row) * row_height,
      drum_width,
      row_height,
      center_x - half,
      center_y + y,
      2.0 * half,
      1,
    )
  }

  pen.restore()
}

fn map_column(drum_column: Int) -> F64 {
  longitude = (2.0 * F64(drum_column) / F64(drum_width) - 1.0).asin()
  (longitude / tau + 0.25) * F64(map_width)
}

// How far below the globe's center a band's middle is.
pub fn band_middle(band: Size) -> F64 { (F64(band) + 0.5) * stripe_height - radius }

// Half the globe's width, at `y` above or below its center.
pub fn half_width(y: F64) -> F64 { max(radius * radius - y * y, 0.0).sqrt() }

pub fn trace_disc(pen: CanvasRenderingContext2D, disc_radius: F64) {
  pen.begin_path()
  pen.arc(center_x, center_y, disc_radius, 0, tau)
}
