// The stars, the sun, and the light and shade that make the globe look round.
import browser
import math { tau }
import random
import ./sphere { center_x, center_y, radius, scene_height, scene_width }

const sun_x = 62.0
const sun_y = 62.0

pub fn draw_backdrop(pen: CanvasRenderingContext2D) {
  var rng = random.new(7)
  for _ in 0..130 {
    size = 0.6 + 1.1 * rng.float() * rng.float()
    pen.fill_style = "rgb(205 220 255 / {0.2 + 0.6 * rng.float()})"
    pen.fill_rect(rng.float() * scene_width, rng.float() * scene_height, size, size)
  }

  draw_glow(pen, sun_x, sun_y, 60.0, "255 170 90", 0.4)
  draw_glow(pen, sun_x, sun_y, 22.0, "255 214 150", 1.0)
  pen.fill_style = "#fff3d6"
  pen.begin_path()
  pen.arc(sun_x, sun_y, 7, 0, tau)
  pen.fill()

  air = pen.create_radial_gradient(
    center_x,
    center_y,
    radius - 4.0,
    center_x - 9.0,
    center_y - 3.0,
    radius + 15.0,
  )
  air.add_color_stop(0, "rgb(130 190 255 / 0.6)")
  air.add_color_stop(0.4, "rgb(90 150 255 / 0.16)")
  air.add_color_stop(1, "rgb(90 150 255 / 0)")
  pen.fill_style = air
  sphere.trace_disc(pen, radius + 26.0)
  pen.fill()
}

pub fn draw_night(pen: CanvasRenderingContext2D) {
  (noon_x, noon_y) = (center_x - 0.55 * radius, center_y - 0.2 * radius)
  night = pen.create_radial_gradient(noon_x, noon_y, 0, noon_x, noon_y, 1.62 * radius)
  night.add_color_stop(0, "rgb(255 214 160 / 0.12)")
  night.add_color_stop(0.42, "rgb(40 50 100 / 0.06)")
  night.add_color_stop(0.68, "rgb(14 22 66 / 0.36)")
  night.add_color_stop(0.86, "rgb(6 10 34 / 0.76)")
  night.add_color_stop(1, "rgb(4 8 24 / 0.9)")
  pen.fill_style = night
  sphere.trace_disc(pen, radius + 0.5)
  pen.fill()

  haze = pen.create_radial_gradient(center_x, center_y, 0.82 * radius, center_x, center_y, radius)
  haze.add_color_stop(0, "rgb(90 150 240 / 0)")
  haze.add_color_stop(0.7, "rgb(90 150 240 / 0.1)")
  haze.add_color_stop(1, "rgb(110 170 255 / 0.34)")
  pen.fill_style = haze
  pen.fill()
}

// A soft spot of light. `color` is its red, green and blue, as in "255 170 90".
pub fn draw_glow(
  pen: CanvasRenderingContext2D,
  x: F64,
  y: F64,
  reach: F64,
  color: Str,
  strength: F64,
) {
  glow = pen.create_radial_gradient(x, y, 0, x, y, reach)
  glow.add_color_stop(0, "rgb({color} / {strength})")
  glow.add_color_stop(0.4, "rgb({color} / {0.35 * strength})")
  glow.add_color_stop(1, "rgb({color} / 0)")
  pen.fill_style = glow
  pen.fill_rect(x - reach, y - reach, 2.0 * reach, 2.0 * reach)
}
