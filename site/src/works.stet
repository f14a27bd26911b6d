// What the colony has made, drawn over the globe: mirrors and their beams, domes, and town lights.
import browser
import math { pi, tau }
import random
import ./estate { Estate }
import ./sky
import ./sphere { band_middle, center_x, center_y, half_width, radius, stripe_height }
import ./terrain { Terrain, band_height, map_height, map_width }
import ./worlds { Latitude }

pub fn draw_mirrors(pen: CanvasRenderingContext2D, estate: Estate) {
  for at in Latitude.all {
    y = band_middle(Int(at))
    count = estate.count(:mirror, at)
    if count > 0 { draw_beam(pen, y, F64(count)) }
    for mirror in 0..count {
      x = center_x - half_width(y) - 44.0 - 15.0 * F64(mirror / 3)
      draw_mirror(pen, x, center_y + y + 15.0 * F64((mirror + 1) % 3 - 1), is_aimed: true)
    }
  }

  for mirror in 0..estate.parked_mirrors {
    (x, y) = (16.0 + 12.0 * F64(mirror % 8), sphere.scene_height - 30.0 - 15.0 * F64(mirror / 8))
    draw_mirror(pen, x, y, is_aimed: false)
  }
}

fn draw_beam(pen: CanvasRenderingContext2D, band_y: F64, mirrors: F64) {
  (edge, y) = (center_x - half_width(band_y), center_y + band_y)
  (start, end) = (edge - 46.0, edge + 1.1 * half_width(band_y))
  light = pen.create_linear_gradient(start, 0, end, 0)
  light.add_color_stop(0, "rgb(255 200 110 / 0.08)")
  light.add_color_stop(0.2, "rgb(255 200 110 / {0.2 + 0.06 * mirrors})")
  light.add_color_stop(1, "rgb(255 200 110 / 0)")
  pen.fill_style = light

  spread = min(2.0 + 6.0 * mirrors, 20.0)
  pen.begin_path()
  pen.move_to(start, y - spread)
  pen.line_to(edge + 20.0, y - 0.46 * stripe_height)
  pen.line_to(end, y - 0.46 * stripe_height)
  pen.line_to(end, y + 0.46 * stripe_height)
  pen.line_to(edge + 20.0, y + 0.46 * stripe_height)
  pen.line_to(start, y + spread)
  pen.fill()
}

fn draw_mirror(pen: CanvasRenderingContext2D, x: F64, y: F64, is_aimed: Bool = true) {
  if is_aimed { sky.draw_glow(pen, x, y, 14.0, "255 210 130", 0.7) }
  pen.fill_style = if is_aimed { "#fff6dc" } else { "#7486aa" }
  pen.begin_path()
  pen.ellipse(x, y, 2.4, 6, -0.3, 0, tau)
  pen.fill()
}

// A place on dry land. `turn` is how far round the planet it is, and `y` is from the globe's
// center.
pub data Site { turn: F64, y: F64 }

const sites_per_band = 48

// Places to build in each band. Any run of them is spread round the planet, so some always show.
pub fn find_sites(land: Terrain) -> List<List<Site>> {
  var rng = random.new(1)
  List.filled_by(worlds.band_count, band => List.filled_by(sites_per_band, site => {
    golden_turn = (0.618034 * F64(site) + 0.37 * F64(band)).floor_mod(1.0)
    row = band * band_height + 12 + rng.below(band_height - 22)
    column = dry_column(land, row, (golden_turn * F64(map_width)).to_int_clamped(0, map_width - 1))
    Site {
      turn: F64(column) / F64(map_width),
      y: radius * (2.0 * F64(row) / F64(map_height) - 1.0),
    }
  }))
}

// The first land that's a short way east of a column. With none so near, the colony builds on
// rafts.
fn dry_column(land: Terrain, row: Size, from: Size) -> Size {
  for step in 0..map_width / 8 by 5 {
    column = (from + step) % map_width
    if land.heights[row * map_width + column] > 0.04 { return column }
  }

  from
}

// Where a site is on the canvas, and how squarely it faces us. It's none on the far side.
fn project(site: Site, spin: F64) -> (F64, F64, F64)? {
  angle = tau * (site.turn + spin - 0.25)
  if angle.cos() <= 0.08 { return none }
  (center_x + half_width(site.y) * angle.sin(), center_y + site.y, angle.cos())
}

// Each greenhouse is drawn as three domes, so that about one is always on this side.
pub fn draw_domes(pen: CanvasRenderingContext2D, estate: Estate, sites: [List<Site>], spin: F64) {
  pen.line_width = 0.9
  for at in Latitude.all {
    for site in sites[Int(at)][..3 * estate.count(:greenhouse, at)] {
      (x, y, facing) = project(site, spin) else continue
      sky.draw_glow(pen, x, y - 2.0, 16.0 * facing, "170 255 200", 0.5)
      pen.fill_style = "rgb(40 150 130 / 0.9)"
      pen.stroke_style = "#e4fff4"
      for width in [8.0, 3.5] {
        pen.begin_path()
        pen.ellipse(x, y + 3.0, width * facing, 8.0 * facing.sqrt(), 0, pi, tau)
        pen.close_path()
        pen.fill()
        pen.stroke()
      }
    }
  }
}

// People live where the farms are, or round the vault on the equator. Their lights show after dusk.
pub fn draw_towns(
  pen: CanvasRenderingContext2D,
  estate: Estate,
  awake: Size,
  sites: [List<Site>],
  spin: F64,
) {
  farms = estate.farms.sum()
  for at in Latitude.all {
    people = if farms > 0 {
      awake * estate.count(:farm, at) / farms
    } else if at == :equator {
      awake
    } else {
      0
    }

    for site in sites[Int(at)][sites_per_band - min(people, sites_per_band)..] {
      (x, y, _) = project(site, spin) else continue
      dusk = ((x - center_x) / half_width(site.y) - 0.25).clamp(0.0, 0.4) / 0.4
      if dusk == 0.0 { continue }
      sky.draw_glow(pen, x, y, 6.0, "255 190 80", 0.8 * dusk)
      pen.fill_style = "rgb(255 240 190 / {dusk})"
      pen.fill_rect(x - 0.7, y - 0.7, 1.4, 1.4)
    }
  }
}
