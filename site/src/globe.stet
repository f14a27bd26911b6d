// The turning planet, with the list of bands beside it.
import browser
import ./band_list { BandList }
import ./estate { Estate }
import ./session
import ./sky
import ./sphere { Sphere, center_x, center_y, radius, scene_height, scene_width, stripe_height }
import ./surface
import ./terrain
import ./works
import ./worlds { Latitude, band_count }

const seconds_a_turn = 150.0
const fade_seconds = 0.9

// The globe turns so slowly that 30 frames a second are plenty.
const least_frame_ms = 30.0

// All that the picture depends on.
data Subject { estate: Estate, awake: Size, selected: Latitude }

live world = session.current.estate.world
live land = terrain.survey(@world)
live sites = works.find_sites(@land)

live subject = Subject {
  estate: session.current.estate,
  awake: session.current.colony.awake,
  selected: session.selected,
}

pub view Globe() {
  <div class="stage">
    <div class="scene">
      <canvas
        id="globe"
        width="1200"
        height="1080"
        role="presentation"
        on.click={if band_under(event) is some(at) { session.select(at) }}
        on.mount={await animate(element)}
      ></canvas>
      <div class="beside"><BandList/></div>
    </div>
  </div>
}

fn band_under(event: PointerEvent) -> Latitude? {
  scale = scene_width / event.width
  (x, y) = (event.x * scale - center_x, event.y * scale - center_y)
  if x.hypot(y) >= radius { return none }
  Latitude.all[((y + radius) / stripe_height).to_int_clamped(0, band_count - 1)]
}

fn animate(canvas: HTMLCanvasElement) {
  pen = canvas.get_context("2d") else return
  pen.scale(2, 2)
  globe = Sphere()
  var shown: Subject? = none
  var spin = 0.0, fade_left = 0.0
  var last_drawn = await Window.next_frame()
  loop {
    now = await Window.next_frame()
    if now - last_drawn < least_frame_ms { continue }
    seconds = min(now - last_drawn, 250.0) / 1000.0
    last_drawn = now

    is_still = Window.matches_media("(prefers-reduced-motion: reduce)")
    if is_still and shown == @subject and fade_left <= 0.0 { continue }
    if not is_still { spin += seconds / seconds_a_turn }
    if shown != @subject {
      if repaint(globe, shown) {
        fade_left = if is_still or shown is none { seconds } else { fade_seconds }
      }

      shown = @subject
    }

    if fade_left > 0.0 {
      globe.fade_in(min(seconds / fade_left, 1.0))
      fade_left -= seconds
    }

    draw_scene(pen, globe, spin)
  }
}

// Paints the stripes of the map that are out of date, and returns whether there were any.
fn repaint(globe: Sphere, shown: Subject?) -> Bool {
  was = if shown is some(it) and it.estate.world == @world {
    surface.looks_of(it.estate)
  } else {
    []
  }

  now = surface.looks_of(@subject.estate)
  for band in 0..band_count {
    if surface.has_stripe_changed(was, now, band) {
      globe.set_stripe(band, surface.paint_stripe(@land, now, band))
    }
  }

  was != now
}

fn draw_scene(pen: CanvasRenderingContext2D, globe: Sphere, spin: F64) {
  pen.clear_rect(0, 0, scene_width, scene_height)
  sky.draw_backdrop(pen)
  globe.draw(pen, spin)
  works.draw_domes(pen, @subject.estate, @sites, spin)
  sky.draw_night(pen)
  works.draw_towns(pen, @subject.estate, @subject.awake, @sites, spin)
  works.draw_mirrors(pen, @subject.estate)
  draw_band_edges(pen)
}

// Each edge runs on past the globe to the list, and those of the chosen band are lit.
fn draw_band_edges(pen: CanvasRenderingContext2D) {
  for edge in 0..=band_count {
    y = F64(edge) * stripe_height - radius
    is_lit = edge - Int(session.selected) is 0 | 1
    pen.stroke_style = if is_lit { "rgb(255 180 70 / 0.95)" } else { "rgb(110 135 185 / 0.25)" }
    pen.line_width = if is_lit { 1.3 } else { 0.6 }
    pen.begin_path()
    pen.move_to(center_x - sphere.half_width(y), center_y + y)
    pen.line_to(scene_width, center_y + y)
    pen.stroke()
  }
}
