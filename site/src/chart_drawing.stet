// Draws the temperature chart.
import browser
import math { tau }
import ./climate { degree }
import ./farming
import ./game
import ./plot { Frame, Plot }
import ./words

// The legend in chart.css has the same colors.
const past_color = "#ffffff"
const forecast_color = "#ffc46b"
const dust_color = "#c9a6ff"
const unaided_color = "#7fb4f0"
const tipping_color = "#8fdc84"
const alarm_color = "#ff8d7a"
const faint_color = "#98a7c4"

const font = "11px system-ui, sans-serif"

pub fn draw(pen: CanvasRenderingContext2D, shown: Plot, frame: Frame) {
  pen.font = font
  pen.text_baseline = :middle
  pen.line_join = :round
  draw_zones(pen, frame)
  draw_axes(pen, frame, shown.year)
  if shown.tipping_point is some(point) {
    pen.set_line_dash([2.0, 3.0])
    draw_rule(pen, frame.left, frame.y(point), frame.right, frame.y(point), tipping_color)
  }

  if shown.unaided is some(line) {
    draw_line(pen, frame, shown.year, line, unaided_color, [2.0, 4.0])
  }

  if shown.with_dust_kept_up is some(line) {
    draw_line(pen, frame, shown.year, line, dust_color, [6.0, 4.0])
  }

  draw_line(pen, frame, shown.year, shown.as_it_stands, forecast_color, [])
  draw_line(pen, frame, shown.first_year(), shown.past, past_color, [])
  dim_after_the_end(pen, frame)
  draw_dot(pen, frame.x(shown.year), frame.y(shown.as_it_stands[0]), past_color)

  if shown.outlook.floods is some(years) { draw_warning(pen, frame, shown, years, "Floods") }
  if shown.outlook.refreezes is some(years) { draw_warning(pen, frame, shown, years, "Refreezes") }
}

fn draw_zones(pen: CanvasRenderingContext2D, frame: Frame) {
  draw_zone(pen, frame, frame.coldest, climate.ice_bound, "ICE", "150 190 240")
  draw_zone(pen, frame, climate.ice_bound, climate.thaw_point, "MELTING", "90 214 232")
  draw_zone(pen, frame, climate.thaw_point, farming.flood_point, "FARMS GROW", "130 220 120")
  draw_zone(pen, frame, farming.flood_point, frame.hottest, "FLOOD", "255 120 100")
}

fn draw_zone(
  pen: CanvasRenderingContext2D,
  frame: Frame,
  from: Int,
  to: Int,
  name: Str,
  color: Str,
) {
  (top, height) = (frame.y(to), frame.y(from) - frame.y(to))
  pen.fill_style = "rgb({color} / 0.14)"
  pen.fill_rect(frame.left, top, frame.right - frame.left, height)
  pen.fill_style = "rgb({color} / 0.85)"
  pen.font = "9px system-ui, sans-serif"
  pen.text_align = :left
  pen.fill_text(name, frame.left + 6.0, top + height - min(height / 2.0, 6.0))
  pen.font = font
}

fn draw_axes(pen: CanvasRenderingContext2D, frame: Frame, this_year: Int) {
  pen.fill_style = faint_color
  pen.text_align = :right
  var last_label_y = frame.bottom + 100.0
  for temperature in frame.coldest..=frame.hottest by 10 * degree {
    y = frame.y(temperature)
    draw_rule(pen, frame.left, y, frame.right, y, "rgb(255 255 255 / 0.05)")
    if last_label_y - y < 13.0 { continue }
    pen.fill_text(words.whole_degrees(temperature), frame.left - 5.0, y)
    last_label_y = y
  }

  pen.text_align = :center
  years_apart = if frame.x(this_year + 2) - frame.x(this_year) > 36.0 { 2 } else { 4 }
  for year in frame.first_year..=frame.last_year {
    if (year - this_year) % years_apart != 0 { continue }
    pen.fill_style = if year == this_year { past_color } else { faint_color }
    pen.fill_text(
      if year == this_year { "Year {year}" } else { "{year}" },
      frame.x(year),
      frame.bottom + 12.0,
    )
  }

  draw_rule(
    pen,
    frame.x(this_year),
    frame.top,
    frame.x(this_year),
    frame.bottom,
    "rgb(255 255 255 / 0.22)",
  )
}

fn draw_rule(pen: CanvasRenderingContext2D, x1: F64, y1: F64, x2: F64, y2: F64, color: Str) {
  pen.stroke_style = color
  pen.line_width = 1
  pen.begin_path()
  pen.move_to(x1, y1)
  pen.line_to(x2, y2)
  pen.stroke()
}

fn draw_line(
  pen: CanvasRenderingContext2D,
  frame: Frame,
  first_year: Int,
  temperatures: [Int],
  color: Str,
  dashes: [F64],
) {
  pen.stroke_style = color
  pen.line_width = if dashes.is_empty() { 2.6 } else { 1.8 }
  pen.set_line_dash(dashes)
  pen.begin_path()
  for years, temperature in temperatures {
    pen.line_to(frame.x(first_year + years), frame.y(temperature))
  }

  pen.stroke()
}

// A year's mark is at its start, so the last year ends at the mark of the one after.
fn dim_after_the_end(pen: CanvasRenderingContext2D, frame: Frame) {
  if frame.last_year <= game.last_year + 1 { return }
  left = frame.x(game.last_year + 1)
  pen.fill_style = "rgb(7 11 22 / 0.6)"
  pen.fill_rect(left, frame.top, frame.right - left, frame.bottom - frame.top)
}

fn draw_dot(pen: CanvasRenderingContext2D, x: F64, y: F64, color: Str) {
  pen.fill_style = color
  pen.begin_path()
  pen.arc(x, y, 4.5, 0, tau)
  pen.fill()
}

// Marks the first year that ends in trouble, with a tag that's kept inside the chart.
fn draw_warning(
  pen: CanvasRenderingContext2D,
  frame: Frame,
  shown: Plot,
  years: Int,
  trouble: Str,
) {
  (x, y) = (frame.x(shown.year + years), frame.y(shown.as_it_stands[years]))
  draw_dot(pen, x, y, alarm_color)

  text = "{trouble} {words.in_years(years)}"
  pen.font = "bold {font}"
  width = pen.measure_text(text).width + 12.0
  left = min(x + 6.0, frame.right - width)
  top = if trouble == "Floods" { y + 7.0 } else { y - 25.0 }
  pen.begin_path()
  pen.round_rect(left, top, width, 18, 5)
  pen.fill()
  pen.fill_style = "#2a0d08"
  pen.text_align = :left
  pen.fill_text(text, left + 6.0, top + 9.5)
}
