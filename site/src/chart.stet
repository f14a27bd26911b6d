// The temperature chart for the chosen band, with its legend.
import browser
import ./chart_drawing
import ./forecast
import ./plot { Plot }
import ./session
import ./words

live shown = Plot(session.current, session.selected)

pub view Chart() {
  var size = (0, 0)

  fn measure(canvas: HTMLCanvasElement) {
    ResizeObserver(_ => @size = (canvas.client_width, canvas.client_height)).observe(canvas)
  }

  task paint {
    restart on @shown, @size

    await next_draw()
    paint_on(document.element("canvas#chart"))
  }

  <figure>
    <div class="paper">
      <canvas
        id="chart"
        role="img"
        aria-label={description(@shown)}
        on.mount={measure(element)}
      ></canvas>
    </div>
    <figcaption>
      <span class="forecast">"As it stands"</span>
      if @shown.with_dust_kept_up is not none { <span class="dusted">"Dust kept up"</span> }
      if @shown.unaided is not none { <span class="unaided">"No aid"</span> }
      if @shown.tipping_point is some(point) {
        <span
          class="tipping"
          tabindex="0"
          data-tip="Above this, the band ends up thawed with no aid at all."
        >
          "Tipping point {words.degrees(point)}"
        </span>
      } else {
        <span
          class="no-tipping"
          tabindex="0"
          data-tip="With its neighbors as they are, this band freezes again once its aid is gone."
        >
          "Can't hold unaided"
        </span>
      }
    </figcaption>
  </figure>
}

fn paint_on(canvas: HTMLCanvasElement) {
  (width, height) = (F64(canvas.client_width), F64(canvas.client_height))
  sharpness = window.device_pixel_ratio
  canvas.width = (width * sharpness).round()
  canvas.height = (height * sharpness).round()
  pen = canvas.get_context("2d") else return
  pen.scale(sharpness, sharpness)
  chart_drawing.draw(pen, @shown, @shown.frame(width, height))
}

// The chart in words, for those who can't see it.
fn description(chart: Plot) -> Text {
  (now, later) = (chart.as_it_stands[0], chart.as_it_stands[forecast.horizon])
  var text = "Temperature chart. It's {words.degrees(now)} now, and {words.degrees(later)} in {forecast.horizon} years."
  if chart.outlook.floods is some(years) { text.add(" It floods {words.in_years(years)}.") }
  if chart.outlook.refreezes is some(years) { text.add(" It refreezes {words.in_years(years)}.") }
  text
}
