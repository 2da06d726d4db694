// Pictures of a group's span against its modem's capture window.
import idmap { Id }
import extra/term_ui as ui
import extra/tui { Frame, Style }
import ./plan { Group, Plan }
import ./spectrum { Band, Khz, Width, mhz }

const muted = Style { dim: true }

// `band` is none for a group with no channels.
pub data Reading { band: Band?, window: Width }

pub fn Reading.of_group(plan: Plan, id: Id<Group>) -> Reading {
  group = plan.group(id)
  Reading {
    band: plan.plant.span(group.channels),
    window: plan.plant.modem(group.modem).window_khz,
  }
}

fn Reading.span(self) -> Khz { @band?.width() else 0 }
fn Reading.is_over(self) -> Bool { @span() > @window }

fn Reading.style(self) -> Style {
  Style { color: if @is_over() { :red } else { :green } }
}

pub fn Reading.figures(self) -> Text { "{mhz(@span())} of {mhz(@window)} MHz" }

// A bar as long as the window, of which the span is filled. It's only full if the window is.
// Solid blocks wouldn't do, since they look empty in the reverse video of the selected row.
pub fn Reading.show_bar(self) {
  if @is_over() {
    return ui.text("too wide by {mhz(@span() - @window)} MHz", style: @style())
  }

  ui.canvas(height: :fixed(1), (edit frame) => {
    filled = @span().mul_div(frame.columns, @window, :down) else panic("it's at most the columns")
    frame.put(0, 0, "■".repeat(filled), @style())
    frame.put(filled, 0, "·".repeat(frame.columns - filled), muted)
  })
}

fn Reading.sentence(self) -> Text {
  band = @band else return "The window is {mhz(@window)} MHz wide, wherever the first channel is."
  margin = mhz((@window - band.width()).abs())
  verdict = if @is_over() { "{margin} MHz too wide for" } else { "with {margin} MHz to spare in" }
  "{mhz(band.lower)} to {mhz(band.upper)} MHz, {verdict} the {mhz(@window)} MHz window."
}

// Lays a band of frequencies across some columns.
type Axis { band: Band, first_column: Size, columns: Size }

// `khz` is on the axis, and below its upper edge.
fn Axis.column_of(self, khz: Khz) -> Int {
  offset = (khz - @band.lower).mul_div(@columns, @band.width(), :down)
  @first_column + (offset else panic("it's less than the columns"))
}

// Even the narrowest band gets a column.
fn Axis.fill(self, edit frame: Frame, row: Size, band: Band, mark: Str, style: Style) {
  for column in @column_of(band.lower)..=@column_of(band.upper - 1) {
    frame.put(column, row, mark, style)
  }
}

// The window is drawn from the group's lower edge. An arrow shows that it goes on past the axis.
fn Axis.draw_window(self, edit frame: Frame, lower: Khz, window: Width, style: Style) {
  room = @band.upper - lower
  shown = Band { lower, upper: lower + min(window, room) }
  @fill(edit frame, 1, shown, "─", style)
  frame.put(@column_of(shown.upper - 1), 1, if window > room { "→" } else { "┘" }, style)
  frame.put(@column_of(lower), 1, "└", style)
}

// Draws the node's channels by frequency, with the group's own raised and the window below them.
pub fn show_spectrum(plan: Plan, id: Id<Group>) {
  plant = plan.plant
  lineup = plant.lineup(plan.node_of(id))
  whole = plant.span(lineup) else return ui.label(" This node carries no channels.", style: muted)
  reading = Reading.of_group(plan, id)

  ui.canvas(height: :fixed(2), (edit frame) => {
    (low, high) = (" {mhz(whole.lower)} ", " {mhz(whole.upper)} MHz ")
    columns = Size.of(frame.columns - low.size - high.size) else return
    axis = Axis { band: whole, first_column: low.size, columns }
    for each in lineup {
      axis.fill(edit frame, 0, plant.channel(each).band(), "▂", muted)
    }

    for each in plan.group(id).channels {
      axis.fill(edit frame, 0, plant.channel(each).band(), "▇", reading.style())
    }

    frame.put(0, 0, low, muted)
    frame.put(low.size + columns, 0, high, muted)
    if reading.band is some(band) {
      axis.draw_window(edit frame, band.lower, reading.window, Style { color: :cyan })
    }
  })

  ui.label(" {reading.sentence()}")
}
