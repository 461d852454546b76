// The geometry of an edition: one long strip, with panels down it.
import json { Json }

pub const max_panels = 500
pub const max_pixels = 100_000

// A width or a height, of a strip or of a screen.
pub type Pixels = Int where 1 <= it <= max_pixels

// A distance from the top of the strip, in the artwork's own pixels.
pub type Depth = Int where 0 <= it <= 100_000_000

// A panel includes its top row of pixels, and not its bottom one.
pub data Panel { top: Depth, bottom: Depth }
  where top < bottom, "must have its top above its bottom"

pub type Panels = List<Panel> where 1 <= it.size <= max_panels

// The gaps between panels are gutters.
pub data Strip { width: Pixels, panels: Panels }
  where are_in_order(panels), "must list its panels from top to bottom, without overlaps"

pub Strip is Json

fn are_in_order(panels: [Panel]) -> Bool {
  every i in 1..panels.size { panels[i - 1].bottom <= panels[i].top }
}

pub type Length = Int where 1 <= it <= 100_000_000

// The height of the panel at index `i`, with its share of the gutters beside it.
pub fn Strip.length_of(self, i: Size) -> Length {
  require i < @panels.size

  panel = @panels[i]
  above = if i == 0 { 0 } else { panel.top - @panels[i - 1].bottom }
  below = if i == @panels.size - 1 { 0 } else { @panels[i + 1].top - panel.bottom }
  panel.bottom - panel.top + min(above / 2, @width) + min(below / 2, @width)
}

// This is negative while the screen shows something above the strip, such as a header.
pub type ScrollPosition = Int where -100_000_000 <= it <= 100_000_000

// A screen, in the device's own pixels. The strip is scaled to fill its width.
pub data Screen { top: ScrollPosition, width: Pixels, height: Pixels }

type Edge = Int where -(1 << 44) <= it <= 1 << 44

// What a screen shows, in the artwork's pixels. It may reach past either end of the strip.
pub data View { top: Edge, bottom: Edge }

pub fn Screen.view(self, strip_width: Pixels) -> View {
  // Each edge is where the screen's edge falls on the artwork, rounded down.
  claim result.top * @width <= @top * strip_width < (result.top + 1) * @width
  claim result.bottom * @width <= (@top + @height) * strip_width < (result.bottom + 1) * @width
  claim every panel: Panel {
    if result.shows(panel) { @overlaps(panel, strip_width) }
  }

  View {
    top: (@top * strip_width).floor_div(@width),
    bottom: ((@top + @height) * strip_width).floor_div(@width),
  }
}

// Orders screens of any width by how far down the artwork they are. No width is over 100,000, so
// this scale tells apart any two positions that differ.
pub fn Screen.progress(self) -> Int { (@top * 10_000_000_000).floor_div(@width) }

pub proof fn progress_is_exact(a: Screen, b: Screen) {
  claim if a.progress() <= b.progress() { a.top * b.width <= b.top * a.width }

  (scale, widths) = (10_000_000_000, a.width * b.width)
  prove a.top * scale < (a.progress() + 1) * a.width
  prove b.progress() * widths <= b.top * a.width * scale
}

// Whether any of a panel is on the screen. It doesn't round, and shares nothing with `view`.
pub spec fn Screen.overlaps(self, panel: Panel, strip_width: Pixels) -> Bool {
  @top * strip_width < panel.bottom * @width and panel.top * @width < (@top + @height) * strip_width
}

pub fn View.visible_height(self, panel: Panel) -> Depth {
  max(min(@bottom, panel.bottom) - max(@top, panel.top), 0)
}

pub fn View.shows(self, panel: Panel) -> Bool {
  claim result == (@top < @bottom and @top < panel.bottom and panel.top < @bottom)

  @visible_height(panel) > 0
}

// A sliver at the edge of the screen can't be read. Half of the panel has to show, unless it's so
// tall that it fills half of the screen first.
pub fn View.shows_enough_of(self, panel: Panel) -> Bool {
  claim if @top <= panel.top and panel.bottom <= @bottom { result }
  claim if panel.top <= @top < @bottom <= panel.bottom { result }
  claim if result { not @shows_only_a_sliver_of(panel) }

  @shows(panel) and 2 * @visible_height(panel) >= min(panel.bottom - panel.top, @bottom - @top)
}

// Whether over half of the panel is off the screen, and over half of the screen is off the panel.
// It counts the rows that are left out, and shares nothing with `visible_height`.
pub spec fn View.shows_only_a_sliver_of(self, panel: Panel) -> Bool {
  panel_rows_left_out = max(@top - panel.top, 0) + max(panel.bottom - @bottom, 0)
  screen_rows_left_out = max(panel.top - @top, 0) + max(@bottom - panel.bottom, 0)
  2 * panel_rows_left_out > panel.bottom - panel.top and 2 * screen_rows_left_out > @bottom - @top
}
