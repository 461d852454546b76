// The shapes and words that a picture is made of. Positions and sizes are in pixels.
import markup
import unicode

pub table Font | size: Int | weight: Str | color: Str {
  title        | 22        | "bold"      | "#1c2430"
  heading      | 15        | "normal"    | "#1c2430"
  label        | 12        | "bold"      | "#1c2430"
  figure       | 12        | "normal"    | "#1c2430"
  note         | 11        | "normal"    | "#505a68"
}

// Returns a whole file. Later parts are drawn over earlier ones.
pub fn file(width: Int, height: Int, parts: [Html]) -> Text {
  image: Html = """
    <svg xmlns="http://www.w3.org/2000/svg" width="{width}" height="{height}"
      viewBox="0 0 {width} {height}" font-family="sans-serif">
    {box(0, 0, width, height, "#ffffff")}{parts}
    </svg>
    """

  image.xml()
}

pub fn group(parts: [Html]) -> Html { "<g>{parts}</g>\n" }

pub fn box(x: Int, y: Int, width: Int, height: Int, color: Str) -> Html {
  """
    <rect x="{x}" y="{y}" width="{width}" height="{height}" fill="{color}"/>
    """
}

// One line of our own words, whose baseline starts at `x` and `y`.
pub fn text(x: Int, y: Int, font: Font, words: Str) -> Html {
  """
    <text x="{x}" y="{y}" font-size="{font.size}" font-weight="{font.weight}"
      fill="{font.color}" xml:space="preserve">{words}</text>
    """
}

// The same for words that someone else chose, which are shortened to fit in `width`. The viewer's
// font isn't known, so an inner <svg> also clips any glyph that's wider or taller than we guessed.
pub fn fitted_text(x: Int, y: Int, font: Font, words: Str, width: Int) -> Html {
  line = text(x, y, font, shortened(on_one_line(words), font, width))
  (top, height) = (y - font.size * 6 / 5, font.size * 8 / 5)
  """
    <svg x="{x}" y="{top}" width="{width}" height="{height}"
      viewBox="{x} {top} {width} {height}" overflow="hidden">{line}</svg>
    """
}

fn on_one_line(words: Str) -> Text {
  var line = ""
  for c in words.chars {
    line.push_char(if c.is_unsafe_to_print() { ' ' } else { c })
  }

  line
}

fn shortened(words: Str, font: Font, width: Int) -> Text {
  if guessed_width(words, font) <= width { return words }

  var kept = "", room = width - guessed_width("…", font)
  for grapheme in unicode.graphemes(words) {
    room -= guessed_width(grapheme, font)
    if room < 0 { break }
    kept.add(grapheme)
  }

  "{kept}…"
}

// This errs on the wide side, for common bold fonts.
fn guessed_width(words: Str, font: Font) -> Int {
  words.char_list().sum(c => (font.size * percent_of_em(c)).ceil_div(100))
}

fn percent_of_em(c: Char) -> Int {
  match c {
    ' ' | 'f' | 'i' | 'j' | 'l' | 'r' | 't' => 50
    'm' | 'w' => 105
    'a'..='z' | '0'..='9' => 72
    else => if unicode.char_width(c) == 0 { 0 } else { 125 }
  }
}
