// Reads a picture back. It only accepts well-formed XML, with no tag or attribute that could run or
// load anything.
import ./report { Report }

const known_tags: List<Text> = ["svg", "g", "rect", "text"]

const known_attributes: List<Text> = [
  "xmlns", "xml:space", "viewBox", "overflow", "x", "y", "width", "height", "fill", "font-family",
  "font-size", "font-weight",
]

const entities: List<(Text, Text)> = [
  ("&lt;", "<"),
  ("&gt;", ">"),
  ("&quot;", `"`),
  ("&#39;", "'"),
  ("&amp;", "&"),
]

pub data Rectangle { x: Int, y: Int, width: Int, height: Int, color: Text }
pub data Line { x: Int, y: Int, size: Int, words: Text }
pub data Drawn { width: Int, height: Int, boxes: List<Rectangle>, lines: List<Line> }

data Tag { name: Text, attributes: Map<Text, Text> }

fn read_tag(source: Str) -> Tag {
  (name, rest) = source.cut(' ')
  expect known_tags.has(name)
  pieces = (rest else "").split('"').list()
  expect pieces.size % 2 == 1 and pieces.last() == ""

  var attributes = Map<Text, Text>()
  for pair in pieces[..pieces.size - 1].chunks(2) {
    key = pair[0].trim().strip_suffix("=") else panic("an attribute has no value")
    expect known_attributes.has(key) and not attributes.has(key) and not pair[1].has('(')
    attributes[key] = unescaped(pair[1])
  }

  Tag { name, attributes }
}

fn Tag.number(self, key: Str) -> Int { @attributes[key].to_int() else panic("not a number") }

fn unescaped(source: Str) -> Text {
  for c in source.chars { expect c >= ' ' and c is not '\u{fffe}' | '\u{ffff}' }
  expect source.count("&") == entities.sum(((entity, _)) => source.count(entity))

  var words: Text = source
  for (entity, plain) in entities { words = words.replace(entity, plain) }
  words
}

pub fn read(file: Str) -> Drawn {
  expect file.starts_with(`<svg xmlns="http://www.w3.org/2000/svg"`)
  pieces = file[1..].split('<').list()
  var open = List<Text>(), boxes = List<Rectangle>(), lines = List<Line>()
  for i, piece in pieces {
    (source, some(content)) = piece.cut('>') else panic("a tag isn't closed")
    expect open.is_empty() == (i == 0)
    expect content.is_blank() or source.starts_with("text ")
    if source.strip_prefix("/") is some(name) {
      expect open.pop() == name
      continue
    }

    tag = read_tag(source.trim_suffix("/"))
    if not source.ends_with("/") { open.push(tag.name) }
    if tag.name == "text" {
      (x, y) = (tag.number("x"), tag.number("y"))
      lines.push(Line { x, y, size: tag.number("font-size"), words: unescaped(content) })
    } else if tag.name == "rect" {
      (x, y, color) = (tag.number("x"), tag.number("y"), tag.attributes["fill"])
      boxes.push(Rectangle {
        x,
        y,
        width: tag.number("width"),
        height: tag.number("height"),
        color,
      })
    }
  }

  expect open.is_empty()
  root = read_tag(pieces[0].cut('>').0)
  Drawn { width: root.number("width"), height: root.number("height"), boxes, lines }
}

pub fn Drawn.says(self, words: Str) -> Bool { @lines.any(line => line.words == words) }

fn Drawn.x_of(self, label: Str) -> Int {
  @lines.first_where(line => line.words == label)?.x else panic("a label is missing")
}

// The numbers in the column that has this label, from top to bottom.
pub fn Drawn.under(self, label: Str) -> List<Line> {
  x = @x_of(label)
  numbers = @lines.filter(line => x <= line.x and line.words.replace(",", "").to_int() is not none)
  numbers.sorted_by(line => (line.y, line.x)).chunks_by(line => line.y).map(row => row[0])
}

fn Drawn.expect_column(self, label: Str, figures: [Int]) {
  expect @under(label).map(line => line.words) == figures.map(figure => figure.with_commas())
  rows = @under("Panel").map(line => line.y)
  expect @under(label).map(line => line.y) == rows

  // Each bar is in its figure's row, and within a pixel of its share of the longest.
  x = @x_of(label)
  bars = @boxes.filter(box => box.x == x)
  expect bars.size == figures.size
  (longest, largest) = (bars.map(bar => bar.width).max() else 0, figures.max() else 0)
  for i, bar in bars {
    expect bar.y < rows[i] < bar.y + bar.height and (bar.width == 0) == (figures[i] == 0)
    expect (bar.width * largest - figures[i] * longest).abs() <= largest
  }
}

// The numbers of the panels whose rows have these words.
pub fn Drawn.marked(self, words: Str) -> List<Int> {
  marks = @lines.filter(line => line.words == words)
  rows = @under("Panel").filter(number => marks.any(mark => mark.y == number.y))
  rows.filter_map(number => number.words.to_int())
}

fn spanning(from: Int, to: Int) -> List<Int> { List.filled_by(to - from + 1, i => from + i) }

pub fn Drawn.expect_figures_of(self, report: Report) {
  panels = report.panels
  expect @under("Panel").map(line => line.words) == List.filled_by(panels.size, i => "{i + 1}")
  @expect_column("Reach", panels.map(panel => panel.reach))
  @expect_column("Skipped", panels.map(panel => panel.skipped))
  @expect_column("Lingerers", panels.map(panel => panel.lingerers))
  @expect_column("Rereaders", panels.map(panel => panel.rereaders))
  @expect_column("Left after", panels.map(panel => panel.left_after))

  expect @marked("Lingered on") == report.lingered_on.flat_map(run => spanning(run.from, run.to))
  for i in 0..3 {
    expected: List<Int> = report.slumps.get(i).map(slump => spanning(slump.from, slump.to)) else []
    expect @marked("Slump {i + 1}") == expected
  }
}

// This allows each character the width of a digit in a wide font.
fn Line.right(self) -> Int { @x + @words.char_count() * @size * 64 / 100 }

fn Line.top(self) -> Int { @y - @size }
fn Line.bottom(self) -> Int { @y + @size / 4 }

pub fn Drawn.expect_legible(self) {
  for box in @boxes {
    expect 0 <= box.x <= box.x + box.width <= @width and 0 <= box.y < box.y + box.height <= @height
  }

  lines = @lines.sorted_by(line => line.top())
  for i, line in lines {
    expect line.size >= 11
    expect 0 <= line.x and line.right() <= @width and 0 <= line.top() and line.bottom() <= @height
    for other in lines[i + 1..] {
      if other.top() >= line.bottom() { break }
      expect line.right() <= other.x or other.right() <= line.x
    }
  }
}
