// What both pictures share: where each hole is drawn, its label, and the page around the board.
import markup
import unicode
import unicode/wrapping
import ../checklist { Section }
import ../holes { Area, Hole, column_label, row_label }
import ../layout { Layout }
import ../placements { clear_areas, screws }

// All lengths are in pixels.
pub const pitch = 32
const margin = 24
const ruler = 30
const line_height = 18
const char_width = 8
const max_line_chars = 58
const min_column_lines = 48

pub table Face | title: Str       | hint: Str {
  component    | "Component side" | "Seen from above. Blue lines are jumpers, and red marks are cuts on the other side."
  copper       | "Copper side"    | "Mirrored: turn the board over left to right, keeping strip A at the top. Cut at red, solder at silver."
}

// One face of a board, whose top left corner is at 0, 0.
pub data View { face: Face, rows: Int, columns: Int }

pub fn View.new(face: Face, layout: Layout) -> View {
  View { face, rows: layout.board.rows, columns: layout.board.columns }
}

pub fn View.width(self) -> Int { @columns * pitch }
pub fn View.height(self) -> Int { @rows * pitch }

// The centre of a column.
pub fn View.x(self, column: Int) -> Int {
  match @face {
    :component => column * pitch + pitch / 2
    :copper => (@columns - 1 - column) * pitch + pitch / 2
  }
}

// The centre of a strip.
pub fn View.y(self, row: Int) -> Int { row * pitch + pitch / 2 }

// Turning the board over left to right takes each hole to where the other picture has it.
pub proof fn views_are_mirrored(rows: Int, columns: Int, hole: Hole) {
  spec above = View { face: :component, rows, columns }
  spec below = View { face: :copper, rows, columns }
  claim below.x(hole.column) == above.width() - above.x(hole.column)
  claim below.y(hole.row) == above.y(hole.row)
}

pub fn View.strips(self) -> List<Html> {
  List.filled_by(@rows, row => "<rect y='{@y(row) - 13}' width='{@width()}' height='26'/>\n")
}

// Each hole shows its label when it's pointed at.
pub fn View.holes(self) -> List<Html> {
  var circles = List<Html>()
  for row in 0..@rows {
    for column in 0..@columns {
      label = Hole { row, column }.label()
      circles.push(
        "<circle cx='{@x(column)}' cy='{@y(row)}' r='4'><title>{label}</title></circle>\n"
      )
    }
  }

  circles
}

// Shades the clear areas, so that the strips show through. It goes behind every mark.
pub fn View.shading(self, layout: Layout) -> Html {
  shades = clear_areas(layout.circuit.placements).map(area => @shade(area))
  if shades.is_empty() { "" } else { "<g id='clear' fill='#38b6e8' opacity='0.45'>{shades}</g>" }
}

fn View.shade(self, area: Area) -> Html {
  (x, y) = (min(@x(area.left), @x(area.right)) - pitch / 2, @y(area.top) - pitch / 2)
  "<rect x='{x}' y='{y}' width='{area.columns() * pitch}' height='{area.rows() * pitch}'/>\n"
}

// Draws each screw's drilled hole and its washer, to scale. They go behind the holes and every
// other mark, and let the strips and any shading show through.
pub fn View.screws(self, layout: Layout) -> Html {
  marks = screws(layout.circuit.placements).map(hole => @screw(hole))
  if marks.is_empty() { return "" }
  "<g id='screws' font-size='9' font-weight='bold' text-anchor='middle'>{marks}</g>"
}

fn View.screw(self, hole: Hole) -> Html {
  (x, y) = (@x(hole.column), @y(hole.row))
  """
    <circle cx="{x}" cy="{y}" r="{pitch * 3 / 2 - 1}" fill="#7b4fe0" stroke="#26262a" opacity="0.6"/>
    <circle cx="{x}" cy="{y}" r="{pitch * 5 / 8}" fill="white" stroke="#26262a" stroke-width="2" opacity="0.7"/>
    <text x="{x}" y="{y - 6}">{hole.label()}</text>

    """
}

// The letters and numbers along all four edges.
fn View.rulers(self) -> Html {
  var labels = List<Html>()
  for column in 0..@columns {
    for y in [-8, @height() + 17] {
      labels.push("<text x='{@x(column)}' y='{y}'>{column_label(column)}</text>\n")
    }
  }

  for row in 0..@rows {
    for x in [-15, @width() + 15] {
      labels.push("<text x='{x}' y='{@y(row) + 4}'>{row_label(row)}</text>\n")
    }
  }

  "<g id='rulers' font-size='12' text-anchor='middle' fill='#444'>\n{labels}</g>\n"
}

// Some text that has been laid out, with its top left corner at 0, 0.
data Block { drawing: Html, width: Int, height: Int }

fn text_width(text: Str) -> Int { unicode.display_width(text) * char_width }

fn wrapped(text: Str, max_width: Int) -> List<Text> {
  wrapping.at_spaces(text, F64(max_width), line => F64(text_width(line)))
}

fn heading(layout: Layout, face: Face) -> Block {
  title = "{checklist.title(layout)}: {face.title}"
  var legend = ""
  if not clear_areas(layout.circuit.placements).is_empty() {
    legend.add(" Keep shaded holes clear.")
  }

  if not screws(layout.circuit.placements).is_empty() {
    legend.add(" Purple rings are the screws' washers.")
  }

  var lines: List<Text> = ["{face.hint}{legend}", checklist.board_summary(layout)]
  first_verdict_line = lines.size
  lines.push(checklist.verdict(layout))
  for problem in checklist.problems(layout) { lines.append(wrapped(problem, 100 * char_width)) }

  verdict_color = if layout.is_complete() { "#17692f" } else { "#c01818" }
  var texts: List<Html> = ["<text y='16' font-size='19' font-weight='bold'>{title}</text>\n"]
  var width = text_width(title) * 3 / 2
  for index, line in lines {
    (color, weight) = if index < first_verdict_line {
      ("#444", "normal")
    } else {
      (verdict_color, "bold")
    }

    texts.push(
      "<text y='{40 + index * line_height}' fill='{color}' font-weight='{weight}'>{line}</text>\n"
    )
    width = max(width, text_width(line))
  }

  Block { drawing: "{texts}", width, height: 40 + lines.size * line_height }
}

type Line = heading(Text) | step(Text) | continued(Text) | blank

fn checklist_lines(sections: [Section]) -> List<Line> {
  var lines = List<Line>()
  for section in sections {
    if not lines.is_empty() { lines.push(:blank) }
    lines.push(:heading(section.heading))
    for step in section.steps {
      for index, text in wrapped(step, max_line_chars * char_width) {
        lines.push(if index == 0 { :step(text) } else { :continued(text) })
      }
    }
  }

  lines
}

// Flows the checklist into columns that are about as tall as the board.
fn checklist_block(sections: [Section], board_height: Int) -> Block {
  lines = checklist_lines(sections)
  lines_per_column = max(board_height / line_height, min_column_lines)
  var drawn = List<Html>(), left = 0
  for column in lines.chunks(lines_per_column) {
    var width = 0
    for index, line in column {
      y = (index + 1) * line_height
      if line is :step(_) {
        drawn.push(
          "<rect x='{left}' y='{y - 10}' width='11' height='11' fill='none' stroke='#444'/>"
        )
      }

      match line {
        :heading(text) => {
          drawn.push("<text x='{left}' y='{y}' font-weight='bold'>{text}</text>\n")
          width = max(width, text_width(text))
        }
        :step(text) | :continued(text) => {
          drawn.push("<text x='{left + 18}' y='{y}'>{text}</text>\n")
          width = max(width, 18 + text_width(text))
        }
        :blank => {}
      }
    }

    left += width + margin
  }

  Block { drawing: "{drawn}", width: left, height: min(lines.size, lines_per_column) * line_height }
}

// A whole SVG file: a heading, the board with its rulers, and the checklist beside it.
pub fn page(layout: Layout, view: View, board: Html, sections: [Section]) -> Text {
  top = heading(layout, view.face)
  list = checklist_block(sections, view.height())
  body_y = margin + top.height
  list_x = 2 * margin + 2 * ruler + view.width()
  width = max(list_x + list.width, top.width + 2 * margin)
  height = body_y + max(view.height() + 2 * ruler, list.height) + margin
  svg: Html = """
    <svg xmlns="http://www.w3.org/2000/svg" width="{width}" height="{height}" viewBox="0 0 {width} {height}" font-family="monospace" font-size="13">
    <rect width="{width}" height="{height}" fill="white"/>
    <g id="heading" transform="translate({margin} {margin})">{top.drawing}</g>
    <g transform="translate({margin + ruler} {body_y + ruler})">
    {view.rulers()}{board}</g>
    <g id="checklist" transform="translate({list_x} {body_y})">{list.drawing}</g>
    </svg>
    """
  svg.xml() + "\n"
}
