// The underside of the board: its strips, the cuts to make and the joints to solder.
import markup
import ../board { Cut }
import ../checklist
import ../holes { Hole }
import ../layout { Layout }
import ./sheet { View, pitch }

const board_color = "#4a3820"

pub fn svg(layout: Layout) -> Text {
  view = View(:copper, layout)
  cuts = layout.board.cuts.map(cut => cut_mark(view, cut))
  pins = layout.terminals.map(terminal => joint(view, terminal.hole))
  jumper_ends = layout.board.jumpers.flat_map(jumper => [
    joint(view, jumper.upper_end()),
    joint(view, jumper.lower_end()),
  ])
  board: Html = """
    <rect width="{view.width()}" height="{view.height()}" fill="{board_color}"/>
    <g id="strips" fill="#dc9558">{view.strips()}</g>{view.shading(layout)}{view.screws(layout)}
    <g id="holes" fill="{board_color}">{view.holes()}</g>
    <g font-size="9" font-weight="bold" text-anchor="middle">
    <g id="cuts">{cuts}</g>
    <g id="joints">{pins}{jumper_ends}</g>
    </g>
    """
  sheet.page(layout, view, board, checklist.sections(layout))
}

fn joint(view: View, hole: Hole) -> Html {
  (x, y) = (view.x(hole.column), view.y(hole.row))
  "<circle cx='{x}' cy='{y}' r='12' fill='#eceff2' stroke='#6f777f'/><text x='{x}' y='{y + 3}'>{hole.label()}</text>\n"
}

fn cut_mark(view: View, cut: Cut) -> Html {
  (x, y) = (view.x(cut.hole.column), view.y(cut.hole.row))
  match cut.tool {
    :drill => "<circle cx='{x}' cy='{y}' r='{pitch / 2 - 1}' fill='#c01818' stroke='{board_color}' stroke-width='2'/><text x='{x}' y='{y + 3}' fill='white'>{cut.hole.label()}</text>\n"
    :knife => {
      middle = (x + view.x(cut.hole.column + 1)) / 2
      "<rect x='{middle - 3}' y='{y - 15}' width='6' height='30' fill='#c01818' stroke='{board_color}'/>\n"
    }
  }
}
