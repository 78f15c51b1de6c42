// The top of the board: its parts and jumpers, over a faint view of the strips and cuts.
import markup
import unicode
import ../board { Cut, Jumper }
import ../checklist
import ../holes { Area, Hole }
import ../layout { Layout }
import ../parts { Flexible, Footprint, Kind, Part, Pose, Rigid }
import ./sheet { View, pitch }

// The gap between a body and the edge of the room that it has.
const inset = 3

// The radius of the disc behind a lead's name, if that has more than two letters.
const widest_lead = 13

// The radius of a lead that has no name.
const plain_lead = 5

pub fn svg(layout: Layout) -> Text {
  view = View(:component, layout)
  cuts = layout.board.cuts.map(cut => cut_mark(view, cut))
  jumpers = layout.board.jumpers.map(jumper => wire(view, jumper))
  var bodies = List<Html>(), leads = List<Html>(), names = List<Html>()
  for index, part in layout.circuit.parts {
    (pose, footprint) = (layout.board.poses[index], layout.footprints[index])
    bodies.push(body(view, part, pose))
    for pin, hole in footprint.leads { leads.push(lead(view, part, pin, hole)) }
    names.push(name_tag(view, part, footprint))
  }

  board: Html = """
    <rect width="{view.width()}" height="{view.height()}" fill="#f0e2bd" stroke="#a8935e"/>
    <g id="strips" fill="#e9d2a4">{view.strips()}</g>{view.shading(layout)}{view.screws(layout)}
    <g id="holes" fill="#a8935e">{view.holes()}</g>
    <g id="cuts" stroke="#d0574a" stroke-width="2.5" stroke-linecap="round">{cuts}</g>
    <g id="jumpers" fill="#1c5fc4" stroke="#1c5fc4">{jumpers}</g>
    <g id="bodies" stroke="#26262a" stroke-width="1.5">{bodies}</g>
    <g font-weight="bold" text-anchor="middle">
    <g id="leads">{leads}</g>
    <g id="names" stroke="white" stroke-width="3.5" stroke-linejoin="round" paint-order="stroke">{names}</g>
    </g>
    """
  sheet.page(layout, view, board, checklist.soldering_sections(layout))
}

fn cut_mark(view: View, cut: Cut) -> Html {
  (x, y) = (view.x(cut.hole.column), view.y(cut.hole.row))
  match cut.tool {
    :drill => "<path d='M{x - 7} {y - 7}l14 14m0 -14l-14 14'/>\n"
    :knife => "<path d='M{x + pitch / 2} {y - 12}v24'/>\n"
  }
}

fn wire(view: View, jumper: Jumper) -> Html {
  (x, top, bottom) = (view.x(jumper.column), view.y(jumper.top), view.y(jumper.bottom))
  """
    <path d="M{x} {top}V{bottom}" stroke-width="4"/>
    <circle cx="{x}" cy="{top}" r="6"/>
    <circle cx="{x}" cy="{bottom}" r="6"/>

    """
}

table color_of(kind: Kind) -> Str {
  :resistor           => "#d9ab6a"
  :diode              => "#e2794d"
  :capacitor          => "#f2c230"
  :electrolytic       => "#4b7fae"
  :led                => "#e5484d"
  :transistor or :dip => "#3b3b42"
  :header             => "#62626b"
  :custom             => "#4c9470"
}

// A body is drawn unturned about its origin, and then turned as its footprint is.
fn body(view: View, part: Part, pose: Pose) -> Html {
  shape = match part.shape {
    :flexible(flexible) => flexible_body(part, flexible, pose.span)
    :rigid(rigid) => rigid_body(part.kind, rigid)
  }

  (x, y) = (view.x(pose.origin.column), view.y(pose.origin.row))
  "<g transform='translate({x} {y}) rotate({pose.turn.degrees})' fill='{color_of(part.kind)}'>{shape}</g>\n"
}

fn flexible_body(part: Part, flexible: Flexible, span: Int) -> Html {
  leads: Html = "<path d='M0 0H{span * pitch}' stroke='#7d848c' stroke-width='3'/>"
  width = flexible.width * pitch - 2 * inset
  if flexible.stands_at(span) { return "{leads}<circle r='{width / 2}'/>" }

  // An axial body is drawn a little short, so that its leads show.
  length = flexible.length * pitch - if flexible.is_axial { 6 * inset } else { 2 * inset }
  left = (span * pitch - length) / 2
  corner = if flexible.is_axial { 7 } else { min(length, width) / 2 }
  cathode = if part.kind == :diode { part.pins.find_where(pin => pin.name == "K") } else { none }
  band: Html = if cathode is some(end) {
    // On a very short body the band moves toward its end, so as not to pass the middle.
    gap = min(6, length / 2 - 6)
    x = if end == 0 { left + gap } else { left + length - gap - 5 }
    "<rect class='band' x='{x}' y='{-width / 2}' width='5' height='{width}' fill='#26262a'/>"
  } else {
    ""
  }

  "{leads}<rect x='{left}' y='{-width / 2}' width='{length}' height='{width}' rx='{corner}'/>{band}"
}

fn rigid_body(kind: Kind, rigid: Rigid) -> Html {
  (left, top) =
    (rigid.body.left * pitch - pitch / 2 + inset, rigid.body.top * pitch - pitch / 2 + inset)
  (width, height) =
    (rigid.body.columns() * pitch - 2 * inset, rigid.body.rows() * pitch - 2 * inset)
  if kind == :transistor {
    return "<path d='M{left} {top + height}v-14a{width / 2} {height - 14} 0 0 1 {width} 0v14z'/>"
  }

  notch: Html = if kind == :dip {
    "<path d='M{left + width / 2 - 9} {top}a9 9 0 0 0 18 0' fill='#f0e2bd'/>"
  } else {
    ""
  }

  "<rect x='{left}' y='{top}' width='{width}' height='{height}' rx='3'/>{notch}"
}

// Leads are named unless the part can go in either way round.
fn has_named_leads(part: Part) -> Bool {
  not (part.kind is :resistor | :capacitor and part.pins.all(pin => pin.name is "1" | "2"))
}

fn lead(view: View, part: Part, pin: Int, hole: Hole) -> Html {
  (x, y) = (view.x(hole.column), view.y(hole.row))
  name = part.pins[pin].name
  if not has_named_leads(part) {
    return "<circle cx='{x}' cy='{y}' r='{plain_lead}' fill='#55595f'/>\n"
  }

  size = font_size(name, 25, 11)
  radius = if unicode.display_width(name) > 2 { widest_lead } else { 9 }
  "<circle cx='{x}' cy='{y}' r='{radius}' fill='#f4f5f7' stroke='#55595f'/><text x='{x}' y='{y + size / 3}' font-size='{size}'>{name}</text>\n"
}

// The size at which the text fits the width. Small print can be magnified, and an overlap can't.
fn font_size(text: Str, width: Int, largest: Int) -> Int {
  (width * 5 / (3 * max(unicode.display_width(text), 1))).clamp(1, largest)
}

// A part's name, centred on x and y.
data Tag { x: Int, y: Int, is_sideways: Bool, text: Text, size: Int }

// A tag is no longer than its part's body. A sideways one stops short enough to leave room for
// another part's tag on the edge between them.
fn Tag.new(part: Part, body: Area, x: Int, y: Int, is_sideways: Bool) -> Tag {
  (length, ends) = if is_sideways { (body.rows() * pitch, 20) } else { (body.columns() * pitch, 4) }
  text = tag_text(part, length)
  Tag { x, y, is_sideways, text, size: font_size(text, length - ends, 12) }
}

// Whether it, or its white edge, would come within `room` of a lead there.
fn Tag.crowds(self, x: Int, y: Int, room: Int) -> Bool {
  (along, across) = (unicode.display_width(@text) * @size * 3 / 10 + 2, 8)
  (half_width, half_height) = if @is_sideways { (across, along) } else { (along, across) }
  (x - @x).abs() < half_width + room and (y - @y).abs() < half_height + room
}

// A name goes in the middle of its body. If a lead is in the way, it goes between two strips, where
// no lead or ruler's letter can be. That's the top edge of a body that's on one strip.
fn name_tag(view: View, part: Part, footprint: Footprint) -> Html {
  area = footprint.body
  x = (view.x(area.left) + view.x(area.right)) / 2
  y = (view.y(area.top) + view.y(area.bottom)) / 2
  middle = Tag(part, area, x, y, is_sideways: area.rows() > area.columns())
  room = if has_named_leads(part) { widest_lead } else { plain_lead + 1 }
  is_crowded =
    footprint.leads.any(hole => middle.crowds(view.x(hole.column), view.y(hole.row), room))
  between_strips = view.y(area.top + area.rows() / 2) - pitch / 2
  tag = if is_crowded { Tag(part, area, x, between_strips, is_sideways: false) } else { middle }
  angle = if tag.is_sideways { -90 } else { 0 }
  "<text transform='translate({tag.x} {tag.y}) rotate({angle})' y='4' font-size='{tag.size}'>{tag.text}</text>\n"
}

// The value is shown too if it fits, and wouldn't hide which way round the part goes.
fn tag_text(part: Part, room: Int) -> Text {
  full = "{part.name} {part.value}"
  is_shown = part.kind is not :diode | :led | :electrolytic and font_size(full, room - 24, 12) >= 10
  if is_shown { full.trim() } else { part.name }
}
