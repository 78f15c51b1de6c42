// These tests run the real main on a simulated machine. The helpers come first, and then the tests
// by topic:
// - Options and exit codes
// - Saving
// - Reading a circuit
// - Lying flat or standing on end
// - Fixes, rows, edges and clear areas
// - Screws
// - Pins that are shut in
// - The checklist
// - The pictures
import server/scenarios { CommandResult, check_concurrent, read_file, run_command, write_file }
import ./pictures/proofreading { Picture, expect_same_board }

const relay: Str = embed "../examples/relay.txt"
const pair = "part J1 header pins=2\npart C1 capacitor\nnet A J1.1 C1.1\nnet B J1.2 C1.2\n"

const two_headers =
  "part J1 header pins=A,B\npart J2 header pins=A,B\nnet A J1.A J2.A\nnet B J1.B J2.B\n"

const boxed_in = "part K1 custom pins=1,2,3;4,5,6;7,8,9\npart J1 header pins=1\nnet M K1.5 J1.1\n"

const usual_arguments = "c.txt --out board"
const too_large = "- No layout was found that fits the board size given. This one is larger."
const shut_in = "has a pin shut in whichever way it's turned, so no seed or effort will help."
const check_spares = "Check that these pins are meant to be spare"
const fit_screws = "Fit the screws, and check that none is joined to these holes"

// Runs the scene on a new machine that has the command and these circuits.
fn with_tool(scene: fn()) {
  files = [
    ("pair", pair),
    ("relay", "{relay}"),
    ("cramped", "board 1x1\n{pair}"),
    ("old", "title Old\npart R1 resistor"),
    ("new", "title New\npart D1 led"),
    ("boxed_in", boxed_in),
    ("typo", "\npart R1 resistor\nnet A R2.1"),
    ("own/checklist.txt", pair),
  ]
  scenarios.run(main, autostart: false, files: files.map(x => (x.0, x.1.bytes)), scene)
}

fn saved(path: Str) -> Text { read_file(path) else panic("{path} wasn't saved") }

fn expect_pictures_match(folder: Str) {
  expect_same_board(
    saved("{folder}/checklist.txt"),
    Picture(saved("{folder}/component-side.svg")),
    Picture(saved("{folder}/copper-side.svg")),
  )
}

// Puts a circuit in c.txt, and runs the command as a user would.
fn run_on(text: Str, arguments: Str = usual_arguments) -> CommandResult {
  write_file("c.txt", text)
  run_command(arguments)
}

data Run { result: CommandResult, checklist: Text = "" }

fn Run.has_section(self, heading: Str) -> Bool { @checklist.lines().has(heading) }

// Does that on a new machine. A refusal has to save nothing, and otherwise all three files have to
// show the one board that was reported.
fn lay_out(text: Str, arguments: Str = usual_arguments) -> Run {
  var run = Run { result: CommandResult {} }
  with_tool(() => {
    run.result = run_on(text, arguments)
    if run.result.exit_code == 2 {
      expect Output.all.all(output => read_file("board/{output.file_name}") is none)
    } else {
      run.checklist = saved("board/checklist.txt")
      expect run.checklist.starts_with(run.result.stdout)
      expect_pictures_match("board")
    }
  })

  run
}

fn complete(title: Str, size: Str) -> CommandResult {
  verdict = "COMPLETE: the traced connections match the requested ones."
  CommandResult { exit_code: 0, stdout: "{title}\n{size}\n{verdict}\n" }
}

fn incomplete(title: Str, size: Str, problems: [Str]) -> CommandResult {
  verdict = "INCOMPLETE: don't build this as it stands."
  CommandResult { exit_code: 1, stdout: "{title}\n{size}\n{verdict}\n{problems.join("\n")}\n" }
}

fn refused(message: Str) -> CommandResult {
  CommandResult { exit_code: 2, stderr: "stripboard: {message}\n" }
}

// ---- Options and exit codes ----

test "a complete layout is saved, and exits with 0" with scenarios {
  with_tool(() => {
    result = run_command("pair --out made/here --effort 1")
    expect result.exit_code == 0 and result.stderr == ""
    expect result.stdout.contains("\nCOMPLETE: ")
    expect saved("made/here/checklist.txt").starts_with(result.stdout)
  })
}

test "an incomplete layout is saved as such, and exits with 1" with scenarios {
  with_tool(() => {
    result = run_command("boxed_in --out o --effort 0")
    expect result.exit_code == 1
    expect result.stdout.contains("\nINCOMPLETE: ")
      and result.stdout.contains("Net M is in 2 pieces")
    expect saved("o/checklist.txt").starts_with(result.stdout)
    expect saved("o/component-side.svg").contains("INCOMPLETE")
    expect saved("o/copper-side.svg").contains("INCOMPLETE")
  })
}

test "a board that's larger than was allowed exits with 1" with scenarios {
  with_tool(() => {
    result = run_command("cramped --out o --effort 0")
    expect result.exit_code == 1 and result.stdout.contains("- No layout was found that fits")
  })
}

test "options may come before the circuit, and --out may be written -o" with scenarios {
  text = """
    title Decoupling
    part C1 electrolytic value=100u
    part C2 capacitor value=100n
    part J1 header pins=V,G
    fix C1 +=A2 -=B2
    fix C2 1=A4 2=B4
    fix J1 V=A5 G=B5
    net V J1.V C1.+ C2.1
    net G J1.G C1.- C2.2
    """
  expect lay_out(text, "--effort 0 --seed 7 -o board c.txt").result
    == complete("Decoupling", "2 strips (A to B) of 5 holes (1 to 5), 0 cuts, 0 jumpers")
}

test "bad input exits with 2, and saves nothing" with scenarios {
  with_tool(() => {
    expect run_command("typo --out o") == refused("line 3: there's no part R2")
    expect run_command("x --out o") == refused("\"x\": no such file or folder")
    expect run_command("pair").exit_code == 2
    expect run_command("pair --out o --effort=-1").exit_code == 2
    expect read_file("o/checklist.txt") is none
  })
}

// ---- Saving ----

test "each file has its own side of one board, whatever was in the folder" with scenarios {
  with_tool(() => {
    var lists = Set<Text>()
    for seed in 1..=2 {
      result = run_command("relay --out o --effort 0 --seed {seed}")
      list = saved("o/checklist.txt")
      expect list.starts_with(result.stdout) and lists.add(list)
      expect_pictures_match("o")
    }
  })
}

test "the circuit is never overwritten" with scenarios {
  with_tool(() => {
    expect run_command("own/checklist.txt --out own")
      == refused("the output would overwrite the circuit")
    expect saved("own/checklist.txt") == pair
  })
}

test "nothing is saved beside a circuit that would be overwritten" with scenarios {
  with_tool(() => {
    write_file("board/checklist.txt", two_headers)
    expect run_command("board/checklist.txt --out board")
      == refused("the output would overwrite the circuit")
    expect saved("board/checklist.txt") == two_headers
    expect read_file("board/component-side.svg") is none
    expect read_file("board/copper-side.svg") is none
  })
}

test "a circuit that's named as the folder exits with 3, and stays as it was" with scenarios {
  with_tool(() => {
    expect run_on(two_headers, "c.txt --out c.txt")
      == CommandResult { exit_code: 3, stderr: "stripboard: \"c.txt\": it isn't a folder\n" }
    expect saved("c.txt") == two_headers
  })
}

test "a folder that can't be made exits with 3" with scenarios {
  with_tool(() => {
    result = run_command("pair --out typo --effort 0")
    expect result.exit_code == 3 and result.stdout == ""
  })
}

test "two runs into one folder leave the files of just one" with scenarios {
  with_tool(() => check_concurrent("old --out o --effort 0", "new --out o --effort 0"))
}

test "whatever fails, a folder never has files from two layouts" with scenarios {
  with_tool(() => {
    expect run_command("old --out o --effort 0").exit_code == 0
    result = simulate(() => run_command("new --out o --effort 0"))
    files = Output.all.filter_map(output => read_file("o/{output.file_name}"))
    expect files.all(file => file.contains("Old")) or files.all(file => file.contains("New"))
    if result.exit_code == 0 { expect files.count(file => file.contains("New")) == 3 }
  })
}

// ---- Reading a circuit ----

test "a file from Windows, with comments and no title, is laid out" with scenarios {
  text = """
    \u{feff}# No title, and saved on Windows
    part Q1 transistor pins=E,B,C
    part J1 header pins=E,B,RESET#

    fix Q1 E=A1 C=C1  # its round back is over column 2
    fix J1 E=A3 B=B3
    net E Q1.E J1.E
    net B Q1.B J1.B
    net C Q1.C J1.RESET#

    """
  expect lay_out(text.replace("\n", "\r\n")).result
    == complete("Stripboard layout", "3 strips (A to C) of 3 holes (1 to 3), 0 cuts, 0 jumpers")
}

test "a net may have one pin on each of two lines" with scenarios {
  text = """
    title Over two lines
    part J1 header pins=A,B
    part J2 header pins=A,B
    net X J1.A
    net X J2.A
    net Y J1.B J2.B
    """
  expect lay_out(text).result
    == complete("Over two lines", "2 strips (A to B) of 2 holes (1 to 2), 0 cuts, 0 jumpers")
}

test "a net with one pin exits with 2, and nothing is saved or removed" with scenarios {
  (text, problem) = each(
    (
      """
        part J1 header pins=VCC,GND
        part R1 resistor
        part C1 capacitor
        part C2 capacitor
        net VCC J1.VCC R1.1
        net X R1.2 C1.1 C2.1
        net GND J1.GND C2.2
        net gnd C1.2
        """,
      "line 8: net gnd has only one pin, C1.2",
    ),
    (
      """
        part J1 header pins=VCC,GND,SPARE
        part R1 resistor
        net VCC J1.VCC
        net ZED J1.SPARE
        net GND J1.GND
        net VCC R1.1
        net GDN R1.2
        """,
      "line 4: net ZED has only one pin, J1.SPARE",
    ),
  )
  with_tool(() => {
    expect run_command("old --out board --effort 0").exit_code == 0
    earlier = Output.all.map(output => saved("board/{output.file_name}"))
    expect run_on(text) == refused("{problem}, so check its spelling or leave it out")
    expect Output.all.map(output => saved("board/{output.file_name}")) == earlier
  })
}

test "the first conflict is reported before a lone pin, and blank lines count" with scenarios {
  text = """
    net LONE J1.E

    # The transistor's back is in the header's way.
    fix Q1 E=A1 C=C1
    part Q1 transistor pins=E,B,C
    clear H8

    fix J1 E=A2 B=B2
    part J1 header pins=E,B,C
    screw A5
    """
  expect lay_out(text).result == refused("line 8: Q1, J1 would be on top of each other")
}

test "names that look alike are reported before a lone pin, with both lines" with scenarios {
  text = """
    net LONE J1.B
    part J1 header pins=A,B
    part J2 header pins=A,B

    net V-IN J1.A
    # The next name has an en dash.
    net V\u{2013}IN J2.A J2.B
    """
  expect lay_out(text).result
    == refused("line 7: this net's name looks like the one on line 5, but has other characters")
}

// ---- Lying flat or standing on end ----

test "resistors that are given their true size lie flat" with scenarios {
  text = """
    title Lying flat
    part R1 resistor body=4x1
    part R2 resistor body=4x1
    net A R1.1 R2.1
    net B R1.2 R2.2
    """
  run = lay_out(text)
  expect run.result
    == complete("Lying flat", "5 strips (A to E) of 2 holes (1 to 2), 0 cuts, 0 jumpers")
  expect not run.checklist.contains("standing")
  expect not run.has_section(check_spares) and not run.has_section(fit_screws)
}

test "resistors stand if their own spans allow it" with scenarios {
  text = """
    title Allowed to stand
    part R1 resistor body=4x1 span=3..8
    part R2 resistor span=3..8 body=4x1
    net A R1.1 R2.1
    net B R1.2 R2.2
    """
  run = lay_out(text)
  expect run.result
    == complete("Allowed to stand", "4 strips (A to D) of 2 holes (1 to 2), 0 cuts, 0 jumpers")
  expect run.checklist.count("standing") == 2
  expect not run.has_section(check_spares) and not run.has_section(fit_screws)
}

test "a long diode reaches five holes more than its body, in a fix and a row" with scenarios {
  text = """
    title Five more than the body
    part D1 diode body=12x1
    part D2 diode body=12x1 span=12..17
    fix D1 A=A1 K=R1
    row right 1 D1 D2
    net A D1.A D2.A
    net K D1.K D2.K
    """
  run = lay_out(text)
  expect run.result == complete(
    "Five more than the body",
    "18 strips (A to R) of 2 holes (1 to 2), 0 cuts, 0 jumpers",
  )
  expect not run.checklist.contains("standing")
  expect not run.has_section(check_spares) and not run.has_section(fit_screws)
}

test "a fix can't stand a resistor on end, or stretch a short one further" with scenarios {
  (first_body, fixes, line, part, span) = each(
    ("4x1", "fix R2 1=A1 2=D1", 3, "R2", "4..9"),
    ("2x1", "fix R2 1=A1 2=J1\nfix R1 1=A2 2=J2", 4, "R1", "3..8"),
  )
  text = """
    part R1 resistor body={first_body}
    part R2 resistor body=4x1
    {fixes}
    net A R1.1 R2.1
    net B R1.2 R2.2
    """
  expect lay_out(text).result == refused(
    "line {line}: {part} won't go in those holes, since its leads have to be in line, with a span of {span}"
  )
}

// ---- Fixes, rows, edges and clear areas ----

test "fixed parts go in their holes, and A1 stays the corner" with scenarios {
  text = """
    title Fixed night light
    fix J1 VCC=B2 GND=C2
    part J1 header pins=VCC,GND
    part R1 resistor
    part D1 led
    fix R1 1=B4 2=B8
    fix D1 K=C10 A=B10
    net VCC J1.VCC R1.1
    net LED R1.2 D1.A
    net GND D1.K J1.GND
    """
  run = lay_out(text)
  expect run.result
    == complete("Fixed night light", "3 strips (A to C) of 11 holes (1 to 11), 1 cut, 0 jumpers")
  expect run.checklist.contains("[ ] D1 (led): A=B10 K=C10\n")
}

test "a fix that would mirror a chip exits with 2" with scenarios {
  expect lay_out("part U1 dip pins=8\nfix U1 1=E8 2=F8 8=E5\nnet X U1.1 U1.8\n").result
    == refused("line 2: U1 won't go in those holes, since its pins would be mirrored or bent")
}

test "fixes are obeyed even if nothing else can be" with scenarios {
  text = """
    title Can't be done
    board 2x5
    part J1 header pins=3
    part T header pins=1
    fix J1 1=A2 3=A4
    fix T 1=C1
    edge J1 left
    net X J1.2 T.1
    """
  expect lay_out(text).result
    == incomplete("Can't be done", "3 strips (A to C) of 4 holes (1 to 4), 2 cuts, 0 jumpers", [
      "- Net X is in 2 pieces: J1.2 at A3 | T.1 at C1",
      "- Part J1 isn't on the left edge.",
      too_large,
      "- Part J1 has a pin shut in at the turn it was given, so no seed or effort will help.",
    ])
}

test "a row's parts are a pitch apart" with scenarios {
  text = """
    title Three lamps
    part D1 led value=red
    part D2 led value=amber
    part D3 led value=green
    row right 4 D1 D2 D3
    net A D1.A D2.A D3.A
    net K D1.K D2.K D3.K
    """
  expect lay_out(text).result
    == complete("Three lamps", "2 strips (A to B) of 11 holes (1 to 11), 0 cuts, 0 jumpers")
}

test "a row runs down from a fixed part" with scenarios {
  text = """
    title Two terminals
    part T1 custom pins=.,.,.;A,.,B
    part T2 custom pins=.,.,.;A,.,B
    fix T1 A=B2 B=B4
    row down 3 T1 T2
    net A T1.A T2.A
    net B T1.B T2.B
    """
  expect lay_out(text).result
    == complete("Two terminals", "5 strips (A to E) of 5 holes (1 to 5), 2 cuts, 2 jumpers")
}

test "a row of parts that aren't alike exits with 2" with scenarios {
  text = """
    row down 4 D1 D2 D3
    part D1 led
    part D2 led value=green pins=K,A
    part D3 led body=3x3
    """
  expect lay_out(text).result == refused(
    "line 1: D3 can't be in a row with D1, which has another kind, pin positions, span or body"
  )
}

test "a row that runs into a clear area exits with 2" with scenarios {
  text = """
    part D1 led
    part D2 led
    clear A6
    fix D1 A=A2 K=B2
    row right 3 D1 D2
    net A D1.A D2.A
    net K D1.K D2.K
    """
  expect lay_out(text).result == refused("line 5: D2 would be in a clear area")
}

test "two connectors face out through opposite edges" with scenarios {
  text = """
    title Back to back
    part J1 header pins=A,B
    part J2 header pins=A,B
    edge J1 left front=bottom
    edge J2 right front=bottom
    net A J1.A J2.A
    net B J1.B J2.B
    """
  expect lay_out(text).result
    == complete("Back to back", "3 strips (A to C) of 3 holes (1 to 3), 0 cuts, 1 jumper")
}

test "a jumper goes round a clear area" with scenarios {
  text = """
    title Past a clear area
    part T1 header pins=1
    part T2 header pins=1
    fix T1 1=A1
    fix T2 1=C1
    clear B4 B2
    net X T1.1 T2.1
    """
  expect lay_out(text).result
    == complete("Past a clear area", "3 strips (A to C) of 5 holes (1 to 5), 0 cuts, 1 jumper")
}

test "a fix, a row, an edge and a clear area work together" with scenarios {
  text = """
    title Panel
    board 6x9
    part J1 header pins=A,K
    part D1 led
    part D2 led
    row right 3 D1 D2
    fix D2 A=B5 K=C5
    clear F9
    edge J1 right
    net A J1.A D1.A D2.A
    net K J1.K D1.K D2.K
    """
  run = lay_out(text)
  expect run.result == complete("Panel", "6 strips (A to F) of 9 holes (1 to 9), 0 cuts, 0 jumpers")
  expect run.checklist.contains("(header): A=B9 K=C9\n[ ] D1 (led): A=B2 K=C2\n")
}

// ---- Screws ----

test "a screw keeps A1 as the corner" with scenarios {
  text = """
    title Night light on a screw
    screw B2
    part J1 header pins=VCC,GND
    part R1 resistor
    part D1 led
    fix J1 VCC=E2 GND=F2
    fix R1 1=E4 2=E8
    fix D1 A=E10 K=F10
    net VCC J1.VCC R1.1
    net LED R1.2 D1.A
    net GND D1.K J1.GND
    """
  expect lay_out(text).result == complete(
    "Night light on a screw",
    "6 strips (A to F) of 11 holes (1 to 11), 1 cut, 0 jumpers",
  )
}

test "the board reaches out to a washer" with scenarios {
  text = """
    title Out to the washer
    part J1 header pins=A,B
    part J2 header pins=A,B
    fix J1 A=A1 B=B1
    fix J2 A=A3 B=B3
    net A J1.A J2.A
    net B J1.B J2.B
    screw E9
    """
  expect lay_out(text).result
    == complete("Out to the washer", "6 strips (A to F) of 10 holes (1 to 10), 0 cuts, 0 jumpers")
}

test "four screws go with a fix, an edge and a clear area" with scenarios {
  text = """
    title Four corners
    board 9x12
    part J1 header pins=A,B
    part J2 header pins=A,B
    screw H11
    screw B2
    screw B11
    screw H2
    clear A1 C4
    fix J1 A=E1 B=F1
    edge J2 right
    net A J1.A J2.A
    net B J1.B J2.B
    """
  expect lay_out(text).result
    == complete("Four corners", "9 strips (A to I) of 12 holes (1 to 12), 0 cuts, 0 jumpers")
}

test "a jumper goes round two washers" with scenarios {
  text = """
    title Round two screws
    part T1 header pins=1
    part T2 header pins=1
    fix T1 1=A1
    fix T2 1=E1
    screw C2
    screw C5
    net X T1.1 T2.1
    """
  expect lay_out(text).result
    == complete("Round two screws", "5 strips (A to E) of 7 holes (1 to 7), 0 cuts, 1 jumper")
}

test "a washer can make the board too large" with scenarios {
  text = """
    title One strip too many
    board 5x6
    part J1 header pins=A,B
    part J2 header pins=A,B
    fix J1 A=A1 B=B1
    fix J2 A=A2 B=B2
    screw E5
    net A J1.A J2.A
    net B J1.B J2.B
    """
  expect lay_out(text).result
    == incomplete(
      "One strip too many",
      "6 strips (A to F) of 6 holes (1 to 6), 0 cuts, 0 jumpers",
      [too_large],
    )
}

test "a screw that has no room exits with 2" with scenarios {
  (headers, nets) =
    ("part J1 header pins=A,B\npart J2 header pins=A,B\n", "net A J1.A J2.A\nnet B J1.B J2.B\n")
  lamps = """
    part D1 led
    part D2 led
    fix D1 A=A2 K=B2
    row right 4 D1 D2
    screw C8
    net A D1.A D2.A
    net K D1.K D2.K
    """
  (text, problem) = each(
    ("{headers}screw A5\n{nets}", "line 3: the washer at A5 would hang off the board"),
    (
      "{headers}screw B2\nscrew D4\n{nets}",
      "line 4: the washer at D4 would share a hole with an earlier one",
    ),
    ("{lamps}", "line 5: D2 would be on a screw's washer"),
  )
  expect lay_out(text).result == refused(problem)
}

// ---- Pins that are shut in ----

test "a header for four servos is reported as shut in" with scenarios {
  text = """
    title Four servos
    part S header pins=S1,V1,G1;S2,V2,G2;S3,V3,G3;S4,V4,G4
    part J header pins=V,G,A,B,C,D
    net V J.V S.V1 S.V2 S.V3 S.V4
    net G J.G S.G1 S.G2 S.G3 S.G4
    net A J.A S.S1
    net B J.B S.S2
    net C J.C S.S3
    net D J.D S.S4
    """
  expect lay_out(text).result
    == incomplete("Four servos", "7 strips (A to G) of 7 holes (1 to 7), 3 cuts, 2 jumpers", [
      "- Net B is in 2 pieces: S.S2 at G3 | J.B at C6",
      "- Net C is in 2 pieces: S.S3 at G4 | J.C at B6",
      "- Part S {shut_in}",
    ])
}

test "parts that are shut in follow the other problems, in the file's order" with scenarios {
  text = """
    title Two blocks
    board 2x2
    part Z header pins=1,2,3;4,5,6;7,8,9
    part A header pins=1,2,3;4,5,6;7,8,9
    net X Z.5 A.5
    """
  expect lay_out(text).result
    == incomplete("Two blocks", "6 strips (A to F) of 3 holes (1 to 3), 12 cuts, 0 jumpers", [
      "- Net X is in 2 pieces: Z.5 at E2 | A.5 at B2",
      too_large,
      "- Part Z {shut_in}",
      "- Part A {shut_in}",
    ])
}

test "pins with nothing to reach aren't shut in" with scenarios {
  text = "title Nothing to reach\npart K header pins=1,2,3,4;5,6,7,8;9,10,11,12\nnet X K.6 K.7"
  expect lay_out(text).result
    == complete("Nothing to reach", "3 strips (A to C) of 4 holes (1 to 4), 8 cuts, 0 jumpers")
}

test "a part isn't shut in just because the board is too narrow to turn it" with scenarios {
  text =
    "title Open when turned\nboard 1x9\npart J1 header pins=3\npart T header pins=1\nnet X J1.2 T.1"
  expect lay_out(text).result
    == incomplete("Open when turned", "3 strips (A to C) of 2 holes (1 to 2), 0 cuts, 0 jumpers", [
      too_large,
    ])
}

// ---- The checklist ----

test "the checklist starts with the spare pins, in their parts' own order" with scenarios {
  text = """
    title Spare pins
    clear E1
    part U1 header pins=OUT,V,G,NC
    part C1 header pins=V,G
    part J1 header pins=V,G,SENSE
    fix U1 OUT=A1 NC=D1
    fix C1 V=B2 G=C2
    fix J1 V=B3 G=C3
    net V U1.V C1.V J1.V
    net G U1.G C1.G J1.G
    """
  run = lay_out(text)
  expect run.result
    == complete("Spare pins", "5 strips (A to E) of 3 holes (1 to 3), 1 cut, 0 jumpers")
  expect run.checklist.split_text("\n\n").get(1) == "{check_spares}\n[ ] U1.OUT U1.NC\n[ ] J1.SENSE"
  expect not run.has_section(fit_screws)
}

test "the checklist ends by checking each screw that has a lead on its strips" with scenarios {
  text = """
    title At the rim
    screw C10
    screw G2
    screw C2
    part J header pins=A,B
    part K header pins=A,B,C
    part T header pins=1
    fix J A=B4 B=C4
    fix K A=B7 C=D7
    fix T 1=D6
    net A J.A K.A
    net B J.B K.B
    net C K.C T.1
    """
  run = lay_out(text)
  expect run.result
    == complete("At the rim", "8 strips (A to H) of 11 holes (1 to 11), 6 cuts, 0 jumpers")
  expect run.checklist.ends_with("\n\n{fit_screws}\n[ ] C10: B7 C7 D7\n[ ] C2: B4 C4 D6\n")
  expect not run.has_section(check_spares)
}

test "a screw is checked against the nearest lead on either side" with scenarios {
  text = """
    title Either side
    screw C5
    screw C12
    part J1 header pins=A,B
    part J2 header pins=A,B
    part J3 header pins=A,B
    part J4 header pins=A,B
    fix J1 A=B1 B=C1
    fix J2 A=B2 B=C2
    fix J3 A=B8 B=C8
    fix J4 A=B9 B=C9
    net A J1.A J2.A
    net B J1.B J2.B
    net C J3.A J4.A
    net D J3.B J4.B
    """
  run = lay_out(text)
  expect run.result
    == complete("Either side", "4 strips (A to D) of 13 holes (1 to 13), 6 cuts, 0 jumpers")
  expect run.checklist.ends_with("\n\n{fit_screws}\n[ ] C5: B2 B8 C2 C8\n[ ] C12: B9 C9\n")
  expect not run.has_section(check_spares)
}

// ---- The pictures ----

test "every kind of cut, joint, jumper and lead can be seen" with scenarios {
  text = """
    title Every mark
    part J1 header pins=A,B;C,D
    part U1 dip pins=4
    net P J1.A U1.3
    net Q J1.B U1.2
    net R J1.C U1.4
    net S J1.D U1.1
    """
  run = lay_out(text)
  expect run.result
    == complete("Every mark", "4 strips (A to D) of 8 holes (1 to 8), 4 cuts, 4 jumpers")
  expect run.checklist.contains("] Drill out ") and run.checklist.contains("] Knife between ")
}

test "clear areas are shaded on both sides, and a cut in one can be seen" with scenarios {
  text = """
    title Shaded
    board 1x7
    part A header pins=1
    part B header pins=1
    clear A2 A4
    clear A3 A6
    """
  run = lay_out(text)
  expect run.result == complete("Shaded", "1 strip (A to A) of 7 holes (1 to 7), 1 cut, 0 jumpers")
  expect run.checklist.contains("] Drill out A4")
}

test "screws are drawn on both sides, and hide no cut, joint, name or shading" with scenarios {
  text = """
    title Crowded screws
    part J1 header pins=A,B
    part T1 header pins=1
    part T2 header pins=1
    screw B4
    screw AB10
    clear B4
    fix J1 A=A2 B=B2
    fix T1 1=C7
    fix T2 1=D4
    """
  run = lay_out(text)
  expect run.result
    == complete("Crowded screws", "29 strips (A to AC) of 11 holes (1 to 11), 3 cuts, 0 jumpers")
  expect run.checklist.contains("[ ] B4, 3.2 mm\n[ ] AB10, 3.2 mm\n")
}
