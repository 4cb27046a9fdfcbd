// These tests run the real main on a simulated machine. They're in order of command.
import codec
import random
import server/scenarios {
  CommandResult, check_all_or_nothing, main_host, read_file, read_file_bytes, run_command,
  write_file,
}
import ./plain_copies
import ./plain_slips
import ./samples
import ./slips { Refusals }

// Runs a test's commands on a machine that starts with these files.
fn with_tool(scene: fn()) {
  files = [("strip", "*..\n"), ("yard", "...*.\n.#...\n...#.\n.....\n"), ("ragged", "..\n.\n")]
  scenarios.run(main, autostart: false, files: files.map(x => (x.0, x.1.bytes)), scene)
}

fn refused(message: Str) -> CommandResult {
  CommandResult { exit_code: 2, stderr: "endrules: {message}\n" }
}

fn differs(message: Str) -> CommandResult {
  CommandResult { exit_code: 1, stderr: "endrules: {message}\n" }
}

const win_or_draw = "w=win d=draw"

// `board` has its rows from the top down, with spaces between them.
fn header_text(pieces: Str, board: Str, outcomes: Str = win_or_draw, turns: Str = "me") -> Text {
  rows = board.words().map(row => "{row}\n").join("")
  "turns {turns}\npieces {pieces}\noutcomes {outcomes}\nboard\n{rows}"
}

fn table_text(
  pieces: Str,
  board: Str,
  cells: Str,
  outcomes: Str = win_or_draw,
  turns: Str = "me",
) -> Text {
  "{header_text(pieces, board, outcomes, turns)}positions\n{cells}\n"
}

// A table for one piece on an open board. The rows of `cells` are as long as the board's.
fn one_piece_table(cells: Str, outcomes: Str = win_or_draw) -> Text {
  table_text("p", cells.lines().map(row => ".".repeat(row.size)).join(" "), cells, outcomes)
}

const strip_table = """
  turns hare hounds
  pieces hare hound
  outcomes e=escape c=caught d=draw
  board
  *..
  positions
  ---
  --e
  -c-
  -ee
  --c
  -c-

  """

// Leaves the strip's table in the file "table", and its rules in "rules".
fn with_strip_rules(scene: fn()) {
  with_tool(() => {
    write_file("table", strip_table)
    expect run_command("shrink table -o rules").exit_code == 0
    scene()
  })
}

// It's a draw if the pieces are a knight's move apart.
const knights_table = table_text(
  "p q",
  "... ... ...",
  "-wwwwdwdw w-wwwwdwd ww-dwwwdw wwd-wwwwd wwww-wwww dwwww-dww wdwwwd-ww dwdwwww-w wdwdwwww-",
)

const knights_line =
  "symmetries left_right top_bottom half_turn quarter_turn diagonal antidiagonal p=q"

// Shrinks a table with two draws, in which most positions are illegal, and returns its text.
fn shrink_sparse() -> Text {
  rows = "-w------d --------- ---w----- --------- w------w- --------- -----w--- --------- d------w-"
  text = table_text("p q", "... ... ...", rows)
  write_file("table", text)
  ended = run_command("shrink table -o rules --max-rules 0")
  expect ended.exit_code == 0 and ended.stderr.contains("wrote 0 rules and 2 exceptions in")
  text
}

// Shrinks a table, and returns what's printed from the line that begins with "wrote".
fn closing_lines(text: Str, max_rules: Int) -> List<Text> {
  write_file("table", text)
  ended = run_command("shrink table -o rules --max-rules {max_rules}")
  expect ended.exit_code == 0 and ended.stdout == ""
  closing = ended.stderr.cut_text("\n\n").1 else panic("a blank line follows the lists")
  closing.lines().map(line => "{line}")
}

// ---- chase

test "chase writes a table to standard output or a file" with scenarios {
  with_tool(() => {
    expect run_command("chase --board strip") == CommandResult { stdout: strip_table }
    expect run_command("chase --board strip -o table") == CommandResult {}
    expect read_file("table") == strip_table
  })
}

test "chase solves a board with a wall, and writes a line for each square of the hare"
    with scenarios {
  with_tool(() => {
    write_file("board", "*.#\n...\n")
    rows = "-ee-e- e-e-e- ec--c- ------ eee--- ------ -cc-e- c-c-c- cc--c- eee-e- ece--- ------ "
    header = strip_table.cut_text("positions").0.replace("*..\n", "*.#\n...\n")
    expect run_command("chase --board board")
      == CommandResult { stdout: "{header}positions\n{rows.replace(" ", "\n")}" }
  })
}

test "chase refuses what it can't solve or write" with scenarios {
  with_tool(() => {
    expect run_command("chase --board x") == refused("\"x\": no such file or folder")
    expect run_command("chase --board ragged")
      == refused("ragged: the board's rows aren't all the same length")
    expect run_command("chase --board strip -o strip")
      == refused("the output would overwrite strip")
    expect run_command("chase --hounds 9") == refused("there would be more than 2^48 positions")
    expect run_command("chase --hounds 0").exit_code == 2
    expect run_command("chase --board strip -o missing/table").exit_code == 3
  })
}

// ---- shrink

test "shrink reports what it tried, and probe names the rule that decides" with scenarios {
  with_tool(() => {
    expect run_command("chase --board yard -o table").exit_code == 0
    expect run_command("shrink table -o rules --max-rules 1") == CommandResult {
      stderr: """
        otherwise  breadth  rules  exceptions  bytes
        escape           1      1         156    209
        escape           2      1         156    209
        draw             1      1         146    206
        draw             2      1         146    206

        wrote 1 rule and 146 exceptions in 206 bytes, for 561 legal positions
        4 of 4 lists reached the limit of 1 rule, so a higher --max-rules may give a smaller file

        """,
    }

    expect run_command("probe rules hare c4 a1").stdout == """
      escape
      by rule 1: escape if column(hare) != a and hops(hare, goal) <= hops(hound, goal)

      """

    expect run_command("check rules table").exit_code == 0
  })
}

test "shrink refuses a table with too few positions" with scenarios {
  with_tool(() => {
    write_file("table", table_text("p", "...", "ww", "w=win"))
    expect run_command("shrink table -o rules")
      == refused("table: expected 3 positions, but found 2")
  })
}

// It's a draw if the turn and the coordinates of the first piece and the last add up to an odd
// number.
fn parity_table(pieces: Str, width: Int, height: Int) -> Text {
  header = header_text(pieces, "{".".repeat(width)} ".repeat(height), turns: "a b")
  shape = layout.Layout.parse(header)
  cells = List.filled_by(shape.position_count, index => {
    at = shape.position_at(index)
    (p, q) = (at.squares[0], at.squares[at.squares.size - 1])
    ["w", "d"][(at.turn + p % width + p / width + q % width + q / width) % 2]
  })

  "{header}positions\n{cells.join("")}"
}

test "a game of parity takes two rules" with scenarios {
  with_tool(() => {
    expect closing_lines(parity_table("p q", 8, 8), 100)
      == ["wrote 2 rules and 0 exceptions in 144 bytes, for 8,192 legal positions"]
    expect run_command("show rules").stdout.contains("""
      1. draw if turn = b and color(p, q) = same
      2. draw if turn = a and color(p, q) = different
         win otherwise
      """)

    expect closing_lines(parity_table("p q r", 4, 2), 100)[0]
      .starts_with("wrote 2 rules and 0 exceptions in ")
  })
}

// ---- shrink: the line about the limit

// It takes two rules.
fn three_bands() -> Text {
  one_piece_table("wwwwwddddddlllll\n".repeat(16), "w=win d=draw l=loss")
}

// It takes one rule if the list ends with a draw, and two if it ends with a win. A stray win takes
// an exception too.
fn corner(has_stray: Bool) -> Text {
  draws = "dddddddddddddddd\n"
  row = if has_stray { "ddddddddddddwddd\n" } else { draws }
  cells = "wwwwwwwwdddddddd\n".repeat(8) + draws.repeat(4) + row + draws.repeat(3)
  one_piece_table(cells)
}

test "shrink says when its lists reached the limit on rules" with scenarios {
  with_tool(() => {
    expect closing_lines(three_bands(), 0) == [
      "wrote 0 rules and 160 exceptions in 392 bytes, for 256 legal positions",
      "4 of 4 lists reached the limit of 0 rules, so a higher --max-rules may give a smaller file",
    ]

    expect closing_lines(three_bands(), 1) == [
      "wrote 1 rule and 80 exceptions in 378 bytes, for 256 legal positions",
      "4 of 4 lists reached the limit of 1 rule, so a higher --max-rules may give a smaller file",
    ]

    expect run_command("check rules table")
      == CommandResult { stdout: "all 256 legal positions agree\n" }
  })
}

test "a list that reached the limit counts even if it lost" with scenarios {
  with_tool(() => {
    expect closing_lines(corner(has_stray: true), 2) == [
      "wrote 1 rule and 1 exception in 341 bytes, for 256 legal positions",
      "2 of 4 lists reached the limit of 2 rules, so a higher --max-rules may give a smaller file",
    ]
  })
}

test "the limit isn't mentioned if no list reached it, or the file has no exceptions"
    with scenarios {
  with_tool(() => {
    expect closing_lines(corner(has_stray: true), 3)
      == ["wrote 1 rule and 1 exception in 341 bytes, for 256 legal positions"]
    expect closing_lines(corner(has_stray: false), 1)
      == ["wrote 1 rule and 0 exceptions in 339 bytes, for 256 legal positions"]
    expect closing_lines(one_piece_table("ddd\nddd\n", "d=draw"), 0)
      == ["wrote 0 rules and 0 exceptions in 63 bytes, for 6 legal positions"]
  })
}

test "the limit isn't mentioned if the run fails" with scenarios {
  with_tool(() => {
    write_file("table", three_bands())
    ended = run_command("shrink table -o missing/rules --max-rules 0")
    expect ended.exit_code == 3 and ended.stderr.lines().size == 1
    expect ended.stderr.starts_with("endrules: ")
  })
}

type SmallLimit = Int where 0 <= it <= 4

test "the line about the limit agrees with the summary and the file" (seed: u64, limit: SmallLimit)
    with scenarios {
  set_time_limit(120s)
  var text = List<u8>()
  samples.random_table(samples.small_layout(), seed).write(piece => text.extend(piece))
  with_tool(() => {
    write_file("table", text)
    ended = run_command("shrink table -o rules --max-rules {limit}")
    expect ended.exit_code == 0 and ended.stdout == ""

    lines = ended.stderr.lines()
    wrote = lines.find_where(line => line.starts_with("wrote ")) else panic("it always says so")
    lists = lines[1..wrote - 1]
    reached = lists.count(line => line.words().get(2) == "{limit}")
    if reached == 0 or run_command("show rules --exceptions").stdout == "" {
      expect lines.size == wrote + 1
    } else {
      rules = if limit == 1 { "1 rule" } else { "{limit} rules" }
      expect lines.size == wrote + 2
      expect lines[wrote + 1]
        == "{reached} of {lists.size} lists reached the limit of {rules}, "
          + "so a higher --max-rules may give a smaller file"
    }
  })
}

// ---- shrink --symmetry

test "shrink names the symmetries, and counts the standard forms" with scenarios {
  with_tool(() => {
    write_file("table", knights_table)
    expect run_command("shrink table -o rules --symmetry --max-rules 0") == CommandResult {
      stderr: """
        {knights_line}
        otherwise  breadth  rules  exceptions  bytes
        win              1      0           1     80
        win              2      0           1     80
        draw             1      0           7     82
        draw             2      0           7     82

        wrote 0 rules and 1 exception in 80 bytes, for 72 legal positions (8 standard)
        4 of 4 lists reached the limit of 0 rules, so a higher --max-rules may give a smaller file

        """,
    }
  })
}

test "with no symmetry, the option only adds a line that says so" with scenarios {
  with_tool(() => {
    write_file("table", table_text("p", "*.. ...", "wdw wdw"))
    plain = run_command("shrink table -o plain")
    expect run_command("shrink table -o rules --symmetry")
      == CommandResult { stderr: "symmetries none\n{plain.stderr}" }
    expect read_file_bytes("rules") == read_file_bytes("plain")
  })
}

test "a pinwheel has turns and no mirrors" with scenarios {
  with_tool(() => {
    write_file("table", one_piece_table("wwdwww\nwwwwww\nwwwwwd\ndwwwww\nwwwwww\nwwwdww\n"))
    ended = run_command("shrink table -o rules --symmetry --max-rules 0")
    expect ended.exit_code == 0 and ended.stderr.starts_with("symmetries half_turn quarter_turn\n")

    answer = "draw\nan exception to the last line: win otherwise\n"
    expect run_command("probe rules me c1") == CommandResult { stdout: answer }
    for square in ["f3", "a4", "d6"] {
      expect run_command("probe rules me {square}").stdout == "{answer}as me c1\n"
    }
  })
}

// ---- show

test "show prints the rules, or the exceptions" with scenarios {
  with_strip_rules(() => {
    header = strip_table.cut_text("positions").0
    expect run_command("show rules")
      == CommandResult { stdout: "{header}\n   escape otherwise\n\n0 rules and 3 exceptions\n" }
    expect run_command("show rules --exceptions").stdout
      == "hare c1 b1: caught\nhounds b1 c1: caught\nhounds c1 b1: caught\n"
  })
}

test "show lists the exceptions of a table with few legal positions" with scenarios {
  with_tool(() => {
    _ = shrink_sparse()
    expect run_command("show rules --exceptions")
      == CommandResult { stdout: "me a1 c3: draw\nme c3 a1: draw\n" }
  })
}

test "show names the symmetries, and probe names the standard form" with scenarios {
  with_tool(() => {
    write_file("table", knights_table)
    expect run_command("shrink table -o rules --symmetry --max-rules 0").exit_code == 0

    header = knights_table.cut_text("positions").0
    expect run_command("show rules") == CommandResult {
      stdout: "{header}\n{knights_line}\n\n   win otherwise\n\n0 rules and 1 exception\n",
    }

    expect run_command("show rules --exceptions") == CommandResult { stdout: "me a1 c2: draw\n" }
    expect run_command("probe rules me b3 c1") == CommandResult {
      stdout: "draw\nan exception to the last line: win otherwise\nas me a1 c2\n",
    }
  })
}

// ---- probe

test "probe gives a position's outcome, and the reason" with scenarios {
  with_strip_rules(() => {
    expect run_command("probe rules hare b1 c1")
      == CommandResult { stdout: "escape\nby the last line: escape otherwise\n" }
    expect run_command("probe rules hounds b1 c1")
      == CommandResult { stdout: "caught\nan exception to the last line: escape otherwise\n" }
    expect run_command("probe rules fox b1 c1")
      == refused("the side to move is one of: hare hounds")
    expect run_command("probe rules hare b1")
      == refused("expected a square for each of: hare hound")
    expect run_command("probe rules hare b1 c2") == refused("the board has no square c2")
  })
}

test "probe names a column by its letter in the rule that decides" with scenarios {
  with_tool(() => {
    expect closing_lines(one_piece_table("wwwwwddddddddddd\n".repeat(16)), 100)[0]
      .starts_with("wrote 1 rule and 0 exceptions in")
    expect run_command("probe rules me e16")
      == CommandResult { stdout: "win\nby rule 1: win if column(p) <= e\n" }
  })
}

test "a position that's illegal in another way still gets an answer" with scenarios {
  with_strip_rules(() => {
    expect run_command("probe rules hare b1 a1")
      == CommandResult { stdout: "escape\nby the last line: escape otherwise\n" }
  })
}

// ---- probe: slips

// The hare and the hound have a wall at b2 and a goal at c2. These are the rows of their table.
const walled_rows = "-www-d w-ww-w ww-w-w www--w ------ wwww--"

fn shrink_walled(rows: Str) {
  write_file("table", table_text("hare hound", ".#* ...", rows))
  expect run_command("shrink table -o rules --max-rules 0").exit_code == 0
}

const drawn = "draw\nan exception to the last line: win otherwise\n"

test "probe refuses a piece on a wall, or two on one square" with scenarios {
  with_tool(() => {
    shrink_walled(walled_rows)
    expect run_command("probe rules me c1 c1") == refused("hare and hound are both on c1")
    expect run_command("probe rules me c1 b2") == refused("hound is on the wall at b2")
    expect run_command("probe rules me b2 b2") == refused("hare is on the wall at b2")
  })
}

test "other errors come before a slip, and a goal is an ordinary square" with scenarios {
  with_tool(() => {
    shrink_walled(walled_rows)
    expect run_command("probe rules you b2 b2") == refused("the side to move is one of: me")
    expect run_command("probe rules me b2") == refused("expected a square for each of: hare hound")
    expect run_command("probe rules me b2 z9") == refused("the board has no square z9")
    expect run_command("probe rules me a1 c2") == CommandResult { stdout: drawn }
    expect run_command("probe rules me c2 c2") == refused("hare and hound are both on c2")
  })
}

test "a slip is named as it was typed, and not in the standard form" with scenarios {
  with_tool(() => {
    rows = "---- --ww -w-w -ww- --ww ---- w--w w-w- -w-w w--w ---- ww-- -ww- w-w- ww-- ----"
    write_file("table", table_text("p q r", "....", rows))
    ended = run_command("shrink table -o rules --symmetry")
    expect ended.stderr.starts_with("symmetries left_right p=q=r\n")
    expect run_command("probe rules me d1 b1 d1") == refused("p and r are both on d1")
  })
}

test "probe answers for pieces that may share a square, and still refuses a wall" with scenarios {
  with_tool(() => {
    shrink_walled(walled_rows.replace("ww-w-w", "wwdw-w"))
    expect run_command("probe rules me c1 c1") == CommandResult { stdout: drawn }
    expect run_command("probe rules me c1 b2") == refused("hound is on the wall at b2")
  })
}

test "probe answers for a piece that may be on a wall, and still refuses the rest" with scenarios {
  with_tool(() => {
    shrink_walled(walled_rows.replace("------", "d-----"))
    expect run_command("probe rules me b2 a1") == CommandResult { stdout: drawn }
    expect run_command("probe rules me b2 b2") == refused("hound is on the wall at b2")
    expect run_command("probe rules me c1 c1") == refused("hare and hound are both on c1")
  })
}

// ---- check

test "check finds a legal position that differs, or another layout" with scenarios {
  with_strip_rules(() => {
    expect run_command("check rules table")
      == CommandResult { stdout: "all 6 legal positions agree\n" }

    write_file("changed", strip_table.replace("-ee", "-dd"))
    expect run_command("check rules changed") == CommandResult {
      exit_code: 1,
      stderr: "endrules: 2 positions differ, and the first is hounds a1 b1\n",
    }

    write_file("other", strip_table.replace("*..", "..."))
    expect run_command("check rules other").exit_code == 1
  })
}

test "check finds a difference if the pieces are in another order" with scenarios {
  with_tool(() => {
    write_file("other", shrink_sparse().replace("pieces p q", "pieces q p"))
    expect run_command("check rules other")
      == differs("the rules are for another board, pieces or outcomes")
  })
}

test "check reports a copy that differs from its standard form" with scenarios {
  with_tool(() => {
    write_file("table", knights_table)
    expect run_command("shrink table -o rules --symmetry --max-rules 0").exit_code == 0
    expect run_command("check rules table")
      == CommandResult { stdout: "all 72 legal positions agree\n" }

    write_file("changed", knights_table.replace("wdwdwwww-", "wwwdwwww-"))
    expect run_command("check rules changed") == CommandResult {
      exit_code: 1,
      stderr: "endrules: 1 position differs, and the first is me c3 b1\n",
    }
  })
}

test "check counts a legal position that probe would refuse" with scenarios {
  with_tool(() => {
    write_file("table", table_text("p", ".#.", "w-w", "w=win"))
    write_file("corrected", table_text("p", ".#.", "www", "w=win"))
    expect run_command("shrink table -o rules").stderr.contains("for 2 legal positions")
    expect run_command("probe rules me b1") == refused("p is on the wall at b1")
    expect run_command("check rules corrected")
      == differs("1 position differs, and the first is me b1")
  })
}

test "check counts a refused position once, even if its outcome differs too" with scenarios {
  with_tool(() => {
    write_file("table", table_text("p q", "....", "-www w-ww ww-w www-"))
    write_file("corrected", table_text("p q", "....", "-www w-ww wwww dwwd"))
    ended = run_command("shrink table -o rules --symmetry")
    expect ended.stderr.starts_with("symmetries left_right p=q\n")
    expect run_command("check rules corrected")
      == differs("3 positions differ, and the first is me c1 c1")
  })
}

// ---- Old rules files

// These two were written before files had refusals. The first is for a walled table in which
// `me c1 c1` is a draw, and the second for one of wins alone, on a board of one row.
const old_walled_file = "454e4452013f7475726e73206d650a706965636573206861726520686f756e640a6f"
  + "7574636f6d657320773d77696e20643d647261770a626f6172640a2e232a0a2e2e2e0a0002032b004d12eac1"

const old_row_file = "454e445201377475726e732073696465310a706965636573206861726520686f756e"
  + "640a6f7574636f6d657320773d77696e0a626f6172640a2e232e0a000000174c125f"

fn write_old_rules(hex: Str) {
  write_file("rules", codec.from_hex(hex) else panic("it's all hex"))
}

const won = "win\nby the last line: win otherwise\n"

fn uncaught(slip: Str) -> Text { "endrules: {slip}, but this rules file catches no slips\n" }

test "an old rules file doesn't say what its table allows, so probe only warns of a slip"
    with scenarios {
  with_tool(() => {
    write_old_rules(old_walled_file)
    expect run_command("probe rules me c1 c1")
      == CommandResult { stdout: drawn, stderr: uncaught("hare and hound are both on c1") }
    expect run_command("probe rules me b2 a1")
      == CommandResult { stdout: won, stderr: uncaught("hare is on the wall at b2") }
    expect run_command("probe rules me a1 b1") == CommandResult { stdout: won }
  })
}

test "check passes an old rules file for a table with slips, and has no warning" with scenarios {
  with_tool(() => {
    write_old_rules(old_row_file)
    write_file("table", table_text("hare hound", ".#.", "www www www", "w=win", turns: "side1"))
    expect run_command("probe rules side1 c1 c1")
      == CommandResult { stdout: won, stderr: uncaught("hare and hound are both on c1") }
    expect run_command("check rules table")
      == CommandResult { stdout: "all 9 legal positions agree\n" }
  })
}

test "a new file that allows every slip counts as old, which takes six pieces" with scenarios {
  (pieces, warning) = each((5, ""), (6, uncaught("p0 and p1 are both on a1")))
  names = List.filled_by(pieces, piece => "p{piece}").join(" ")
  with_tool(() => {
    write_file("table", table_text(names, ".#", "w".repeat(1 << pieces), "w=win"))
    expect run_command("shrink table -o rules").exit_code == 0
    expect run_command("probe rules me{" a1".repeat(pieces)}")
      == CommandResult { stdout: won, stderr: warning }
  })
}

test "probe passes a slip in silence only if the file says that its game allows it" (
  seed: u64,
  is_old: Bool,
  uses_symmetry: Bool,
) with scenarios {
  set_time_limit(120s)
  var rng = random.new(seed)
  shape = plain_copies.random_layout(edit rng)
  source = plain_slips.random_table(shape, edit rng)
  small = shrink.shrink(source, 0, uses_symmetry).small
  allowed = plain_slips.allowed_by(source)
  is_blind = is_old or allowed.size == plain_slips.kind_count
  with_tool(() => {
    write_file(
      "rules",
      (if is_old { samples.with_refusals(small, Refusals.empty()) } else { small }).encode(),
    )
    for _ in 0..6 {
      index = rng.below(shape.position_count)
      ended = run_command("probe rules {shape.position_name(shape.position_at(index))}")
      match plain_slips.complaint(shape, if is_blind { Set() } else { allowed }, index) {
        none => expect ended.exit_code == 0 and ended.stderr == ""
        some(slip) if is_blind => expect ended.exit_code == 0 and ended.stderr == uncaught(slip)
        some(slip) => expect ended == refused(slip)
      }
    }
  })
}

// ---- Reading and writing files, in any command

test "a file of the wrong kind is refused, and an input isn't overwritten" with scenarios {
  with_strip_rules(() => {
    expect run_command("show table") == refused("table: this isn't a rules file")
    expect run_command("shrink rules -o again")
      == refused("rules: this isn't a table, since it has no line that says positions")
    expect run_command("shrink table -o table") == refused("the output would overwrite table")
    expect read_file("table") == strip_table and read_file("again") is none
  })
}

test "an output in a folder that's closed to the user isn't called bad input" with scenarios {
  with_strip_rules(() => {
    write_file("closed/rules", "old")
    main_host().edit_disk(disk => { disk.denied = ["closed/rules"] })
    expect run_command("shrink table -o closed/rules").exit_code == 3
  })
}

test "the exit code says whether a file that can't be used is an input or the output"
    with scenarios {
  (command, exit_code) = each(
    ("chase --board BAD -o table", 2),
    ("shrink BAD -o rules", 2),
    ("show BAD", 2),
    ("probe BAD hare b1 c1", 2),
    ("check BAD table", 2),
    ("check rules BAD", 2),
    ("chase -o BAD", 3),
    ("chase --board strip -o BAD", 3),
    ("shrink table -o BAD", 3),
  )

  path = each("missing/file", "folder", "folder/denied", "strip/file", "n".repeat(300))
  with_strip_rules(() => {
    write_file("folder/denied", "old")
    main_host().edit_disk(disk => { disk.denied = ["folder/denied"] })
    ended = run_command(command.replace("BAD", path))
    expect ended.exit_code == exit_code and ended.stdout == "" and ended.stderr.contains(path)
  })
}

test "whatever fails, the rules file is the old one or the new one" with scenarios {
  with_strip_rules(() => {
    write_file("changed", strip_table.replace("-ee", "-dd"))
    check_all_or_nothing("shrink changed -o rules", reads: ["show rules --exceptions"])
  })
}
