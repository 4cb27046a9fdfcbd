// endrules shrinks a solved game's outcome table into a list of rules and a table of exceptions.
// This module has the command line and the files. The others use no ports.
import cli
import io
import system
import ./chase
import ./checking
import ./layout { Invalid }
import ./packed
import ./probing
import ./report
import ./shrink
import ./tables { Parser, Table }

// Shrinks a solved game's outcome table into readable rules and exceptions.
data Options { command: Command }

type Command =
  | chase(Chase)  // solve the chase game, and write its table
  | shrink(table_file: cli.File, Shrink)  // turn a table into a rules file
  | show(rules_file: cli.File, Show)  // print a rules file
  | probe(rules_file: cli.File, turn: Text, squares: List<Text>)  // look up one position
  | check(rules_file: cli.File, table_file: cli.File)  // compare a rules file with a table

data Chase {
  board: cli.File?,          // play on this board, drawn with . # and *
  hounds: chase.Hounds = 1,  // how many hounds chase the hare
  out: cli.File?,            // write the table here, and not to standard output
}

data Shrink {
  out: cli.File,          // write the rules file here
  max_rules: Size = 100,  // keep at most this many rules
  symmetry: Bool,         // store mirrored, turned and swapped positions once
}

data Show {
  exceptions: Bool,  // list the exceptions, and not the rules
}

Options is cli.Cli { command as "COMMAND" }

Chase is cli.Cli {
  board as "--board FILE", hounds as "--hounds N", out as "-o --out TABLE-FILE"
}

Shrink is cli.Cli { out as "-o --out RULES-FILE", max_rules as "--max-rules N" }
Show is cli.Cli

// The ways that a run can fail. Each one holds the message for the user.
type Failure = differs(Text) | bad_input(Text) | write_failed(Text)

// Reads a file and parses it, naming the file if either fails.
fn load<T: Owned>(file: cli.File, parse: fn([u8]) -> T fails Invalid) -> T {
  contents = io.reader(file.path()).read_all() catch e { fail Failure.bad_input("{e}") }
  parse(contents) catch invalid { fail Failure.bad_input("{file}: {invalid.message}") }
}

// Reads a table in pieces, since its text is several times its size in memory.
fn load_table(file: cli.File) -> Table {
  {
    var parser = Parser.new(), input = io.reader(file.path())
    while input.next() is some(piece) { parser.add(piece) }
    parser.finish()
  } catch failure {
    fail Failure.bad_input(match failure {
      Invalid { message } => "{file}: {message}"
      io.Error(e) => "{e}"
    })
  }
}

// Call this once the input has been read, so that a path that can't be looked up is the output's.
fn refuse_overwrite(input: cli.File, out: cli.File) {
  is_same = io.is_same_file(input.path(), out.path()) catch e { fail Failure.write_failed("{e}") }
  if is_same { fail Failure.bad_input("the output would overwrite {input}") }
}

// Writes to standard output if there's no file.
fn write(out: cli.File?, contents: [u8]) {
  io.save_or_print(out?.path(), add => add(contents)) catch e { fail Failure.write_failed("{e}") }
}

fn write_table(out: cli.File?, source: Table) {
  io.save_or_print(out?.path(), add => source.write(add)) catch e {
    fail Failure.write_failed("{e}")
  }
}

fn run_chase(options: Chase) {
  board = match options.board {
    some(file) => load(file, drawing => layout.parse_board(drawing.utf8_lossy()))
    none => layout.parse_board(chase.meadow)
  }

  if (options.board, options.out) is (some(input), some(out)) { refuse_overwrite(input, out) }
  write_table(options.out, chase.solve(board, options.hounds))
}

fn run_shrink(table_file: cli.File, options: Shrink) {
  // What's written is a rules file that keeps rules 1 to 3 of NOTES.md, for the table that was
  // read.
  claim before write(_, contents) {
    any load_table(_) returned source { shrink.is_file_for(contents, source) }
  }

  // It reports nothing until the file has been written, and only that file can go to standard
  // output.
  claim before io.print_error(_) { write returned _ }
  claim never uses Stdout except [write]

  source = load_table(table_file)
  refuse_overwrite(table_file, options.out)
  shrunk = shrink.shrink(source, options.max_rules, options.symmetry)
  write(options.out, shrunk.file)

  // The output may be a pipe, and the summary mustn't end up in it.
  io.print_error(report.summary(source, shrunk, options.symmetry).trim_end())
  if report.limit_notice(shrunk, options.max_rules) is some(line) { io.print_error(line) }
}

fn run_show(rules_file: cli.File, options: Show) {
  claim never panics

  small = load(rules_file, packed.decode)
  write(
    none,
    if options.exceptions { report.exception_lines(small) } else { report.overview(small) },
  )
}

fn run_probe(rules_file: cli.File, turn: Str, squares: [Text]) {
  claim never panics

  // Nothing goes to standard output unless there's an answer.
  claim before write(_, _) { probing.probe returned _ }
  claim never uses Stdout except [write]

  // What's printed begins with the file's outcome for the position that's named.
  claim before write(_, text) {
    any load<packed.Packed>(_, _) returned small {
      every index in 0..small.layout.position_count {
        if small.layout.names(index, turn, squares) {
          not small.scope.refusals.cover(small.layout, index)
            and report.states_outcome(text, small.layout, small.answer(index))
        }
      }
    }
  }

  small = load(rules_file, packed.decode)
  reply = probing.probe(small, turn, squares)
  write(none, reply.text)
  if reply.warning is some(message) { print_message(message) }
}

fn run_check(rules_file: cli.File, table_file: cli.File) {
  claim never panics

  // It only says that they agree if they do.
  claim before write(_, _) {
    any load<packed.Packed>(_, _) returned small {
      any load_table(_) returned source { checking.agrees_with(small, source) }
    }
  }

  small = load(rules_file, packed.decode)
  source = load_table(table_file)
  if checking.compare(small, source) is some(found) {
    fail Failure.differs(report.difference_line(found, source.layout))
  }

  write(none, "all {source.legal_count().with_commas()} legal positions agree\n")
}

fn run(command: Command) {
  match command {
    :chase(options) => run_chase(options)
    :shrink(table_file, options) => run_shrink(table_file, options)
    :show(rules_file, options) => run_show(rules_file, options)
    :probe(rules_file, turn, squares) => run_probe(rules_file, turn, squares)
    :check(rules_file, table_file) => run_check(rules_file, table_file)
  }
}

// Prints a line on standard error, with any control characters escaped.
fn print_message(message: Str) { Log.line("endrules: {system.unquoted_line(message)}") }

fn report_error(exit_code: u8, message: Str) -> u8 {
  print_message(message)
  exit_code
}

fn main() -> u8 {
  options = cli.read<Options>("endrules") catch e { return cli.report(e) }
  run(options.command) catch failure {
    return match failure {
      Failure.differs(message) => report_error(1, message)
      Invalid { message } | Failure.bad_input(message) => report_error(2, message)
      Failure.write_failed(message) => report_error(3, message)
    }
  }

  0
}
