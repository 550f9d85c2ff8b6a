// The confcal command. This is the only module that touches files or the terminal.
import cli
import io
import system
import time
import ./expansion { Period }
import ./exporting
import ./ical/content
import ./ical/reader as ical_reader { Contents }
import ./ical/writer as ical_writer
import ./listing
import ./problems { Problem, Warnings }
import ./refusals { Refusal }
import ./republishing/editions { Edition, Notice }
import ./republishing/room_editions
import ./rooms
import ./schedule { Schedule }
import ./timetable/reader as timetable_reader
import ./timetable/writer as timetable_writer

// Converts conference timetables to and from iCalendar. A FILE of - is standard input.
data Options {
  out: cli.File?,  // write to this file, and not to standard output
  command: Command,
}

type Command =
  | export(file: cli.FileOrDash, Export)  // turn a timetable into iCalendar
  | import(file: cli.FileOrDash)          // turn iCalendar into a timetable
  | expand(file: cli.FileOrDash, Expand)  // list the occurrences in a period, from either format

data Export {
  published: cli.FileOrDash?,  // the calendar that was last published, to bring up to date
  room: Text?,                 // write only what's in this room
}

data Expand {
  from: time.Date,  // the first day, as YYYY-MM-DD
  to: time.Date,    // the last day
  room: Text?,      // list only what's in this room
} where not to.is_before(from), "--to is before --from"

Options is cli.Cli { out as "-o --out FILE", command as "COMMAND" }
Export is cli.Cli { published as "--since PUBLISHED", room as "--room NAME" }

Expand is cli.Cli {
  from as "--from DATE", to as "--to DATE", room as "--room NAME"
}

table Trouble  | exit_code: u8 {
  bad_input    | 1
  bad_usage    | 2
  write_failed | 3
}

type Format = timetable | icalendar

data Failure { trouble: Trouble, message: Text }

// Damaged input never replaces a good file: nothing is written until all of the input has been
// read, and nothing at all if a reader has found a mistake in it or the export is refused.
claim before io.save_or_print(_, _) {
  (ical_reader.parse returned _ or timetable_reader.parse returned _)
    and not ical_reader.parse failed _
    and not ical_reader.parse_contents failed _
    and not timetable_reader.parse failed _
    and not refusals.check_file failed _
    and not refusals.check_export failed _
    and not editions.next failed _
    and not room_editions.next failed _
    and not exporting.edition failed _
}

// Nothing is reported of a calendar that wasn't written.
claim before announce(_) { io.save_or_print returned _ }

claim never uses files except [files.read, io.save_or_print]

fn run(options: Options) {
  match options.command {
    :export(file, asked) => export(file, asked, options.out)
    :import(file) => {
      conference = load(file, :icalendar, options.out)
      write(options.out, add => add(timetable_writer.format(conference)))
    }
    :expand(file, asked) => expand(file, asked, options.out)
  }
}

fn expand(file: cli.FileOrDash, asked: Expand, out: cli.File?) {
  conference = load(file, none, out)
  if asked.room is some(room) {
    refusals.check_room(room, conference) catch refusal { fail refused(refusal, file, none) }
  }

  period = Period { from: asked.from.day_number(), to: asked.to.day_number() }
  var listed = expansion.expand(conference, period)
  if asked.room is some(room) { listed = rooms.sheet(listed, conference, room) }
  write(out, add => {
    for each in listed { add(listing.line(each, conference)) }
  })
}

fn export(file: cli.FileOrDash, asked: Export, out: cli.File?) {
  if asked.published is some(published) and published.path() is none and file.path() is none {
    fail Failure { trouble: :bad_usage, message: "FILE and --since can't both be standard input" }
  }

  edition = read_edition(file, asked, out) catch Refusal(refusal) {
    fail refused(refusal, file, asked.published)
  }

  if asked.published is some(published) { print_renamed_zones(name_of(published), edition) }
  write(out, add => add(ical_writer.format(edition.schedule, Clock.now().seconds())))
  for notice in edition.notices { announce(notice) }
}

fn read_edition(file: cli.FileOrDash, asked: Export, out: cli.File?) -> Edition {
  input = read_input(file, out)
  timetable = parse(input, name_of(file), :timetable)
  refusals.check_file(is_blank(input), asked.room)
  published = asked.published.map(calendar => load_published(calendar))
  exporting.edition(timetable, asked.room, published)
}

fn load_published(published: cli.FileOrDash) -> Contents {
  input = read_input(published, none)  // --out may replace this one.
  name = name_of(published)
  var warnings = Warnings()
  contents = ical_reader.parse_contents(input, edit warnings) catch problem {
    fail mistake(name, problem)
  }

  print_warnings(name, warnings)
  contents
}

fn refused(refusal: Refusal, file: cli.FileOrDash, published: cli.FileOrDash?) -> Failure {
  message = refusal.message(name_of(file), published.map(other => name_of(other)) else "")
  Failure { trouble: :bad_input, message }
}

fn print_renamed_zones(name: Str, edition: Edition) {
  for zone, given in edition.renamed_zones {
    _ = report(
      0,
      "{name}: warning: the timetable defines the zone `{zone}` differently, so this one is named `{given}`",
    )
  }
}

fn announce(notice: Notice) { _ = report(0, "{notice.news.name} {notice.id}") }

fn write(out: cli.File?, fill: fn(fn([u8]) fails io.Error) fails io.Error) {
  io.save_or_print(out?.path(), fill) catch e {
    fail Failure { trouble: :write_failed, message: e.unquoted() }
  }
}

fn load(file: cli.FileOrDash, expected: Format?, out: cli.File?) -> Schedule {
  parse(read_input(file, out), name_of(file), expected)
}

// This could be either format, and is what a failed download or a failed command leaves.
fn is_blank(input: [u8]) -> Bool {
  (input.strip_prefix("\u{feff}") else input).trim().is_empty()
}

// Reads the input, in either format if none is expected, and prints its warnings.
fn parse(input: [u8], name: Str, expected: Format?) -> Schedule {
  if expected is none and is_blank(input) {
    fail Failure { trouble: :bad_input, message: "{name} is empty" }
  }

  is_icalendar = content.is_icalendar(input)
  if is_icalendar and expected == :timetable {
    fail Failure {
      trouble: :bad_input,
      message: "{name} is already iCalendar. Did you mean `import`?",
    }
  }

  var warnings = Warnings()
  conference = {
    if is_icalendar or expected == :icalendar {
      ical_reader.parse(input, edit warnings)
    } else {
      timetable_reader.parse(input, edit warnings)
    }
  } catch problem {
    fail mistake(name, problem)
  }

  print_warnings(name, warnings)
  conference
}

fn mistake(name: Str, problem: Problem) -> Failure {
  Failure { trouble: :bad_input, message: "{name}:{problem.line}: {problem.message}" }
}

fn print_warnings(name: Str, warnings: Warnings) {
  for warning in warnings.list() {
    _ = report(0, "{name}:{warning.line}: warning: {warning.message}")
  }
}

fn name_of(file: cli.FileOrDash) -> Text {
  if file.path() is none { "standard input" } else { file.text() }
}

fn read_input(file: cli.FileOrDash, out: cli.File?) -> List<u8> {
  read_apart(file, out) catch io.Error(e) {
    fail Failure { trouble: :bad_usage, message: e.unquoted() }
  }
}

fn read_apart(file: cli.FileOrDash, out: cli.File?) -> List<u8> {
  if file.path() is none and io.open_stdin() is some(redirected) {
    check_apart(redirected.stat(), out)
    return redirected.read_all()
  }

  if file.path() is some(path) and io.stat(path) is some(input) { check_apart(input, out) }
  reader = io.reader_or_stdin(file.path())
  reader.read_all()
}

fn check_apart(input: io.Stat, out: cli.File?) {
  if out is some(file) and io.stat(file.path()) is some(output) and output.is_same_file(input) {
    fail Failure { trouble: :bad_usage, message: "--out would overwrite the input" }
  }
}

// Prints the message on standard error, with any control characters escaped, and returns the code.
fn report(exit_code: u8, message: Str) -> u8 {
  io.report(exit_code, "confcal: {system.unquoted_line(message)}")
}

fn main() -> u8 {
  options = cli.read<Options>("confcal") catch e { return cli.report(e) }
  run(options) catch failure { return report(failure.trouble.exit_code, failure.message) }
  0
}
