// The lines that `expand` prints.
import ./dates { Instant }
import ./expansion { Occurrence }
import ./schedule { Schedule }
import ./times { Basis }
import ./zones { Zones }

// The columns are start, end, title, room, speakers, id and notes, with tabs between them.
pub fn line(occurrence: Occurrence, conference: Schedule) -> Text {
  session = conference.sessions[occurrence.session]
  details = session.details_of(occurrence.original)
  basis = details.start.basis
  end = details.length.end(occurrence.start, basis, conference.zones)

  var notes = List<Text>()
  planned = session.details.start.basis
  if occurrence.start != occurrence.original or not basis.is_same_kind(planned) {
    notes.push("moved from {time_text(occurrence.original, planned, conference.zones)}")
  } else if session.exceptions.has(occurrence.original) {
    notes.push("changed")
  }

  if details.status is :tentative { notes.push("tentative") }
  columns = [
    time_text(occurrence.start, basis, conference.zones),
    // An all-day session shows its last day, and not the one after it.
    time_text(if basis is :all_day { end - 1 } else { end }, basis, conference.zones),
    cell(details.title),
    cell(details.room),
    cell(details.speakers.join(", ")),
    cell(session.id),
    notes.join(", "),
  ]

  columns.join("\t") + "\n"
}

fn time_text(instant: Instant, basis: Basis, known: Zones) -> Text {
  wall = basis.wall_at(instant, known)
  match basis {
    :all_day => dates.day_text(dates.day_of(wall))
    :floating => dates.wall_text(wall)
    :utc => "{dates.wall_text(wall)} UTC"
    :zone(_) => "{dates.wall_text(wall)} {zones.offset_text(wall - instant)}"
  }
}

// Turns tabs, line breaks and terminal controls into spaces. Direction marks stay, since names in
// Arabic or Hebrew can need them.
fn cell(text: Str) -> Text {
  var shown = ""
  for char in text.chars {
    shown.push_char(if Int(char) is 0..=0x1f | 0x7f..=0x9f | 0x2028 | 0x2029 { ' ' } else { char })
  }

  shown
}

expect cell("a\tb\nc\u{9b}é\u{200f}") == "a b c é\u{200f}"
