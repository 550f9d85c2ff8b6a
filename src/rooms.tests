import ./ical/reader as ical_reader
import ./ical/writer as ical_writer
import ./listing
import ./problems { Warnings }
import ./round_trip { DrawnSession, Few }

// Lists the occurrences in and around the years in which drawn sessions start. The time that one
// was moved from is given as an instant.
fn listed(conference: Schedule, room: Str?) -> List<Text> {
  var lines = List<Text>()
  for period in round_trip.drawn_periods() {
    var all = expansion.expand(conference, period)
    if room is some(name) { all = sheet(all, conference, name) }
    for each in all {
      status = conference.sessions[each.session].details_of(each.original).status
      line = listing.line(each, conference)
      columns = line.cut_last('\t').0
      lines.push("{columns} {each.original} {status}")
    }
  }

  lines.sorted()
}

test "a room's calendar lists the same as its sheet, and has no other room" (
  drawn: Few<DrawnSession>,
) {
  known = round_trip.drawn_zones()
  var conference = Schedule { zones: known }, names = Set<Text>()
  for number, each in drawn {
    session = round_trip.session_of(number, each, known)
    names.add_all(used_by(session))
    conference.sessions.push(session)
  }

  for room in names {
    var warnings = Warnings()
    back = ical_reader.parse(ical_writer.format(program(conference, room), 0), edit warnings)
    expect listed(back, none) == listed(conference, room)
    expect back.sessions.all(session => used_by(session).keys() == [room])
    expect warnings.list().all(warning => warning.message.starts_with(problems.start_not_in_rule))
  }
}
