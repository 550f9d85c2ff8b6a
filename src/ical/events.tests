import /src/samples { with_berlin }

fn details_of(lines: Str, edit warnings: Warnings) -> Details {
  calendars = content.parse(
    "BEGIN:VCALENDAR\nBEGIN:VEVENT\n{lines}\nEND:VEVENT\nEND:VCALENDAR",
    edit warnings,
  )
  event = calendars[0].children[0]
  start = read_time(properties.required(event, "DTSTART"), with_berlin(), edit warnings)
  read_details(event, start, none, with_berlin(), edit warnings)
}

fn messages(warnings: Warnings) -> List<Text> { warnings.list().map(warning => warning.message) }

// Gives the length in days and hours, and then any warnings.
fn length_of(lines: Str) -> Text {
  var warnings = Warnings()
  length = details_of(lines, edit warnings).length catch problem { return problem.message }
  (["{length.days}d {length.seconds / 3600}h"] + messages(warnings)).join(": ")
}

test length_of {
  "DTSTART;TZID=Berlin:20270328T010000\nDTEND;TZID=Berlin:20270328T040000" => "0d 2h"
  "DTSTART;TZID=Berlin:20270328T010000\nDTEND;TZID=UTC:20270328T040000" => "0d 4h"
  "DTSTART:20270328T010000Z"                        => "0d 0h"
  "DTSTART;VALUE=DATE:20270328"                     => "1d 0h"
  "DTSTART:20270328\nDTEND:20270330"                => "2d 0h"
  "DTSTART:20270328\nDTEND:20270328"                => "1d 0h"
  "DTSTART:20270328\nDURATION:PT48H"                => "2d 0h"
  "DTSTART:20270328\nDURATION:PT1H"                 => "an all-day event lasts whole days"
  "DTSTART:20270328\nDTEND:20270327"                => "DTEND is before DTSTART, or too long after it"
  "DTSTART:20270328\nDTEND:20270330\nDURATION:P1D"  => "2d 0h: a DURATION beside a DTEND is left out"
  "DTSTART:20270328T010000\nDTEND:20270328T020000Z" => "0d 0h: a DTEND that isn't the same kind of time as its DTSTART is left out"
  "DTSTART;TZID=Mars:20270328T010000"               => "0d 0h: the zone `Mars` isn't defined in this file, so its times are read as floating"
}

test "speakers are read from contacts and chairs, and the audience isn't" {
  var warnings = Warnings()
  lines = [
    "DTSTART:20270328",
    `CONTACT:Müller\, Zoë`,
    `ATTENDEE;ROLE=REQ-PARTICIPANT;CN="山田":invalid:nomail`,
    "ATTENDEE;ROLE=CHAIR;CN=Ann:mailto:ann@example.org",
    "ATTENDEE;CN=Bo:mailto:bo@example.org",
  ]

  expect details_of(lines.join("\n"), edit warnings).speakers == ["Müller, Zoë", "山田", "Ann"]
  expect messages(warnings)
    == ["a speaker's address is left out", "an ATTENDEE who isn't a speaker is left out"]
}

test "two speakers can have the same name" {
  var warnings = Warnings()
  speaker = "ATTENDEE;CN=Wei Zhang:invalid:nomail"
  expect details_of("DTSTART:20270328\n{speaker}\n{speaker}", edit warnings).speakers
    == ["Wei Zhang", "Wei Zhang"]
}

table Name | text: Str {
  wei      | "Wei"
  zoe      | "Zoë"
}

// How the attendees name one speaker. Only an address can show that two attendees are one person.
type Mention = absent | attendee | chair | chair_twice

test "each speaker is listed once" (people: List<(Name, Mention)>, are_all_contacts: Bool) {
  var lines = "DTSTART:20270328"
  for at, (name, mention) in people {
    chair = "\nATTENDEE;ROLE=CHAIR;CN={name.text}:mailto:{at}@example.org"
    lines.add(match mention {
      :absent => ""
      :attendee => "\nATTENDEE;CN={name.text}:invalid:nomail"
      :chair => chair
      :chair_twice => chair + chair
    })

    if are_all_contacts { lines.add("\nCONTACT:{name.text}") }
  }

  named = people.filter(((_, mention)) => are_all_contacts or mention is not :absent)
  var warnings = Warnings()
  expect details_of(lines, edit warnings).speakers == named.map(((name, _)) => "{name.text}")
}
