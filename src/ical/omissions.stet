// Warns about whatever the reader doesn't carry over. It works from a list of what is carried over,
// so something that nobody thought of gets a warning too.
import /src/problems { Warnings }
import ./content { Component, Property }

// A session or a zone that can't be given its right times, and so is left out whole.
pub data LeftOut { line: Int, reason: Text }

// Names, with spaces between them.
pub data Understood { once: Str, repeatable: Str = "", children: Str = "" }

pub fn warn_about_rest(component: Component, understood: Understood, edit warnings: Warnings) {
  var seen = Set<Text>()
  for property in component.properties {
    if is_bookkeeping(property) { continue }
    is_single = understood.once.words().has(property.name)
    if not is_single and not understood.repeatable.words().has(property.name) {
      warnings.add(property.line, "{property.name} in {component.name} is left out")
    } else if is_single and seen.has(property.name) {
      warnings.add(property.line, "a second {property.name} in one {component.name} is left out")
    } else {
      seen.add(property.name)
      for parameter in property.parameters {
        if is_understood_parameter(property.name, parameter.name) { continue }
        warnings.add(property.line, "the {parameter.name} parameter of {property.name} is left out")
      }
    }
  }

  for child in component.children {
    if not understood.children.words().has(child.name) {
      warnings.add(child.line, "{child.name} is left out")
    }
  }
}

// These describe the file and not the schedule, or just state a default.
fn is_bookkeeping(property: Property) -> Bool {
  match property.name {
    "PRODID" | "DTSTAMP" | "CREATED" | "LAST-MODIFIED" | "TZURL" | "X-LIC-LOCATION" => true
    "CALSCALE" => property.keyword() == "GREGORIAN"
    "METHOD" => property.keyword() == "PUBLISH"
    "CLASS" => property.keyword() == "PUBLIC"
    "TRANSP" => property.keyword() == "OPAQUE"
    else => false
  }
}

fn is_understood_parameter(property: Str, parameter: Str) -> Bool {
  match parameter {
    "VALUE" => true
    "TZID" => property is "DTSTART" | "DTEND" | "RDATE" | "EXDATE" | "RECURRENCE-ID"
    "CN" | "ROLE" | "CUTYPE" => property == "ATTENDEE"
    else => false
  }
}

test "each thing that isn't understood gets a warning" {
  var warnings = Warnings()
  calendars = content.parse(
    """
      BEGIN:VCALENDAR
      PRODID:a
      METHOD:CANCEL
      NAME;LANGUAGE=de:a
      NAME:b
      BEGIN:VTODO
      END:VTODO
      END:VCALENDAR
      """,
    edit warnings,
  )

  warn_about_rest(calendars[0], Understood { once: "NAME" }, edit warnings)
  expect warnings.list().map(warning => "{warning.line}: {warning.message}") == [
    "3: METHOD in VCALENDAR is left out",
    "4: the LANGUAGE parameter of NAME is left out",
    "5: a second NAME in one VCALENDAR is left out",
    "6: VTODO is left out",
  ]
}
