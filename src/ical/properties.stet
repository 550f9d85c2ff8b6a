// Reads the properties that events and time zones both have.
import /src/dates { Wall }
import /src/parsing
import /src/problems { Problem }
import /src/times { Time }
import ./content { Component, Property }
import ./omissions { LeftOut }
import ./rules { Parsed }
import ./values

// In a cancelled session every event has STATUS:CANCELLED, and this keeps a change's own status.
pub const own_status = "X-CONFCAL-STATUS"

pub fn required(component: Component, name: Str) -> read Property {
  component.get(name)
    else fail Problem { line: component.line, message: "this {component.name} has no {name}" }
}

// Reads the times as they're written, without regard to any TZID.
pub fn read_times(property: Property) -> List<Time> {
  if property.value.has('/') and property.name == "RDATE" {
    fail LeftOut { line: property.line, reason: "an RDATE that's a period isn't supported" }
  }

  if property.value.is_blank() { return [] }
  parsing.parse_list(property.keyword(), item => values.parse_time(item))
    else fail bad_time(property)
}

pub fn read_time(property: Property) -> Time {
  values.parse_time(property.keyword()) else fail bad_time(property)
}

// Returns its TZID, unless it only has dates and times that end in Z, which are in no zone.
pub fn zone_of(property: Property) -> Text? {
  name = try property.parameter("TZID")

  // A value that can't be read is reported later, if its times are needed.
  times = read_times(property) catch _ { return name }
  if times.any(time => time.basis is :floating) { name } else { none }
}

fn bad_time(property: Property) -> Problem {
  property.problem(
    "{property.name} needs a real date like 20270326, or a time like 20270326T090000"
  )
}

// Returns none if the component doesn't repeat by a rule.
pub fn read_rule(component: Component, start: Wall) -> Parsed? {
  if component.get("EXRULE") is some(exclusion) {
    fail LeftOut { line: exclusion.line, reason: "EXRULE isn't supported" }
  }

  all = component.all("RRULE")
  if all.get(1) is some(second) {
    fail LeftOut { line: second.line, reason: "a second RRULE isn't supported" }
  }

  property = try all.first()
  rules.parse(property.keyword(), start) catch e {
    match e {
      :damaged(part) => fail property.problem("`{part}` makes no sense in an RRULE")
      :unsupported(reason) => fail LeftOut { line: property.line, reason }
    }
  }
}
