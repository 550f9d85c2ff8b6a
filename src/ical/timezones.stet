// Reads VTIMEZONE components.
import /src/dates { Wall }
import /src/problems { Warnings }
import /src/recurrence
import /src/times { Time }
import /src/zones { Observance, Offset, Season }
import ./content { Component }
import ./omissions { LeftOut, Understood }
import ./properties { required }
import ./rules
import ./values

pub data Definition { line: Int, observances: List<Observance> } where not observances.is_empty()

// Returns one calendar's zones, by their names.
pub fn read_definitions(calendar: Component, edit warnings: Warnings) -> Map<Text, Definition> {
  var definitions = Map<Text, Definition>()
  for component in calendar.children {
    if component.name != "VTIMEZONE" { continue }
    id = required(component, "TZID")
    name = id.text()
    if name.is_empty() or name.has('\n') { fail id.problem("TZID needs a name, on one line") }
    observances = read_observances(component, edit warnings) catch LeftOut(left_out) {
      warnings.add(left_out.line, "the zone `{name}` is left out: {left_out.reason}")
      continue
    }

    if definitions.get(name) is some(first) {
      if first.observances != observances {
        warnings.add(component.line, "a second definition of the zone `{name}` is left out")
      }
    } else if observances.is_empty() {
      warnings.add(component.line, "the zone `{name}` is left out: it has no STANDARD or DAYLIGHT")
    } else {
      definitions[name] = Definition { line: component.line, observances }
    }
  }

  definitions
}

// This includes the names whose definitions are left out.
pub fn defined_names(calendar: Component) -> List<Text> {
  calendar.children.filter_map(child => if child.name == "VTIMEZONE" {
    some(child.text("TZID"))
  } else {
    none
  })
}

fn read_observances(component: Component, edit warnings: Warnings) -> List<Observance> {
  omissions.warn_about_rest(
    component,
    Understood { once: "TZID", children: "STANDARD DAYLIGHT" },
    edit warnings,
  )
  var observances = List<Observance>()
  for child in component.children {
    season = Season.from_name(child.name.lower_ascii()) else continue
    observances.push(read_observance(child, season, edit warnings))
  }

  observances
}

fn read_observance(component: Component, season: Season, edit warnings: Warnings) -> Observance {
  if component.get("EXDATE") is some(exclusion) {
    fail LeftOut { line: exclusion.line, reason: "EXDATE isn't supported in a zone" }
  }

  start = required(component, "DTSTART")
  var observance = Observance {
    season,
    name: component.text("TZNAME"),
    from: read_offset(component, "TZOFFSETFROM"),
    to: read_offset(component, "TZOFFSETTO"),
    start: local(properties.read_time(start), start.line),
  }

  for property in component.all("RDATE") {
    observance.extra.append(properties.read_times(property).map(time => local(time, property.line)))
  }

  if properties.read_rule(component, observance.start) is some(parsed) {
    if parsed.rule.frequency != :yearly {
      fail LeftOut { line: component.line, reason: "its rule isn't yearly" }
    }

    var rule = copy parsed.rule
    if parsed.until is some(until) {
      last = rules.last_day(until, observance.start, day => observance.instant_on(day))
      rule.limit = recurrence.until(max(last, dates.day_of(observance.start)))
    }

    observance.rule = rule
  }

  understood = Understood {
    once: "DTSTART TZOFFSETFROM TZOFFSETTO TZNAME RRULE",
    repeatable: "RDATE",
  }

  omissions.warn_about_rest(component, understood, edit warnings)
  observance
}

fn local(time: Time, line: Int) -> Wall {
  if time.basis is not :floating {
    fail LeftOut { line, reason: "its changes have to be given in local time" }
  }

  time.wall
}

fn read_offset(component: Component, name: Str) -> Offset {
  property = required(component, name)
  values.parse_offset(property.keyword())
    else fail property.problem("{name} needs an offset like +0100")
}
