// Calendars that were joined into one file can mean different zones by one name. A schedule has
// just one zone for each name, so the later ones are renamed, along with the times that use them.
import /src/problems { Warnings }
import /src/zones { Observance, Zone, Zones }
import ./content { Component }
import ./events
import ./timezones { Definition }

// Returns the zones of all the calendars, and changes each event's TZIDs to their names there. The
// second result has every zone name that the file has, and those that were given.
pub fn merge_zones(edit calendars: List<Component>, edit warnings: Warnings) -> (Zones, Set<Text>) {
  var taken = Set<Text>()
  for calendar in calendars { add_zone_names(calendar, edit taken) }

  var merged = Merged { taken }, renamed = List<Map<Text, Text>>()
  for calendar in calendars {
    var names = Map<Text, Text>()
    for name, definition in timezones.read_definitions(calendar, edit warnings) {
      names[name] = merged.add(name, definition, edit warnings)
    }

    renamed.push(names)
  }

  for at, edit calendar in calendars {
    // A calendar whose own definition was left out mustn't get another's in its place.
    for name in timezones.defined_names(calendar) {
      if not renamed[at].has(name) and merged.zones.has(name) and not events.is_utc(name) {
        renamed[at][name] = merged.undefined_name(name)
      }
    }

    rename_zones(edit calendar, renamed[at])
  }

  (merged.zones, merged.taken)
}

// Adds each name that's defined or used in the component, even in a part that's left out.
fn add_zone_names(component: Component, edit names: Set<Text>) {
  names.extend(timezones.defined_names(component))
  names.extend(component.properties.filter_map(property => property.parameter("TZID")))
  for child in component.children { add_zone_names(child, edit names) }
}

fn rename_zones(edit calendar: Component, names: Map<Text, Text>) {
  for edit child in calendar.children {
    for edit property in child.properties {
      for edit parameter in property.parameters {
        if parameter.name == "TZID" and names.get(parameter.value) is some(name) {
          parameter.value = name
        }
      }
    }
  }
}

type Merged {
  taken: Set<Text>,  // The names that the file has, and those given since.
  zones: Zones = Map(),
  given: Map<(Text, List<Observance>), Text> = Map(),  // What each definition of a name is called.
  last_numbers: Map<Text, Int> = Map(),
}
  claim every name, _ in @zones { @taken.has(name) }
  claim every key, name in @given { @zones.get(name) is some(zone) and zone.observances == key.1 }

// Returns the name that this definition has among the merged zones.
fn Merged.add(edit self, name: Str, definition: Definition, edit warnings: Warnings) -> Text {
  // That name means this definition, and no earlier name changes its meaning.
  claim @zones.get(result) is some(zone) and zone.observances == definition.observances
  claim every earlier, zone in old @zones { @zones.get(earlier) == zone }

  // A file can repeat a zone for every event. Working out its transitions takes milliseconds, so
  // that's only done once.
  key = (copy name, copy definition.observances)
  if @given.get(key) is some(given) { return given }

  var given: Text = name
  if @zones.has(name) {
    edit number = @last_numbers.get_or_insert(name, 1)
    given = numbered_name(name, @taken, edit number)
    warnings.add(
      definition.line,
      "an earlier calendar defines the zone `{name}` differently, so this one is named `{given}`",
    )
  }

  @taken.add(given)
  @zones[given] = Zone.from_observances(definition.observances) else panic("it has observances")
  @given[key] = given
  given
}

// Returns the first of `NAME (2)`, `NAME (3)` and so on that's free and comes after `last_number`.
pub fn numbered_name(name: Str, taken: Set<Text>, edit last_number: Int) -> Text {
  claim not taken.has(result)

  loop {
    last_number += 1
    numbered = "{name} ({last_number})"
    if not taken.has(numbered) { return numbered }
  }
}

fn Merged.undefined_name(self, name: Str) -> Text {
  claim not @zones.has(result)

  var undefined = "{name} (left out)"
  while @taken.has(undefined) { undefined.add("+") }
  undefined
}
