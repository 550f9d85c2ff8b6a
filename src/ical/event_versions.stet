// A file can hold several versions of one event, as when old and new exports are joined.
import /src/problems { Warnings }
import /src/schedule { Revision }
import ./content { Component }
import ./events
import ./properties

pub const replaced_change = "another event with this RECURRENCE-ID replaces this one"

// Takes the events that share a UID, and returns the current version of each, newest first. The
// others aren't read any further, so nothing in them can cost the session its place.
pub fn current(take group: List<Component>, edit warnings: Warnings) -> List<Component> {
  // The highest SEQUENCE is the current version. Among equals it's the last in the file.
  group.sort_by(event => (-events.read_revision(event), -event.line))

  var kept = List<Component>(), has_series = false, changed = Set<(Text, Text?, Text?)>()
  for event in take group {
    match event.get("RECURRENCE-ID") {
      some(id) => {
        occurrence = (id.keyword(), properties.zone_of(id), id.parameter("RANGE"))
        if not changed.add(occurrence) {
          warnings.add(id.line, replaced_change)
          continue
        }
      }
      none => if replace(edit has_series, true) {
        warnings.add(event.line, "another event with this UID replaces this one")
        continue
      }
    }

    kept.push(event)
  }

  kept
}

pub fn highest_revision(group: [Component]) -> Revision {
  group.map(event => events.read_revision(event)).max() else 0
}
