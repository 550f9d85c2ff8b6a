// iCalendar has no property for a speaker. Each is written as a CONTACT, which calendar apps don't
// show, so their names also head the description.

fn heading(speakers: [Text]) -> Text {
  "{if speakers.size == 1 { "Speaker" } else { "Speakers" }}: {speakers.join(", ")}"
}

pub fn with_heading(description: Str, speakers: [Text]) -> Text {
  if speakers.is_empty() { return description }
  if description.is_empty() { heading(speakers) } else { "{heading(speakers)}\n\n{description}" }
}

pub fn without_heading(description: Str, speakers: [Text]) -> Text {
  if speakers.is_empty() { return description }
  if description == heading(speakers) {
    ""
  } else {
    description.trim_prefix("{heading(speakers)}\n\n")
  }
}

pub proof fn description_reads_back(description: Str, speakers: [Text]) {
  claim without_heading(with_heading(description, speakers), speakers) == description
}

test "only the heading that was added is taken off" (speakers: List<Text>, text: Text) {
  description = each(text, heading(speakers), with_heading(text, speakers))
  expect without_heading(with_heading(description, speakers), speakers) == description
}
