test "entries nest, and text can run over several lines" {
  top = parse("""
    \u{feff}# A comment.
    session: a
    \tdescription: One # not a comment\r
    \t  |
    \t  | " three"

    \tchange: 2027-01-01
    \t  room: "A" or "B"
    session: b
    """)

  expect top.all("session").map(session => session.text()) == ["a", "b"]
  session = top.required("session")
  expect session.required("description").text() == "One # not a comment\n\n three"
  expect session.required("change").required("room").text() == `"A" or "B"`
}

fn mistake(input: [u8]) -> Text {
  _ = parse(input) catch problem { return "{problem.line}: {problem.message}" }
  "none"
}

test mistake {
  "session a"                         => "1: expected a line like `key: value`"
  "title: a"                          => "1: `title` doesn't belong here. Expected one of: conference, timezone, zone, session"
  "session: a\n    room: b\n  url: c" => "3: this line doesn't line up with those above it"
  "session: a\n  room: b\n    url: c" => "3: nothing can be indented under `room`"
  "session: a\n  room: b\n  room: c"  => "3: there's already a `room` here"
  "\nsession: a\u{1b}"                => "2: this line has a control character"
  ['a', 0xff]                         => "1: this line isn't UTF-8"
}

// Lists every key that can be somewhere under `parent`, each after the keys that lead to it.
fn paths_under(parent: Str) -> List<List<Text>> {
  var paths = List<List<Text>>()
  for key in keys_under(parent).words() {
    own: List<Text> = [key]
    paths.push(own)
    for rest in paths_under(key) { paths.push(own + rest) }
  }

  paths
}

test "`|` lines never add to the text on a key's own line, unless it's a description" {
  own = each("", "a", `""`, "|")
  gap = each("", "\n", "# description:\n")
  for path in paths_under("") {
    var text = ""
    for depth, key in path { text.add("\n{"  ".repeat(depth)}{key}: ") }
    text.add("{own}\n{gap}")
    first_bar = text.count("\n") + 1
    text.add("      | b\n      | c")
    if own.is_empty() or path.last() == "description" {
      var entry = parse(text)
      for key in path { entry = entry.required(key) }
      expect entry.text() == if own.is_empty() { "b\nc" } else { "{unquote(own)}\nb\nc" }
    } else {
      expect mistake(text).cut(':').0 == "{first_bar}"
    }
  }
}

table Piece | text: Str {
  letter    | "é"
  space     | " "
  tab       | "\t"
  quote     | "\""
  newline   | "\n"
  bar       | "|"
  hash      | "#"
}

test "any text reads back" (pieces: List<Piece>) {
  text = pieces.map(piece => piece.text).join("")
  expect parse(format_text(0, "conference", text)).required("conference").text() == text
}
