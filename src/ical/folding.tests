test "a fold inside a character is undone" (ending_is_bare: Bool) {
  name = "Zoë 山田 🎤".bytes
  at = each(0..=name.size)
  fold = if ending_is_bare { "\n\t" } else { "\r\n " }
  expect unfold_line(concat([name[..at], fold, name[at..], "\r\nNEXT"])).line == name
}

test "only the first space after a fold is dropped" {
  expect unfold_line("a\r\n  b").line == "a b".bytes
}

test "folded lines are at most 75 bytes, and hold whole characters" {
  line = "x".repeat(each(0..80)) + each("a", "ë", "山", "🎤").repeat(80)
  folded = fold_line(line)
  expect folded.lines().all(part => part.size <= 75 and part.utf8() is not none)
  expect unfold_line(folded).line == line.bytes
}

test "a line of 75 bytes isn't folded" {
  expect fold_line("x".repeat(75)).size == 77
  expect fold_line("x".repeat(76)).size == 81
}
