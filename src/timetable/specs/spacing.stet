// Why a rule's clauses come through the reader's tidying of case and spaces.

// Words in lower case, with one space between each and the next.
pub spec fn is_tidy(text: [u8]) -> Bool {
  text.size > 0
    and text[0] != ' '
    and text[text.size - 1] != ' '
    and (every byte in text { byte >= ' ' and byte != ';' and not 'A' <= byte <= 'Z' })
    and every at in 1..text.size { text[at - 1] != ' ' or text[at] != ' ' }
}

pub spec fn is_word(text: [u8]) -> Bool {
  text.size > 0 and every byte in text { byte > ' ' }
}

pub proof fn first_word(word: [u8], rest: [u8]) {
  require is_word(word)
  claim word.word_list() == [word]
  claim (word + [' '] + rest).word_list() == [word] + rest.word_list()
}

pub proof fn space_is_dropped(text: [u8]) { claim ([' '] + text).word_list() == text.word_list() }

pub proof fn tidy_text_is_kept(text: [u8]) {
  require is_tidy(text)
  decreases text.size
  claim text.word_list().size > 0 and text.word_list().join(" ") == text

  if text.find(' ') is some(at) {
    tidy_text_is_kept(text[at + 1..])
    first_word(text[..at], text[at + 1..])
  }
}

pub proof fn tidy_pair(first: [u8], second: [u8]) {
  require is_tidy(first), is_tidy(second)
  claim is_tidy(first + [' '] + second) and is_tidy(first + [',', ' '] + second)
}

pub proof fn tidy_list(items: [[u8]]) {
  require items.size > 0, every item in items { is_tidy(item) }
  claim is_tidy(items.join(", ")) and items.join(", ").starts_with(items[0])

  if items.size > 1 { tidy_list(items[..items.size - 1]) }
}
