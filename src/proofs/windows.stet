// Each step of tidying changes only what's between words.
part of windows

spec fn has_no_word(text: [u8]) -> Bool {
  every byte in text { not is_in_word(byte) }
}

proof fn an_ending_adds_no_word(text: [u8], ending: [u8]) {
  require has_no_word(ending)
  claim words_in(text + ending) == words_in(text)

  if ending.size > 0 { an_ending_adds_no_word(text, ending[..ending.size - 1]) }
}

proof fn an_underscore_adds_no_word(text: [u8]) {
  claim words_in(['_'] + text) == words_in(text)

  if text.size > 0 { an_underscore_adds_no_word(text[..text.size - 1]) }
}

proof fn a_filling_keeps_words(before: [u8], gap: [u8], done: [u8], filling: [u8], next: u8) {
  require words_in(done) == words_in(before), ends_in_word(done) == ends_in_word(before)
  require has_no_word(gap), has_no_word(filling)
  require if ends_in_word(before) and is_in_word(next) { filling.is_empty() == gap.is_empty() }
  claim words_in(done + filling + [next]) == words_in(before + gap + [next])

  an_ending_adds_no_word(before, gap)
  an_ending_adds_no_word(done, filling)
}
