// Lemmas on reading a text back.
part of transcript

spec fn Draft.is_well_formed(self) -> Bool {
  not is_in_brackets(@finished) and every mark in @pattern { mark is '.' | '-' }
}

proof fn open_pattern_reads_back(alphabet: Alphabet, before: [Char], pattern: [Char]) {
  require not is_in_brackets(before), every mark in pattern { mark is '.' | '-' }

  spec text = before + ['['] + pattern
  claim is_in_brackets(text) and read_back(alphabet, text) == read_back(alphabet, before) + pattern

  if not pattern.is_empty() {
    open_pattern_reads_back(alphabet, before, pattern[..pattern.size - 1])
  }
}

proof fn written_reads_back(alphabet: Alphabet, draft: Draft) {
  require draft.is_well_formed()

  spec text = draft.finished + written(alphabet, draft.pattern)
  claim not is_in_brackets(text)
  claim read_back(alphabet, text) == read_back(alphabet, draft.finished) + draft.pattern

  open_pattern_reads_back(alphabet, draft.finished, draft.pattern)
}

proof fn ending_reads_back(alphabet: Alphabet, draft: Draft, separator: [Char]) {
  require draft.is_well_formed(), separator.is_empty() or separator == [' '] or separator == ['\n']

  spec text = draft.ended(alphabet, separator).finished
  claim not is_in_brackets(text)
  claim read_back(alphabet, text) == read_back(alphabet, draft.finished) + draft.pattern

  written_reads_back(alphabet, draft)
}

proof fn draft_reads_back(alphabet: Alphabet, kinds: [Kind]) {
  spec draft = draft_of(alphabet, kinds)
  claim draft.is_well_formed()
  claim read_back(alphabet, draft.finished) + draft.pattern == marks_among(kinds)

  if not kinds.is_empty() {
    earlier = kinds[..kinds.size - 1]
    draft_reads_back(alphabet, earlier)
    ending_reads_back(alphabet, draft_of(alphabet, earlier), [])
    ending_reads_back(alphabet, draft_of(alphabet, earlier), [' '])
    ending_reads_back(alphabet, draft_of(alphabet, earlier), ['\n'])
  }
}
