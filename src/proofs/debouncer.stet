// The terms that the proofs of the guarantees use, to follow durations through the debouncer.
part of debouncer

spec fn Debouncer.is_down(self) -> Bool { @press is some(press) and press.up == 0 }

// How many dots and dashes there would be, if the sending ended here.
spec fn Debouncer.marks(self) -> Int {
  @decoder.marks()
    + if @press is some(press) and not is_click(press.down, @decoder.dot) { 1 } else { 0 }
}

// Whether the last of these key-downs is waiting, if it can still be joined, and the decoder has
// had those of the others that remain.
spec fn Debouncer.is_after(self, downs: [Int], up: Int) -> Bool {
  marks = @decoder.marks()
  if @press is some(press) {
    downs.last() is some(last)
      and last == press.down
      and up == press.up
      and marks == downs[..downs.size - 1].count(down => remains(down, @decoder.dot))
  } else {
    (downs.is_empty() or up > 10) and marks == downs.count(down => remains(down, @decoder.dot))
  }
}

// Whether the line has a key-down that would remain, if the sending ended here.
spec fn Debouncer.is_in_line(self) -> Bool {
  @decoder.latest is not :nothing
    or (@press is some(press) and not is_click(press.down, @decoder.dot))
}

// The time since the end of the last such key-down.
spec fn Debouncer.silent_ms(self) -> Int {
  if @press is some(press) { press.silent_ms(@decoder) } else { open_silence(@decoder) }
}

spec fn Press.silent_ms(self, decoder: Decoder) -> Int {
  if is_click(@down, decoder.dot) { open_silence(decoder) + @down + @up } else { @up }
}

spec fn open_silence(decoder: Decoder) -> Int {
  if decoder.latest is :silence(ms) { ms } else { 0 }
}

spec fn word_gap(decoder: Decoder) -> Int { decoder.dot * length(decoder.rhythm().word_gap) }

spec fn is_long_pause(silent_ms: Int, decoder: Decoder) -> Bool {
  1000 * silent_ms * length(0) > 2995 * word_gap(decoder) or silent_ms > level.max_milliseconds
}

// The signal that has exactly this length, if there is one.
spec fn exactly(is_mark: Bool, duration: Int, dot: Int) -> [Kind] {
  if duration == dot {
    [if is_mark { Kind.dot } else { Kind.inner_gap }]
  } else if duration == 3 * dot {
    [if is_mark { Kind.dash } else { Kind.letter_gap }]
  } else if duration == 7 * dot and not is_mark {
    [Kind.word_gap]
  } else {
    []
  }
}

// Whether all that's been sent was perfect. If so, `sent` gives its signals, heard or not.
spec fn Debouncer.is_exact(self) -> Bool {
  is_exact(@decoder) and if @press is some(press) { press.is_exact(@decoder.dot) } else { true }
}

spec fn Debouncer.sent(self) -> [Kind] {
  sent_to(@decoder) + if @press is some(press) { press.sent(@decoder.dot) } else { [] }
}

spec fn Press.is_exact(self, dot: Int) -> Bool {
  not exactly(true, @down, dot).is_empty() and (@up == 0 or not exactly(false, @up, dot).is_empty())
}

spec fn Press.sent(self, dot: Int) -> [Kind] {
  exactly(true, @down, dot) + exactly(false, @up, dot)
}

spec fn is_exact(decoder: Decoder) -> Bool {
  decoder.is_in_time()
    and if decoder.latest is :silence(gap) {
      not exactly(false, gap, decoder.dot).is_empty()
    } else {
      true
    }
}

spec fn sent_to(decoder: Decoder) -> [Kind] {
  decoder.likeliest()
    + if decoder.latest is :silence(gap) { exactly(false, gap, decoder.dot) } else { [] }
}

proof fn exact_lengths_are_perfect(decoder: Decoder) {
  claim every kind: Kind {
    decoder.perfect_kind(kind.is_mark, kind.dots * decoder.dot) == kind
  } by {
    exact_length_is_perfect(decoder, kind)
  }
}
