// Cleans a key's bounce out of its durations as they arrive, and gives the rest to the decoder.
part guarantees, proofs/debouncer

import ./alphabet { Alphabet, utf8 }
import ./decoder { Decoder, exact_length_is_perfect }
import ./level { Milliseconds, StartingDot, length }
import ./rhythm { Kind, Rhythm }
import ./settled { Settled, Signal, kinds_of }
import ./transcript { read_back, text_of }

const max_bounce = 10  // in milliseconds
type BriefKeyUp = Int where 0 <= it <= max_bounce

// A key-down that may still be joined to the next, and the key-up that has followed it so far.
data Press { down: Milliseconds, up: BriefKeyUp = 0 }

pub type Debouncer { pub readonly decoder: Decoder, press: Press? = none }
  // The decoder gets a key-up after each key-down, and never ends a silence for a click.
  claim @decoder.latest is not :mark
  claim if @decoder.latest is :gap { @press is some(press) and press.down > max_bounce }

pub data MissingKeyUp {}

// Joining would make a key-down longer than any duration may be.
pub data KeyDownTooLong {}

// Perfect sending has to decode exactly, even where its dots and gaps are as short as bounce.
fn is_click(down: Milliseconds, dot: StartingDot) -> Bool {
  down <= max_bounce and down != dot and down != 3 * dot
}

fn joins(up: BriefKeyUp, dot: StartingDot) -> Bool { up != dot and up != 3 * dot and up != 7 * dot }

pub fn Debouncer.new(
  take alphabet: Alphabet,
  dot: StartingDot,
  letters_to_record: Size = 0,
) -> Debouncer {
  Debouncer { decoder: Decoder(alphabet, dot, letters_to_record) }
}

pub fn Debouncer.key_down(edit self, duration: Milliseconds, edit text: Text) {
  claim text.starts_with(old text)
  claim @decoder.printed() == (old @decoder).printed() + text.bytes[old text.size..]
  claim (fails MissingKeyUp) == (old self).is_down()
  claim if old @press is some(before) and joins(before.up, @decoder.dot) {
    total = before.down + before.up + duration
    succeeds == (before.up > 0 and total <= level.max_milliseconds)
      and @decoder.marks() == (old @decoder).marks()
      and (fails or (@press is some(press) and press.down == total and press.up == 0))
  } else {
    succeeds and @press == Press { down: duration } and @decoder.marks() == (old self).marks()
  }

  // Nothing in perfect sending is taken for bounce.
  claim if (old self).is_exact()
      and not (old self).is_down()
      and exactly(true, duration, @decoder.dot) is [mark] {
    succeeds and @is_exact() and @sent() == (old self).sent() + [mark]
  }

  var down = duration
  if @press is some(press) {
    if press.up == 0 { fail MissingKeyUp {} }
    if joins(press.up, @decoder.dot) {
      down = Milliseconds.of(press.down + press.up + duration) else fail KeyDownTooLong {}
    } else {
      pass_on(press, edit @decoder, edit text)
    }
  }

  @press = Press { down }
  proof exact_lengths_are_perfect(@decoder)

  // Joining only makes it longer, so it can no longer be a click.
  if down > max_bounce { @decoder.begin_key_down(edit text) }
}

pub fn Debouncer.key_up(edit self, duration: Milliseconds, edit text: Text) {
  claim text.starts_with(old text)
  claim @decoder.printed() == (old @decoder).printed() + text.bytes[old text.size..]
  claim if old @press is some(before) and before.up + duration <= max_bounce {
    @press is some(press)
      and press.down == before.down
      and press.up == before.up + duration
      and identical(@decoder, old @decoder)
  } else {
    @press is none and @decoder.marks() == (old self).marks()
  }

  // Key-ups and clicks add up, and the line ends at three word gaps, as in `Decoder.key_up`.
  spec silent_ms = (old self).silent_ms() + duration
  claim if @press is none and @decoder.latest is :silence(total) {
    total == silent_ms and 1000 * (silent_ms - 1) * length(0) < 3005 * word_gap(@decoder)
  }

  claim if @press is none and @decoder.latest is :nothing and (old self).is_in_line() {
    is_long_pause(silent_ms, @decoder)
  }

  claim if (old self).is_exact() and (old self).is_down() {
    if exactly(false, duration, @decoder.dot) is [gap] {
      @is_exact() and @sent() == (old self).sent() + [gap]
    } else if duration >= 21 * @decoder.dot {
      @is_exact() and @sent() == (old self).sent()
    }
  }

  if @press is some(press) {
    if BriefKeyUp.of(press.up + duration) is some(up) {
      @press = Press { ..press, up }
      return
    }

    pass_on(press, edit @decoder, edit text)
    @press = none
  }

  @decoder.key_up(duration, edit text)
}

// Settles all that's held back, at the end of the input.
pub fn Debouncer.finish(edit self, edit text: Text) {
  claim text.starts_with(old text)
  claim @decoder.printed() == (old @decoder).printed() + text.bytes[old text.size..]
  claim @decoder.marks() == (old self).marks() and @decoder.latest is :nothing

  // Nothing in perfect sending is taken for bounce.
  claim if (old self).is_exact()
      and ((old self).is_down() or (old @press is none and old @decoder.latest is :nothing)) {
    @decoder.likeliest() == (old self).sent()
  }

  if @press.take() is some(press) { pass_on(press, edit @decoder, edit text) }
  @decoder.end_line(edit text)
}

// The decoder adds up key-ups, so a click becomes part of the silence on both sides of it.
fn pass_on(press: Press, edit decoder: Decoder, edit text: Text) {
  proved require decoder.latest is not :mark
  proved require if decoder.latest is :gap { press.down > max_bounce }
  claim text.starts_with(old text)
  claim decoder.printed() == (old decoder).printed() + text.bytes[old text.size..]
  claim decoder.marks()
    == (old decoder).marks() + if is_click(press.down, decoder.dot) { 0 } else { 1 }
  claim decoder.latest is not :gap
  spec silent_ms = press.silent_ms(old decoder)
  claim if decoder.latest is :silence(total) { total == silent_ms }
  claim if decoder.latest is :nothing
      and (old decoder.latest is not :nothing or not is_click(press.down, decoder.dot)) {
    is_long_pause(silent_ms, decoder)
  }

  claim (decoder.latest is :mark) == (press.up == 0 and not is_click(press.down, decoder.dot))
  claim if is_exact(old decoder) and press.is_exact(decoder.dot) {
    is_exact(decoder) and sent_to(decoder) == sent_to(old decoder) + press.sent(decoder.dot)
  }

  proof exact_lengths_are_perfect(decoder)
  if is_click(press.down, decoder.dot) {
    decoder.key_up(press.down, edit text)
  } else {
    decoder.key_down(press.down, edit text)
  }

  if press.up > 0 { decoder.key_up(press.up, edit text) }
}
