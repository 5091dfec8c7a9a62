// Cleans a key's bounce out of its durations as they arrive, and gives the rest to the decoder.
import ./alphabet { Alphabet }
import ./decoder { Decoder }
import ./level { Milliseconds, StartingDot }

const max_bounce = 10  // in milliseconds
type BriefKeyUp = Int where 0 <= it <= max_bounce

// A key-down that may still be joined to the next, and the key-up that has followed it so far.
data Press { down: Milliseconds, up: BriefKeyUp = 0 }

pub type Debouncer { pub readonly decoder: Decoder, press: Press? = none }

pub data MissingKeyUp {}

// Joining would make a key-down longer than any duration may be.
pub data KeyDownTooLong {}

// Perfect sending has to decode exactly, even where its dots and gaps are as short as bounce.
fn is_click(down: Milliseconds, dot: StartingDot) -> Bool {
  down <= max_bounce and down != dot and down != 3 * dot
}

fn joins(up: BriefKeyUp, dot: StartingDot) -> Bool { up != dot and up != 3 * dot and up != 7 * dot }

pub fn Debouncer.new(
  take letters: Alphabet,
  dot: StartingDot,
  letters_to_record: Size = 0,
) -> Debouncer {
  Debouncer { decoder: Decoder(letters, dot, letters_to_record) }
}

pub fn Debouncer.key_down(edit self, duration: Milliseconds, edit text: Text) {
  claim (fails MissingKeyUp) == (old @press is some(press) and press.up == 0)

  var down = duration
  if @press is some(press) {
    if press.up == 0 { fail MissingKeyUp {} }
    if joins(press.up, @decoder.dot) {
      down = Milliseconds.of(press.down + press.up + duration) else fail KeyDownTooLong {}
    } else {
      pass_on(press, edit @decoder, edit text)
    }
  }

  @press = Press { down }

  // Joining only makes it longer, so it can no longer be a click.
  if down > max_bounce { @decoder.begin_key_down(edit text) }
}

pub fn Debouncer.key_up(edit self, duration: Milliseconds, edit text: Text) {
  if @press is some(press) {
    if BriefKeyUp.of(press.up + duration) is some(up) {
      @press = Press { ..press, up }
      return
    }

    pass_on(press, edit @decoder, edit text)
    @press = none
  }

  @decoder.key_up(duration, edit text)
}

// Settles all that's held back, at the end of the input.
pub fn Debouncer.finish(edit self, edit text: Text) {
  if @press.take() is some(press) { pass_on(press, edit @decoder, edit text) }
  @decoder.end_line(edit text)
}

// The decoder adds up key-ups, so a click becomes part of the silence on both sides of it.
fn pass_on(press: Press, edit decoder: Decoder, edit text: Text) {
  if is_click(press.down, decoder.dot) {
    decoder.key_up(press.down, edit text)
  } else {
    decoder.key_down(press.down, edit text)
  }

  if press.up > 0 { decoder.key_up(press.up, edit text) }
}
