// Reads durations from bytes as they arrive, in pieces of any size and in constant memory.
//
// A duration is a whole number of milliseconds, with + for a key-down or - for a key-up. One with
// no sign is the opposite of the one before it. White space separates them, and # starts a comment.
must only panic explicitly

import ./level { Milliseconds, max_milliseconds }

pub type Key = down | up

pub table Problem | message: LogLine {
  not_a_duration  | "expected whole milliseconds, such as +100 for a key-down or -100 for a key-up"
  out_of_range    | "a duration has to be from 1 to 1,000,000,000,000 milliseconds"
}

type SoFar = Int where 0 <= it <= max_milliseconds
type State = between | comment | signed(Key) | digits(Key, SoFar)

pub type Scanner { state: State = :between, next_key: Key = :down, pub readonly line: Int = 1 }

pub fn Scanner.new() -> Scanner { Scanner {} }

// Calls `found` for each duration that ends in these bytes.
pub fn Scanner.scan<E>(edit self, bytes: [u8], found: fn(Key, Milliseconds) fails E) {
  for byte in bytes {
    if byte.is_digit() {
      @add_digit(Int(byte) - Int('0'))
    } else if byte.is_space() or byte == '#' {
      @end_duration(found)
      if byte == '#' { @state = :comment }
      if byte == '\n' {
        @state = :between
        @line += 1
      }
    } else if @state is not :comment {
      if @state is not :between or byte is not '+' | '-' { fail Problem.not_a_duration }
      @state = :signed(if byte == '+' { :down } else { :up })
    }
  }
}

fn Scanner.add_digit(edit self, digit: Int) {
  require 0 <= digit <= 9

  match @state {
    :comment => {}
    :between => @state = :digits(@next_key, digit)
    :signed(key) => @state = :digits(key, digit)
    :digits(key, so_far) =>
      @state = :digits(key, SoFar.of(so_far * 10 + digit) else fail Problem.out_of_range)
  }
}

// Call this at the end of the input too, since nothing has to follow the last duration.
pub fn Scanner.end_duration<E>(edit self, found: fn(Key, Milliseconds) fails E) {
  match @state {
    :between | :comment => {}
    :signed(_) => fail Problem.not_a_duration
    :digits(key, number) => {
      found(key, Milliseconds.of(number) else fail Problem.out_of_range)
      @state = :between
      @next_key = if key is :down { :up } else { :down }
    }
  }
}
