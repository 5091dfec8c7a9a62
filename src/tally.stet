// Sums of a letter's timing errors, by the kind of signal. Errors are distances between levels.
import ./rhythm { Kind }

pub data Errors { count: Int = 0, signed: Int = 0, absolute: Int = 0 }

pub data Tally { times_sent: Int = 0, by_kind: [Errors; 5] = [Errors {}; 5] }

// A letter answers for its marks, the gaps inside it, and the gap after it unless that ends a word.
pub fn Tally.add_signal(edit self, kind: Kind, error: Int) {
  if kind is :word_gap { return }
  @by_kind[Int(kind)].add(Errors { count: 1, signed: error, absolute: error.abs() })
}

pub fn Tally.add(edit self, other: Tally) {
  @times_sent += other.times_sent
  for kind, errors in other.by_kind { @by_kind[kind].add(errors) }
}

pub fn Tally.leave_out(edit self, kind: Kind) { @by_kind[Int(kind)] = Errors {} }

pub fn Tally.mean_error(self) -> F64 {
  F64(@by_kind.sum(errors => errors.absolute)) / F64(@by_kind.sum(errors => errors.count))
}

fn Errors.add(edit self, other: Errors) {
  @count += other.count
  @signed += other.signed
  @absolute += other.absolute
}
