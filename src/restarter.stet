// Decides when the estimates start again, from the hand that a survey has found.
import ./level { Level }
import ./rhythm { Rhythm }
import ./survey { Survey }

// An objection is a finding that the estimates would misread. One isn't enough, since they may have
// just followed a change that the survey has hardly seen.
const objections_to_restart = 2
type Objections = Int where 0 <= it < objections_to_restart

pub type Restarter { pub readonly survey: Survey = Survey.new(), objections: Objections = 0 }

pub fn Restarter.new() -> Restarter { Restarter {} }

pub fn Restarter.hear(edit self, is_mark: Bool, heard: Level) { @survey.add(is_mark, heard) }

// Returns the hand to start again from, if these estimates have to go. Call it once each time that
// the survey is due.
pub fn Restarter.check(edit self, estimates: Rhythm) -> Rhythm? {
  claim @survey == old @survey
  claim if result is some(hand) {
    @survey.finding()?.hand == hand and estimates != rhythm.perfect
  }

  // A perfect sender is taken at their word, whatever their text is like.
  is_trusted = estimates == rhythm.perfect or @survey.bears_out(estimates)
  finding = if is_trusted { none } else { @survey.finding() }
  found = finding else {
    @objections = 0
    return none
  }

  if not found.is_misread_by(estimates) { return none }
  if @objections + 1 < objections_to_restart {
    @objections += 1
    return none
  }

  @objections = 0
  found.hand
}
