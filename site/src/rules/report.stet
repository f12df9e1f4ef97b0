// The word on each bite, which shows for a while and then fades.
must only panic explicitly

import ./crevice { Prey }
import ./hunt { Hunt, Outcome }

const report_ticks = 350

pub type Report =
  | too_weak(pull: Int, needed: Int)
  | fell_short
  | flinched
  | pulled_off
  | cracked
  | clam_shut(why: Report)
  | ate(Prey)

pub type Reporter {
  pub readonly latest: Report? = none,
  age: Int = 0,
  // The most that the knots have pulled in this grip, or none if there have been no knots in it.
  best_pull: Int? = none,
}

pub fn Reporter.new() -> Reporter { Reporter {} }

pub fn Reporter.tick(edit self) {
  @age += 1
  if @age >= report_ticks { @latest = none }
}

// `hunt` is as that outcome has left it.
pub fn Reporter.note_outcome(edit self, outcome: Outcome, hunt: Hunt) {
  require if outcome.event == :let_go { not hunt.is_over() }
  require if outcome.event == :pried { hunt.eaten > 0 }

  morsels = hunt.crevice.morsels
  report: Report = match outcome.event {
    :gripped => return
    // An eel that's only been watched hasn't failed at anything, unless that shuts a clam.
    :let_go if @best_pull is none and not outcome.shut_a_clam => return
    :let_go => :too_weak(@best_pull else 0, morsels[hunt.eaten].pull)
    :fell_short => :fell_short
    :flinched => :flinched
    :pulled_off => :pulled_off
    :cracked => :cracked
    :pried => :ate(morsels[hunt.eaten - 1].prey)
  }

  @latest = if outcome.shut_a_clam { Report.clam_shut(report) } else { report }
  @age = 0
}

// This forgets a grip that's over, so note that grip's outcome first.
pub fn Reporter.note_pull(edit self, hunt: Hunt) {
  if not hunt.is_holding() {
    @best_pull = none
  } else if not hunt.body.knots.is_empty() {
    // Enough pull ends the grip at the next tick. If a flick comes first, it was never put to use.
    pull = hunt.pull()
    is_enough = pull >= hunt.crevice.morsels[hunt.eaten].pull
    @best_pull = max(@best_pull else 0, if is_enough { 0 } else { pull })
  }
}
