// The rules that turn a trigger's firings into advice. They know nothing of events or of time.

// In the order that they're preferred.
pub table Trigger | title: Str {
  close           | "close"
  rename          | "rename"
  close_or_rename | "close or rename"
  quiet           | "quiet"
  any_event       | "any event"
  file_itself     | "the file itself"
}

// What a timeline says a plugin reads. No file and a partial file are both `broken`.
pub type Sight = broken | uncertain | old_version | new_version

// How many times one trigger fired in one save, by what a plugin would have read.
pub data Trial {
  has_gaps: Bool = false,
  broken: Size = 0,
  uncertain: Size = 0,
  new_version: Size = 0,
}

// In the order of the table's columns.
pub type Outcome = good | early | missed | uncertain

// How one trigger did in each save of a document.
pub data Score { trigger: Trigger, trials: List<Trial> }

pub type Advice = use(Trigger) | try_out(Trigger) | no_trigger

pub fn Trial.of(sights: [Sight], has_gaps: Bool) -> Trial {
  claim is_sound(result)
    == (not has_gaps
      and sights.has(:new_version)
      and not sights.has(:broken)
      and not sights.has(:uncertain))

  Trial {
    has_gaps,
    broken: sights.count(sight => sight is :broken),
    uncertain: sights.count(sight => sight is :uncertain),
    new_version: sights.count(sight => sight is :new_version),
  }
}

pub fn Trial.outcome(self) -> Outcome {
  if @has_gaps { return :uncertain }
  if @broken > 0 { return :early }
  if @uncertain > 0 { return :uncertain }
  if @new_version > 0 { :good } else { :missed }
}

// Whether a trigger fired on the new version, and never when reading was unsafe or uncertain.
pub spec fn is_sound(trial: Trial) -> Bool {
  not trial.has_gaps and trial.new_version > 0 and trial.broken == 0 and trial.uncertain == 0
}

spec fn always_works(score: Score) -> Bool {
  score.trials.size > 0 and every trial in score.trials { is_sound(trial) }
}

spec fn may_work(score: Score) -> Bool {
  (any trial in score.trials { not trial.has_gaps }) and every trial in score.trials {
    trial.has_gaps or (trial.broken == 0 and trial.uncertain + trial.new_version > 0)
  }
}

spec fn risks(score: Score) -> Int {
  score.trials.sum(trial => if trial.has_gaps { 0 } else { trial.uncertain })
}

pub fn advise(scores: [Score], has_lost_events: Bool) -> Advice {
  // A trigger is to be used exactly when one always worked and nothing was lost, and it's the
  // first.
  claim (result is :use(_)) == (not has_lost_events and any score in scores { always_works(score) })
  claim if result is :use(trigger) {
    any at, score in scores {
      score.trigger == trigger
        and always_works(score)
        and every earlier in 0..at { not always_works(scores[earlier]) }
    }
  }

  // One that's to be tried never failed, and no other such one took fewer risks.
  claim (result is :no_trigger) == (every score in scores { not may_work(score) })
  claim if result is :try_out(trigger) {
    any score in scores {
      score.trigger == trigger
        and may_work(score)
        and every other in scores { not may_work(other) or risks(score) <= risks(other) }
    }
  }

  if not has_lost_events and scores.first_where(score => score.is_good()) is some(score) {
    return :use(score.trigger)
  }

  hopeful = scores.filter(score => score.is_hopeful())
  :try_out((hopeful.min_by(score => score.uncertain_firings()) else return :no_trigger).trigger)
}

fn Score.is_good(self) -> Bool {
  not @trials.is_empty() and @trials.all(trial => trial.outcome() is :good)
}

fn Score.is_hopeful(self) -> Bool {
  @trials.any(trial => not trial.has_gaps)
    and @trials.all(trial => trial.outcome() is :good | :uncertain)
}

fn Score.uncertain_firings(self) -> Int {
  @trials.sum(trial => if trial.has_gaps { 0 } else { trial.uncertain })
}
