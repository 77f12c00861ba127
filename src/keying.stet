// Decides when the search for a cause has to start again.
//
// A search knows leftovers by their keys, so it keeps one vocabulary throughout. Any trial may show
// that another name varies, and only a new search can use that. Harmless names can keep turning out
// to vary, so it waits for one of the two signs below that its own keys won't do.
import ./causes { Diagnosis }
import ./leftovers { Key, Leftover, Survey, Vocabulary }

pub type Keying {
  pub readonly vocabulary: Vocabulary,  // this search's
  searched: Set<Key> = Set(),           // the keys of the leftovers that it began with
  next: Vocabulary,                     // the next search's, which each trial may narrow
  has_narrowed: Bool = false,           // whether the two differ
}

// Takes what a first trial has left.
pub fn Keying.new(leftovers: [Leftover]) -> Keying {
  vocabulary = Vocabulary.of(leftovers)
  Keying { vocabulary, next: vocabulary }
}

pub fn Keying.learn_from(edit self, survey: Survey) {
  if @next.narrow(survey.kept + survey.removed) { @has_narrowed = true }
}

// Begins a search of these leftovers, with all that has been learned.
pub fn Keying.start_search(edit self, leftovers: [Leftover]) {
  (@vocabulary, @has_narrowed) = (@next, false)
  @searched = Set.of(@vocabulary.keys(leftovers))
}

// During a search: a trial has left something that the search doesn't recognize.
pub fn Keying.is_outdated_by_trial(self, survey: Survey) -> Bool {
  @has_narrowed
    and (survey.kept + survey.removed).any(leftover => not @searched.has(@vocabulary.key(leftover)))
}

// At its end: it has missed the cause, its trials have disagreed, or a cause's own name varies.
pub fn Keying.is_outdated_by_result(self, found: Diagnosis) -> Bool {
  @has_narrowed
    and (found.explanation is :missed | :unsteady
      or found.named().any(cause => @next.key(cause) != @vocabulary.key(cause)))
}
