// The questions that signatures pay for, and the answers that the player has had.
import json { Json }
import ./curation { Curation }
import ./knowledge { voucher }
import ./life { Life, ObjectId }
import ./nearest { nearest_just_case }
import ./signatures { earned }
import ./stories { Story }
import ./themes { Theme }
import ./years { Decade }

pub type Question = years(Decade) | story | swap

pub table price(question: Question) -> Int {
  :years(_) => 1
  :story    => 2
  :swap     => 3
}

pub type Answer =
  | theme(decade: Decade, theme: Theme)
  | aim(story: Story, swaps: Int)
  | swap(leaving: ObjectId, missing: ObjectId, swaps_left: Int)
  | change_nothing
  | no_just_case

// It was asked with `shown` in the case, after `held` exhibitions.
pub data Hint { question: Question, answer: Answer, shown: List<ObjectId>, held: Int }

// Why a question can't be asked. None of these tells the player anything new about her.
pub type Refusal = not_arranging | settled | not_full | closed | asked | too_dear

// `given` has the oldest first.
pub type Hints { pub readonly given: List<Hint> }

pub Hints is Json

pub fn Hints.new() -> Hints { Hints { given: [] } }

fn Hint.charge(self) -> Int {
  if @answer == :no_just_case { 0 } else { price(@question) }
}

// Whether it was asked about the same six, in any order, and since the last opening.
fn Hint.is_about(self, progress: Curation) -> Bool {
  @held == progress.exhibitions.size
    and @shown.size == progress.shown.size
    and @shown.all(id => progress.shown.has(id))
}

// Whether the answer may have stopped being true.
pub fn Hint.is_stale(self, progress: Curation) -> Bool {
  match @answer {
    :theme(_, _) => false
    :no_just_case => @held != progress.exhibitions.size
    :aim(_, _) | :swap(_, _, _) | :change_nothing => not @is_about(progress)
  }
}

pub fn Hints.paid_count(self) -> Int { @given.count(hint => hint.charge() > 0) }

// Returns how many signatures there are to spend.
pub fn Hints.balance(self, lived: Life, progress: Curation) -> Int {
  earned(lived, progress) - @given.sum(hint => hint.charge())
}

// Whether a guest or a hint has said what a decade was about.
pub fn Hints.is_settled(self, lived: Life, progress: Curation, decade: Decade) -> Bool {
  voucher(lived, progress, decade) is not none
    or @given.any(hint => hint.question == :years(decade))
}

pub fn Hints.refusal(self, lived: Life, progress: Curation, question: Question) -> Refusal? {
  if progress.phase != :arranging { return :not_arranging }
  if question is :years(decade) {
    if @is_settled(lived, progress, decade) { return :settled }
  } else {
    held = progress.exhibitions.size
    if @given.any(hint => hint.answer == :no_just_case and hint.held == held) { return :closed }
    if not progress.is_full() { return :not_full }
    if @given.any(hint => hint.question == question and hint.is_about(progress)) { return :asked }
  }

  if @balance(lived, progress) < price(question) { :too_dear } else { none }
}

pub fn Hints.ask(edit self, lived: Life, progress: Curation, question: Question) {
  if @refusal(lived, progress, question) is not none { return }
  @given.push(Hint {
    question,
    answer: answer(lived, progress, question),
    shown: progress.shown,
    held: progress.exhibitions.size,
  })
}

fn answer(lived: Life, progress: Curation, question: Question) -> Answer {
  if question is :years(decade) { return :theme(decade, lived.truth[decade]) }
  just = nearest_just_case(lived, progress) else return :no_just_case
  missing = just.filter(id => not progress.shown.has(id))
  if missing.is_empty() { return :change_nothing }
  if question == :story { return :aim(lived.reading_of(just).story, missing.size) }
  leaving = progress.shown.filter(id => not just.has(id)).min_by(id => lived.place_of(id))
    else panic("a full case has as many to lose as it's missing")
  :swap(leaving, missing[0], missing.size - 1)
}
