// The questions that signatures pay for, and the answers that the player has had. Saved games fix
// the names of the cases and fields of Question, Answer, Hint and Hints.
import json { Json }
import ./curation { Curation }
import ./justice { are_distinct, is_just }
import ./knowledge { voucher }
import ./life { Life, ObjectId }
import ./nearest { is_within_reach, lies_before, nearest_just_case, swaps_to }
import ./signatures { earned }
import ./stories { Story }
import ./themes { Theme }
import ./years { Decade }

pub type Question = years(Decade) | story | swap

pub table price(question: Question) -> Int {
  :years(_) => 1
  :story    => 2
  :swap     => 3
}

pub type Answer =
  | theme(decade: Decade, theme: Theme)
  | aim(story: Story, swaps: Int)
  | swap(leaving: ObjectId, missing: ObjectId, swaps_left: Int)
  | change_nothing
  | no_just_case

// It was asked with `shown` in the case, after `held` exhibitions.
pub data Hint { question: Question, answer: Answer, shown: List<ObjectId>, held: Int }

// Why a question can't be asked. None of these tells the player anything new about her.
pub type Refusal = not_arranging | settled | not_full | closed | asked | too_dear

// `given` has the oldest first.
pub type Hints { pub readonly given: List<Hint> }

pub Hints is Json

pub fn Hints.new() -> Hints { Hints { given: [] } }

fn Hint.charge(self) -> Int {
  if @answer == :no_just_case { 0 } else { price(@question) }
}

// Whether it was asked about the same six, in any order, and since the last opening.
fn Hint.is_about(self, progress: Curation) -> Bool {
  claim if @held == progress.exhibitions.size and is_permutation(@shown, progress.shown) { result }
  claim if result and are_distinct(@shown) {
    @held == progress.exhibitions.size and every id in progress.shown { @shown.has(id) }
  } by {
    if result { pigeonhole(@shown, id => id, progress.shown) }
  }

  @held == progress.exhibitions.size
    and @shown.size == progress.shown.size
    and @shown.all(id => progress.shown.has(id))
}

// Whether the answer may have stopped being true.
pub fn Hint.is_stale(self, progress: Curation) -> Bool {
  match @answer {
    :theme(_, _) => false
    :no_just_case => @held != progress.exhibitions.size
    :aim(_, _) | :swap(_, _, _) | :change_nothing => not @is_about(progress)
  }
}

pub fn Hints.paid_count(self) -> Int { @given.count(hint => hint.charge() > 0) }

// Returns how many signatures there are to spend.
pub fn Hints.balance(self, lived: Life, progress: Curation) -> Int {
  // It's all that has been earned, less the price of each answer that wasn't free.
  spec paid_for = @given.filter(hint => hint.answer != :no_just_case)
  claim result == earned(lived, progress) - paid_for.sum(hint => price(hint.question))

  earned(lived, progress) - @given.sum(hint => hint.charge())
}

// Whether a guest or a hint has said what a decade was about.
pub fn Hints.is_settled(self, lived: Life, progress: Curation, decade: Decade) -> Bool {
  voucher(lived, progress, decade) is not none
    or @given.any(hint => hint.question == :years(decade))
}

pub fn Hints.refusal(self, lived: Life, progress: Curation, question: Question) -> Refusal? {
  // Nothing else stands in a question's way.
  spec is_open = match question {
    :years(decade) => voucher(lived, progress, decade) is none
      and every hint in @given { hint.question != question }
    :story | :swap => progress.shown.size == 6 and every hint in @given {
      hint.held != progress.exhibitions.size
        or not (hint.answer == :no_just_case
          or (hint.question == question and hint.is_about(progress)))
    }
  }

  claim (result is none)
    == (progress.phase == :arranging and is_open and @balance(lived, progress) >= price(question))

  if progress.phase != :arranging { return :not_arranging }
  if question is :years(decade) {
    if @is_settled(lived, progress, decade) { return :settled }
  } else {
    held = progress.exhibitions.size
    if @given.any(hint => hint.answer == :no_just_case and hint.held == held) { return :closed }
    if not progress.is_full() { return :not_full }
    if @given.any(hint => hint.question == question and hint.is_about(progress)) { return :asked }
  }

  if @balance(lived, progress) < price(question) { :too_dear } else { none }
}

pub fn Hints.ask(edit self, lived: Life, progress: Curation, question: Question) {
  // A question is answered just if nothing refuses it, and earlier answers stay.
  claim if (old self).refusal(lived, progress, question) is none {
    @given
      == old @given + [
        Hint {
          question,
          answer: answer(lived, progress, question),
          shown: progress.shown,
          held: progress.exhibitions.size,
        },
      ]
  } else {
    identical(self, old self)
  }

  // It's paid for at its price, out of signatures that have been earned.
  claim if @given.size > old @given.size {
    @balance(lived, progress) >= 0
      and old @balance(lived, progress) - @balance(lived, progress) == match question {
        _ if answer(lived, progress, question) == :no_just_case => 0
        :years(_) => 1
        :story => 2
        :swap => 3
      }
  }

  // Asking again can't be charged for.
  claim @refusal(lived, progress, question) is not none

  if @refusal(lived, progress, question) is not none { return }
  @given.push(Hint {
    question,
    answer: answer(lived, progress, question),
    shown: progress.shown,
    held: progress.exhibitions.size,
  })
}

fn answer(lived: Life, progress: Curation, question: Question) -> Answer {
  proved require question is :years(_) or progress.is_full()
  claim is_true(lived, progress, result)
  claim match result {
    :theme(decade, _) => question == :years(decade)
    :aim(_, _) => question == :story
    :swap(_, _, _) => question == :swap
    :change_nothing | :no_just_case => question is not :years(_)
  }

  // The swap can be made, and leaves the case one nearer to a just one than it was to any.
  claim if result is :swap(leaving, missing, left) {
    progress.shown.has(leaving)
      and progress.owns(missing)
      and not progress.shown.has(missing)
      and nearest_just_case(lived, progress) is some(just)
      and is_within_reach(lived, progress, just)
      and swaps_to(just, progress.shown.filter(id => id != leaving) + [missing]) == left
      and every rival: List<ObjectId> {
        if is_within_reach(lived, progress, rival) { swaps_to(rival, progress.shown) > left }
      }
  }

  if question is :years(decade) { return :theme(decade, lived.truth[decade]) }
  just = nearest_just_case(lived, progress) else return :no_just_case
  proof nearest.no_swaps_from_just(lived, just, progress.shown)
  prove if is_just(lived, progress.shown) { swaps_to(just, progress.shown) == 0 } by {
    prove is_within_reach(lived, progress, progress.shown)
      and swaps_to(progress.shown, progress.shown) == 0
  }

  swaps = just.count(id => not progress.shown.has(id))
  if swaps == 0 { return :change_nothing }
  if question == :story { return :aim(lived.reading_of(just).story, swaps) }
  (leaving, missing) =
    (first_of(lived, progress.shown, just), first_of(lived, just, progress.shown))
  proof count_differs_at(
    just,
    just.find(missing) else 0,
    id => not progress.shown.has(id),
    id => not (progress.shown.filter(other => other != leaving) + [missing]).has(id),
  )
  :swap(leaving, missing, swaps - 1)
}

fn first_of(lived: Life, ids: [ObjectId], others: [ObjectId]) -> ObjectId {
  claim is_first_of(lived, result, ids, others)

  ids.filter(id => not others.has(id)).min_by(id => lived.place_of(id))
    else panic("two full cases that differ each have an object of their own")
}

spec fn is_true(lived: Life, progress: Curation, said: Answer) -> Bool {
  (shown, found) = (progress.shown, nearest_just_case(lived, progress))
  match said {
    :theme(decade, theme) => theme == lived.truth[decade]
    :change_nothing => is_just(lived, shown)
    :no_just_case => every six: List<ObjectId> { not is_within_reach(lived, progress, six) }
    :aim(story, swaps) => not is_just(lived, shown)
      and found is some(just)
      and story == lived.reading_of(just).story
      and swaps == swaps_to(just, shown)
    :swap(leaving, missing, left) => not is_just(lived, shown)
      and found is some(just)
      and left == swaps_to(just, shown) - 1
      and is_first_of(lived, leaving, shown, just)
      and is_first_of(lived, missing, just, shown)
  }
}

// Whether, in the boxes' order, this is the first of `ids` that isn't among `others`.
spec fn is_first_of(lived: Life, first: ObjectId, ids: [ObjectId], others: [ObjectId]) -> Bool {
  ids.has(first)
    and not others.has(first)
    and every id in ids { others.has(id) or not lies_before(lived, id, first) }
}
