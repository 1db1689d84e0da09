import random
import ../lives/generator { generate }
import ./arranging { arranged, just, prodigy }

// With the pill bottle changed for the scent bottle, it earns two signatures and then three.
const scented: List<ObjectId> = [53, 48, 30, 46, 17, 36]

test "each question has its price, and can't be asked again" {
  lived = generate(1)
  progress = arranged(prodigy, scented, 2)
  (question, expected, left) = each(
    (Question.story, Answer.aim(:prodigy, 4), 3),
    (Question.swap, Answer.swap(53, 63, 3), 2),
    (Question.years(5), Answer.theme(5, :want), 4),
  )
  var hints = Hints()
  for _ in 0..2 {
    hints.ask(lived, progress, question)
    expect hints.given.map(hint => hint.answer) == [expected]
    expect hints.balance(lived, progress) == left and hints.paid_count() == 1
  }
}

test "the same six are the same in any order, and another six can be asked about" {
  lived = generate(1)
  var hints = Hints()
  hints.ask(lived, arranged(prodigy, scented, 2), :story)
  again = arranged(prodigy.reversed(), scented, 2)
  expect hints.refusal(lived, again, :story) == :asked
  expect hints.refusal(lived, again, :swap) is none
  expect hints.refusal(lived, arranged(scented, scented, 2), :story) is none
  expect hints.refusal(lived, arranged(prodigy[1..], scented, 2), :story) == :not_full
}

test "a just case is told to change nothing, at full price" {
  (lived, progress) = (generate(1), arranged(just, scented, 2))
  var hints = Hints()
  for question in [Question.swap, :story] { hints.ask(lived, progress, question) }
  expect hints.given.map(hint => hint.answer) == [:change_nothing, :change_nothing]
  expect hints.balance(lived, progress) == 0
}

test "having no just case is free to hear, and closes both questions until the next opening" {
  (lived, progress) = (generate(1), arranged(scented, scented, 1))
  var hints = Hints()

  // Until it's asked, a question that would be free looks like any other.
  expect hints.refusal(lived, progress, :swap) == :too_dear
  hints.ask(lived, progress, :story)
  expect hints.given.map(hint => hint.answer) == [:no_just_case]
  expect hints.balance(lived, progress) == 2 and hints.paid_count() == 0
  question = each(Question.story, Question.swap)
  expect hints.refusal(lived, arranged(each(scented, prodigy), scented, 1), question) == :closed
  expect hints.refusal(lived, progress, :years(0)) is none
  expect hints.refusal(lived, arranged(scented, scented, 2), question) is none
}

test "nothing can be asked while the doors are open, or at the ending" {
  var progress = arranged(scented, scented, each(1, 2))
  progress.open()
  if progress.exhibitions.size == 3 and each(false, true) { progress.close() }
  question = each(Question.story, Question.swap, Question.years(5))
  expect Hints().refusal(generate(1), progress, question) == :not_arranging
}

test "following the swaps does her justice in as many as the first answer said" (seed: u16) {
  lived = generate(seed)
  var rng = random.new(seed)
  var progress = arranged(rng.sample(List.filled_by(65, id => ObjectId(id)), 6), prodigy, 2)
  swaps = if answer(lived, progress, :story) is :aim(_, needed) { needed } else { 0 }
  for left in reverse 0..swaps {
    :swap(leaving, missing, said) = answer(lived, progress, :swap) else panic("it named no swap")
    progress.take_out(leaving)
    expect progress.put_in(missing) and said == left
  }

  expect answer(lived, progress, :swap) == :change_nothing
  expect lived.justice(lived.reading_of(progress.shown)) == 8
}
