// The signatures that there are to spend, the questions that they pay for, and the answers so far.
import browser
import ../game
import ../rules/hints { Hint, Question, price }
import ../rules/years { decade_name }
import ../viewing
import ../words/answers { asking, reason, reply, stale_mark }
import ./scrolling { keep_room, place_of, trim_room }

// The pixels between two questions, and the least that's left round a new answer.
const gap = 6.0

pub view HintDesk() {
  <section class="hints" aria-labelledby="signatures">
    <h2 id="signatures">"Signatures to spend: {game.signatures}"</h2>
    <p class="earning">
      "At the first and second openings, each guest with no objection signs the visitors' book."
    </p>
    <ul class="questions">
      <Offer id="years" question={:years(viewing.decade)}/>
      <Offer id="story" question={:story}/>
      <Offer id="swap" question={:swap}/>
    </ul>
    // The list is always there, so that a screen reader notices each answer that's added.
    <ol id="answers" aria-label="Answers, newest first" aria-live="polite" tabindex="-1">
      for index, hint in reverse game.hints.given key index { <Reply hint={hint}/> }
    </ol>
  </section>
}

view Offer(id: Literal, question: Question) {
  refusal = game.hints.refusal(game.life, game.progress, question)

  <li>
    <button
      id="ask-{id}"
      disabled={refusal is not none}
      aria-describedby="terms-{id}"
      on.click={ask(question, "#ask-{id}", event.click_count)}
    >
      {asking(question)}
    </button>
    <p id="terms-{id}" class="terms">
      <span class="price">
        {price(question).with_noun("signature", "signatures")}
        if question is :years(decade) { ", for the {decade_name(decade)}" }
        ". "
      </span>
      if refusal is some(why) { <span class="reason">{reason(why)}</span> }
    </p>
  </li>
}

action ask(question: Question, button: Text, click_count: Int) {
  overlap if running

  // The second half of a double click may have been meant for whatever was here before.
  if click_count > 1 { return }
  pressed = place_of(button) else return

  // This button is about to be disabled, so the focus moves to the answers.
  document.element("#answers").focus(prevent_scroll: true)
  keep_room(F64(Window.size().1))
  game.ask(question)
  await next_draw()
  show_answer(button, pressed.top)
  trim_room()
}

// Scrolling just far enough to show the answer could bring another question under the finger. So
// the button stays where it was pressed, if it can and the answer shows from there. Otherwise all
// of the questions go past that spot, and the answer takes the button's place.
fn show_answer(button: Str, pressed_at: F64) {
  drift = (place_of(button) else return).top - pressed_at
  var distance = drift
  if place_of("#answers li") is some(answer) {
    (top, bottom) = clear_span(answer)
    can_stay = window.scroll_y + drift > -gap
    if not can_stay or answer.top - drift < top or answer.bottom - drift > bottom {
      distance = answer.top - max(top, min(pressed_at, bottom - answer.height))
    }
  }

  window.scroll_by(top: distance, behavior: :instant)
}

// The part of the window's height that the case above and any messages below leave for an answer.
fn clear_span(answer: DOMRect) -> (F64, F64) {
  var top = 0.0, bottom = F64(Window.size().1)
  if place_of(".stage") is some(stage) and stage.right > answer.left {
    top = max(top, stage.bottom)
  }

  for message in document.query_selector_all(".toast, #notices > *") {
    bottom = min(bottom, message.get_bounding_client_rect().top)
  }

  (top + gap, bottom - gap)
}

view Reply(hint: Hint) {
  <li>
    <span class="answer">{reply(game.life, hint.answer)}</span>
    if hint.is_stale(game.progress) { " " <small class="stale">{stale_mark(hint.answer)}</small> }
  </li>
}
