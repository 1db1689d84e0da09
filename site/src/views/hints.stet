// The signatures that there are to spend, the questions that they pay for, and the answers so far.
import browser
import ../game
import ../rules/hints { Hint, Question, price }
import ../rules/years { decade_name }
import ../viewing
import ../words/answers { asking, reason, reply, stale_mark }
import ./scrolling

pub view HintDesk() {
  <section class="hints" aria-labelledby="signatures">
    <h2 id="signatures">"Signatures to spend: {game.signatures}"</h2>
    <p class="earning">
      "At the first and second openings, each guest with no objection signs the visitors' book."
    </p>
    <ul class="questions">
      <Offer id="years" question={:years(viewing.decade)}/>
      <Offer id="story" question={:story}/>
      <Offer id="swap" question={:swap}/>
    </ul>
    // The list is always there, so that a screen reader notices each answer that's added.
    <ol id="answers" aria-label="Answers, newest first" aria-live="polite" tabindex="-1">
      for index, hint in reverse game.hints.given key index { <Reply hint={hint}/> }
    </ol>
  </section>
}

view Offer(id: Literal, question: Question) {
  refusal = game.hints.refusal(game.life, game.progress, question)

  <li>
    <button
      id="ask-{id}"
      disabled={refusal is not none}
      aria-describedby="terms-{id}"
      on.click={ask(question, "#ask-{id}", event.click_count)}
    >
      {asking(question)}
    </button>
    <p id="terms-{id}" class="terms">
      <span class="price">
        {price(question).with_noun("signature", "signatures")}
        if question is :years(decade) { ", for the {decade_name(decade)}" }
        ". "
      </span>
      if refusal is some(why) { <span class="reason">{reason(why)}</span> }
    </p>
  </li>
}

action ask(question: Question, button: Text, click_count: Int) {
  overlap if running

  // The second half of a double click may have been meant for whatever was here before.
  if click_count > 1 { return }

  // This button is about to be disabled, so the focus moves to the answers.
  document.element("#answers").focus(prevent_scroll: true)
  await scrolling.show_answer(button, "#answers li", () => game.ask(question))
}

view Reply(hint: Hint) {
  <li>
    <span class="answer">{reply(game.life, hint.answer)}</span>
    if hint.is_stale(game.progress) { " " <small class="stale">{stale_mark(hint.answer)}</small> }
  </li>
}
