// The questions that signatures pay for, and what the museum says to them.
import ../rules/hints { Answer, Question, Refusal }
import ../rules/life { Life }
import ../rules/years { decade_name }

pub table asking(question: Question) -> Str {
  :years(_) => "What were these years about?"
  :story    => "Which story?"
  :swap     => "What should I change?"
}

pub table reason(refusal: Refusal) -> Str {
  :not_arranging => "The case isn't being arranged."
  :settled       => "These years are already settled."
  :not_full      => "Fill the case first."
  :closed        => "Closed until the next opening."
  :asked         => "Already asked about these six."
  :too_dear      => "You need more signatures."
}

pub fn reply(lived: Life, answer: Answer) -> Text {
  match answer {
    :theme(decade, theme) => "The {decade_name(decade)} were about {theme.label.lower_ascii()}."
    :aim(story, swaps) => "Aim for {story.title}. Swaps needed: {swaps}."
    :swap(leaving, missing, left) => "Take out {lived.name_of(leaving)}, and put in {lived.name_of(missing)}. Swaps left after that: {left}."
    :change_nothing => "Change nothing."
    :no_just_case => "Nothing that you have yet can do her justice."
  }
}

// There can be no just case only between the first two openings, and the second brings one.
pub table stale_mark(answer: Answer) -> Str {
  :no_just_case => "Before the last keepsakes came"
  else          => "About an earlier case"
}
