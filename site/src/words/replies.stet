// What the people who knew her say.
import ../rules/life { Acquaintance }
import ../rules/objections { Objection }
import ../rules/themes { Theme }
import ../rules/years { decade_of }

pub fn protest(person: Acquaintance, objection: Objection) -> Text {
  if decade_of(objection.years.from) == person.knew_best {
    "{scoff(objection.believed)} {person.testimony}"
  } else {
    "{objection.believed.label}, in {objection.years.to}? I saw less of her by then, but {recollection(objection.truth)}."
  }
}

// There's one for each guest.
pub const approvals: List<Text> = [
  "Yes. That's her, as I knew her. The rest I can't speak for.",
  "I came here to be angry, and you've spoiled it. My years are right.",
  "Oh, there she is. Might I sit down a moment?",
  "I don't know about the other parts. But you have mine.",
  "That's how it was in my day. She'd have hated the lighting.",
]

table scoff(believed: Theme) -> Str {
  :fame     => "Bouquets and applause? Is that what they think?"
  :love     => "They always want it to be about love."
  :exile    => "An exile? Nobody was driving her anywhere."
  :want     => "Poverty? It was never about money."
  :hurt     => "An invalid? She was as strong as a horse."
  :solitude => "Shut away by herself? Hardly."
  :teaching => "Giving lessons? Not then, she wasn't."
  :defiance => "A rebel? She had other things on her mind."
}

table recollection(truth: Theme) -> Str {
  :fame     => "you couldn't open a paper without seeing her face"
  :love     => "anyone could tell that she was in love"
  :exile    => "I know that they threw her out of the country"
  :want     => "she hadn't the price of a stamp"
  :hurt     => "when I did, it was in a hospital"
  :solitude => "so did everyone, for she had shut her door"
  :teaching => "she talked of nothing except her pupils"
  :defiance => "she was at war with the authorities"
}
