// What a reader would take a speech to be about, going by the words in it. New writing needs a cue
// here, under the theme that it really suggests.
import ../rules/themes { Theme }

table cues(theme: Theme) -> Str {
  :fame     => "fame, famous, applause, ovation, queued, toast of, in lights, legend, photograph, honours, seeing her face, pulled her cab, presidents"
  :love     => "love, adored, cherished, heart, blush, held hands, hand in hand, someone's arms"
  :exile    => "exile, country, every port, home, borders, fled, abroad, foreign"
  :want     => "poverty, money, coin, penny, price of, pay for, starved, with nothing, sold what she had, scrubbing, one pair of boots, our plates, one egg"
  :hurt     => "pain, hurt, invalid, sickly, injury, body broke, hospital, that ward, surgeons, barely stand, turned that woman"
  :solitude => "solitude, alone, lonely, shut, hid from, no one, nobody saw, nobody went, curtains stayed drawn, without her, wasn't another child"
  :teaching => "teaching, taught, lessons, pupils, class, school, drilled, trained, correcting, other people's daughters"
  :defiance => "defiance, rebel, authorities, government, police, arrest, forbid, trouble, outraged, resistance, barricades, fighting"
}

// Returns the themes that a speech brings up, in the order that it does.
pub fn themes_in(speech: Str) -> List<Theme> {
  words = speech.lower_ascii()
  Theme.all
    .filter_map(theme => first_cue(words, theme).map(position => (position, theme)))
    .sorted_by(found => found.0)
    .map(found => found.1)
}

fn first_cue(words: Str, theme: Theme) -> Int? {
  cues(theme).split_text(", ").filter_map(cue => words.find_bytes(cue)).min()
}

expect themes_in("An invalid? She was in love, and never saw a hospital.") == [:hurt, :love]
