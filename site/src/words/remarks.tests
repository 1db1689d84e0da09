import ../rules/themes { Theme }
import ../rules/visitors { Belief }
import ../rules/years { decades }

// The crowd only hints at a theme, so its cues aren't those of the speeches.
table hints(theme: Theme) -> Str {
  :fame     => "the gallery, the bill, queen, just anyone, named a scent, on tour, encores, her notices"
  :love     => "it's love, ribbon, was somebody, her heart, for herself, elopement, Lovebirds, They met"
  :exile    => "Smuggled, from home, one bag, borders, One way, escaped, frontier, saw again, her country"
  :want     => "pawnshop, a penny, and mend, living on, electricity, sold the, debts, piecework"
  :hurt     => "sickbed, blood, agony, cruel, can't look, eyes went, couldn't walk, nurse"
  :solitude => "only face, to hide, for one, went out, locked, Just the one, alone, only friend"
  :teaching => "the young, pupils, lessons, girls, terrified of her, little names, class"
  :defiance => "banned, Forged, police, bomb, protest, Mocking, trouble, revolution"
}

test "a remark hints at what visitors believe if the object can mean that, and at nothing else" {
  (kind, theme) = (each(Kind.all), each(Theme.all))
  reading = Reading { story: :star, beliefs: List.filled(8, Belief { theme, basis: :evidence }) }
  said = remark(Exhibit { kind, year: 1950 }, reading)
  for other in Theme.all {
    is_hinted = hints(other).split_text(", ").any(hint => said.contains(hint))
    expect is_hinted == (other == theme and [kind.face, kind.stretch].has(theme))
  }
}

test "a remark goes by what visitors believe about the object's own decade" {
  (decade, other) = (each(decades), each(Theme.all))
  var beliefs = List.filled(8, Belief { theme: other, basis: :gap })
  beliefs[decade] = Belief { theme: :fame, basis: :evidence }
  for year in 1910 + 10 * decade..1920 + 10 * decade {
    expect remark(Exhibit { kind: :slippers, year }, Reading { story: :star, beliefs })
      == "Worn out with encores."
  }
}
