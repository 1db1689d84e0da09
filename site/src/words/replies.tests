// A protest has to bring up the visitors' mistake, then the truth, and no other theme.
import ../lives/childhood
import ../lives/generator { generate }
import ../lives/later
import ../lives/prime
import ../rules/life { acquaintance_count }
import ../rules/visitors { Belief, Reading }
import ../rules/years { Span }
import ./cues { themes_in }
import ./negatives { is_negated }

const twenties = Span { from: 1920, to: 1929 }
const early_thirties = Span { from: 1930, to: 1933 }

fn guest_of_the_twenties(testimony: Str) -> Acquaintance {
  Acquaintance {
    name: "Minette",
    is_man: false,
    relation: "her dresser",
    knew: Span { from: 1920, to: 1933 },
    knew_best: 1,
    testimony,
  }
}

test "every witness answers every mistake with the theme of their own chapter" {
  for chapter in childhood.chapters + prime.chapters + later.chapters {
    guest = guest_of_the_twenties(chapter.witness.testimony)
    for believed in Theme.all.filter(theme => theme != chapter.theme) {
      speech = protest(guest, Objection { years: twenties, believed, truth: chapter.theme })
      expect themes_in(speech) == [believed, chapter.theme]
    }
  }
}

test "of later years, a guest recalls what was true then, and leaves out their testimony" {
  guest = guest_of_the_twenties("I was her dresser.")
  truth = each(Theme.all)
  for believed in Theme.all.filter(theme => theme != truth) {
    speech = protest(guest, Objection { years: early_thirties, believed, truth })
    expect themes_in(speech) == [believed, truth] and not is_negated(speech)
    expect speech.contains("in 1933?") and not speech.contains(guest.testimony)
  }
}

test "in a generated life, each guest's words agree with their correction" (
  seed: u16,
  believed: Theme,
) {
  lived = generate(seed)
  reading = Reading {
    story: :star,
    beliefs: List.filled(8, Belief { theme: believed, basis: :gap }),
  }

  for guest in lived.acquaintances {
    for objection in objections.objections(lived, guest, reading) {
      expect themes_in(protest(guest, objection)) == [believed, objection.truth]
    }
  }
}

test "each guest has an approval, which says nothing about a theme" {
  expect approvals.size == acquaintance_count
  expect approvals.all(speech => themes_in(speech).is_empty())
}
