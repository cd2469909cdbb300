// Made-up weddings of a real one's size and shape.
import random
import ../party { Party }

const first_names = """
  Abigail Adam Aisha Alejandro Alice Amara Andrew Anika Arjun Beatrice Ben Bianca Brendan Callum
  Camille Carlos Caroline Charlotte Chloe Christopher Claire Connor Daniel Daphne David Deepa Diego
  Dmitri Eleanor Elias Elizabeth Emma Eric Esther Fatima Felix Fiona Florence Frank Gabriel Gemma
  George Grace Hannah Harriet Hassan Helen Henry Hugo Ian Imogen Ingrid Isaac Isabella Jack James
  Jasmine Joanna Jonathan Jorge Josephine Julia Kai Karim Katherine Keiko Kevin Kwame Laura Leo Liam
  Lily Lorenzo Lucy Madeleine Marcus Margaret Maria Martin Matthew Maya Megan Michael Mohammed Nadia
  Natalie Nathan Nicholas Nina Noah Olivia Omar Oscar Patrick Penelope Peter Priya Rachel Rafael
  Rebecca Richard Robert Rosa Ruth Samuel Sarah Sebastian Simon Sofia Stephanie Theo Thomas Tomasz
  Uma Valentina Victor William Xavier Yasmin Zoë
  """

const surnames = "Okafor Lee Thompson Novak García Shah Whitmore"

// It has groups of friends, a few links between those, plus-ones, and six who know nobody.
pub fn wedding_of(size: Size, seed: Int, has_surnames: Bool = false) -> Party {
  (firsts, lasts) = (first_names.words().list(), surnames.words().list())
  var dice = random.new(seed), party = Party()
  var names = List.filled_by(size, number => if has_surnames or number >= firsts.size {
    "{firsts[number % firsts.size]} {lasts[number % lasts.size]}"
  } else {
    Text(firsts[number])
  })

  dice.shuffle(edit names)
  for name in names { _ = party.invite(name) }
  (in_groups, known) = (size * 4 / 5, size - 6)
  var start = 0
  while start < in_groups {
    end = min(start + dice.between(5, 13), in_groups)
    for a in start..end {
      for b in start..a {
        if b == a - 1 or dice.chance(0.55) { party.befriend(names[a], names[b]) }
      }
    }

    if start > 0 {
      for _ in 0..dice.between(1, 3) { party.befriend(names[start], names[dice.below(start)]) }
    }

    start = end
  }

  for guest in in_groups..known {
    partner = names[(guest - in_groups) * 5]
    party.befriend(names[guest], partner)
    party.tie(names[guest], partner)
  }

  party
}
