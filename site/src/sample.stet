// The party that a first visitor sees.
import ./party { Party }
import ./reading { read_party }
import ./web { Web }

const sample_text = """
  Priya, Tom, Mei and Jonas know each other
  Aisha, Callum, Noor and Tom know each other
  Mei knows Aisha and Noor
  Jonas knows Callum

  Rosa, Nonna, Marco and Lucia know each other
  Enzo, Gia, Paolo and Nonna know each other
  Lucia knows Gia and Enzo
  Rosa knows Paolo
  Marco knows Enzo

  Dev, Hannah, Kwame and Sofia know each other
  Liam, Yuki, Kwame and Hannah know each other
  Sofia knows Yuki

  Maggie, Oscar, Bea and Felix know each other
  Ingrid, Walt, Bea and Felix know each other

  Zoë, Finn, Tariq and Elsa know each other
  Ravi knows Tariq and Elsa

  Ruth, Joe, Sam and Abby know each other
  Theo, Cora, Sam and Abby know each other
  Joe knows Cora

  Otto, Hazel and June know each other

  Rosa knows Maggie and Oscar
  Priya knows Zoë and Finn
  Ruth knows Otto and Hazel
  Marco knows Tom
  Gia knows Dev
  Sam knows Noor
  Theo knows Hannah
  Dev knows Callum
  """

pub fn sample_party() -> Party {
  read_party(sample_text) catch _ { panic("the sample has a mistake in it") }
}

// A real wedding may share a few friendships with the sample, but not this many.
const beyond_coincidence = 10

// How many of the sample's made-up friendships are on a list, if the list grew out of the sample.
pub fn made_up_friendships(list: Party) -> Size? {
  sample = sample_party()
  names = sample.names()
  shared = Web(sample, names).links().count(link => list.are_friends(names[link.a], names[link.b]))
  if shared >= beyond_coincidence { shared } else { none }
}
