// The party that a first visitor sees.
import ./party { Party }
import ./sentences { read_party }

const sample_text = """
  Priya, Tom, Mei and Jonas know each other
  Aisha, Callum, Noor and Tom know each other
  Mei knows Aisha and Noor
  Jonas knows Callum

  Rosa, Nonna, Marco and Lucia know each other
  Enzo, Gia, Paolo and Nonna know each other
  Lucia knows Gia and Enzo
  Rosa knows Paolo
  Marco knows Enzo

  Dev, Hannah, Kwame and Sofia know each other
  Liam, Yuki, Kwame and Hannah know each other
  Sofia knows Yuki

  Maggie, Oscar, Bea and Felix know each other
  Ingrid, Walt, Bea and Felix know each other

  Zoë, Finn, Tariq and Elsa know each other
  Ravi knows Tariq and Elsa

  Ruth, Joe, Sam and Abby know each other
  Theo, Cora, Sam and Abby know each other
  Joe knows Cora

  Otto, Hazel and June know each other

  Rosa knows Maggie and Oscar
  Priya knows Zoë and Finn
  Ruth knows Otto and Hazel
  Marco knows Tom
  Gia knows Dev
  Sam knows Noor
  Theo knows Hannah
  Dev knows Callum
  """

pub fn sample_party() -> Party {
  read_party(sample_text) catch _ { panic("the sample has a mistake in it") }
}
