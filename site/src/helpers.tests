// Ways to build what a test starts from. Those for the page are in page_helpers.tests.
import ./fraction { Fraction, whole }
import ./mortar { Mortar }
import ./rate
import ./setup { Setup }

pub fn mortar_of(phrases: [Text]) -> Mortar {
  var mortar = Mortar()
  for phrase in phrases { mortar.add(rate.parse(phrase)) }
  mortar
}

pub fn setup_of(phrases: [Text], speed: Fraction = whole(1)) -> Setup {
  Setup { mortar: mortar_of(phrases), speed }
}
