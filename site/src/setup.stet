// What's set on the page or saved in a step.
import ./fraction { Fraction }
import ./mortar { Mortar }

pub data Setup { mortar: Mortar, speed: Fraction }
