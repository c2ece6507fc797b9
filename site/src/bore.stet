// The bargain that every vessel makes: a wide one carries more, but fails under less strain.

// Strain is the pull on the water, in pascals.
pub const megapascal = 1_000_000

// A vessel's width, in micrometers.
pub type Bore = Int where 20 <= it <= 140

// How easily water passes, which goes by the fourth power of the width, as in any narrow tube.
pub fn conductance(bore: Bore) -> Int { bore * bore * bore * bore }

// The strain that a vessel can bear. It bears less if air can reach it through a cross-link.
pub fn breaking_strain(bore: Bore, is_beside_air: Bool) -> Int {
  claim result > 0

  (175 - bore) * (if is_beside_air { 19_000 } else { 25_000 })
}

// The water that fills a vessel, in nanoliters.
pub fn volume(bore: Bore) -> Int {
  claim 0 < result <= 200_000

  10 * bore * bore
}

pub proof fn wider_carries_more_and_fails_sooner(narrow: Bore, wide: Bore, is_beside_air: Bool) {
  require narrow < wide
  claim conductance(narrow) < conductance(wide)
  claim breaking_strain(wide, is_beside_air) < breaking_strain(narrow, is_beside_air)
}

claim every bore: Bore { breaking_strain(bore, true) < breaking_strain(bore, false) }

expect conductance(100) == 16 * conductance(50)
expect breaking_strain(95, false) == 2 * megapascal
