// Finds the planned fingerprints that are shared, with each other or with an archived board.
import parallel
import ./fingerprints { Fingerprint, Fingerprints }
import ./sieve { Sieve }

// A sieve that holds only a few of the fingerprints can afford to be this fine.
const fine_bits_each = 32

// For each planned set, returns the places of its shared fingerprints in rising order. `echoes` has
// to have every fingerprint that's planned twice.
pub fn find(
  planned: [read Fingerprints],
  echoes: Fingerprints,
  archived: Fingerprints,
) -> List<List<Int>> {
  (wanted, _) = Sieve.of([echoes, archived], fine_bits_each)
  hits = parallel.map(planned, set => places_through(wanted, set))

  // Most echoes were false, and sorting the hits puts the true pairs side by side.
  var hit_prints = List<Fingerprint>(), shared = Set.of(archived.list())
  for at, places in hits {
    hit_prints.extend(places.map(place => planned[at].at(place)))
  }

  hit_prints.sort_by_int(print => Int(print))
  for at in 1..hit_prints.size {
    if hit_prints[at] == hit_prints[at - 1] { shared.add(hit_prints[at]) }
  }

  parallel.filled_by(
    planned.size,
    at => hits[at].filter(place => shared.has(planned[at].at(place))),
  )
}

simd fn places_through(sieve: Sieve, prints: Fingerprints) -> List<Int> {
  var places = List<Int>()
  for place in 0..prints.size() {
    if sieve.may_have(prints.at(place)) { places.push(place) }
  }

  places
}
