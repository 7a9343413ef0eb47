// Finds the planned fingerprints that are shared, with each other or with an archived board.
import parallel
import ./fingerprints { Fingerprint, Fingerprints }
import ./sieve { Sieve }

// A sieve that holds only a few of the fingerprints can afford to be this fine.
const fine_bits_each = 32

// For each planned set, returns the places of its shared fingerprints in rising order, and perhaps
// a few others. `echoes` has to have every fingerprint that's planned twice.
pub fn find(
  planned: [read Fingerprints],
  echoes: Fingerprints,
  archived: Fingerprints,
) -> List<List<Int>> {
  (wanted, _) = Sieve.of([echoes, archived], fine_bits_each)
  hits = parallel.map(planned, set => places_through(wanted, set))

  // Most echoes were false. Among the hits alone, a fine sieve hears hardly any but the true ones.
  var hit_prints = Fingerprints()
  for at, places in hits {
    hit_prints.extend(places.map(place => planned[at].at(place)))
  }

  (_, true_echoes) = Sieve.of([hit_prints], fine_bits_each)

  shared = Set.of(true_echoes.list() + archived.list())
  parallel.filled_by(
    planned.size,
    at => hits[at].filter(place => shared.has(planned[at].at(place))),
  )
}

simd fn places_through(sieve: Sieve, prints: Fingerprints) -> List<Int> {
  var places = List<Int>()
  for place in 0..prints.size() {
    if sieve.may_have(prints.at(place)) { places.push(place) }
  }

  places
}
