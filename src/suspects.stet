// Finds the planned fingerprints that are shared, with each other or with an archived board.
import parallel
import ./fingerprints { Fingerprint, Fingerprints, copies_in }
import ./sieve { Sieve }

// A sieve that holds only a few of the fingerprints can afford to be this fine.
const fine_bits_each = 32

pub spec fn is_shared(
  print: Fingerprint,
  planned: [read Fingerprints],
  archived: [Fingerprint],
) -> Bool {
  copies_in(planned, print) >= 2 or archived.has(print)
}

// For each planned set, returns the places of its shared fingerprints in rising order.
pub fn find(
  planned: [read Fingerprints],
  echoes: Fingerprints,
  archived: Fingerprints,
) -> List<List<Int>> {
  proved require every print: Fingerprint {
    copies_in(planned, print) < 2 or echoes.items().has(print)
  }

  claim result.size == planned.size and every places in result { places.is_sorted() }
  claim every at, set in planned {
    every place, print in set.items() {
      result[at].has(place) == is_shared(print, planned, archived.items())
    }
  }

  (wanted, _) = Sieve.of([echoes, archived], fine_bits_each)
  prove every print: Fingerprint {
    if is_shared(print, planned, archived.items()) { wanted.passes(print) }
  }

  hits = parallel.map(planned, set => places_through(wanted, set))

  // Most echoes were false, so the hits are searched for true pairs.
  var hit_prints = List<Fingerprint>(), shared = Set.of(archived.list())
  for at, places in hits {
    invariant every print: Fingerprint {
      hit_prints.count_of(print)
        == if wanted.passes(print) { copies_in(planned[..at], print) } else { 0 }
    }

    prove every print: Fingerprint {
      places.map(place => planned[at].items()[place]).count_of(print)
        == if wanted.passes(print) { planned[at].items().count_of(print) } else { 0 }
    }

    hit_prints.extend(places.map(place => planned[at].at(place)))
  }

  add_doubles(edit shared, hit_prints)
  prove every print: Fingerprint {
    shared.has(print) == is_shared(print, planned, archived.items())
  }

  parallel.filled_by(planned.size, at => places_in(shared, planned[at], hits[at]))
}

fn places_in(shared: Set<Fingerprint>, prints: Fingerprints, places: [Int]) -> List<Int> {
  claim if places.is_sorted() { result.is_sorted() }
  claim every place, print in prints.items() {
    result.has(place) == (places.has(place) and shared.has(print))
  }

  places.filter(place => shared.has(prints.at(place)))
}

fn add_doubles(edit shared: Set<Fingerprint>, take prints: List<Fingerprint>) {
  claim every print: Fingerprint {
    shared.has(print) == ((old shared).has(print) or (old prints).count_of(print) >= 2)
  }

  // Sorting puts the copies of a fingerprint side by side.
  prints.sort_by_int(print => Int(print))
  for at in 0..prints.size {
    invariant every print: Fingerprint {
      shared.has(print) == ((old shared).has(print) or prints[..at].count_of(print) >= 2)
    }

    prove prints[..at].has(prints[at]) == (at > 0 and prints[at] == prints[at - 1])
    if at > 0 and prints[at] == prints[at - 1] { shared.add(prints[at]) }
  }
}

simd fn places_through(sieve: Sieve, prints: Fingerprints) -> List<Int> {
  claim result.is_sorted() and every place in result { 0 <= place < prints.size() }
  claim every place, print in prints.items() { result.has(place) == sieve.passes(print) }
  claim result.map(place => prints.items()[place])
    == prints.items().filter(print => sieve.passes(print))

  var places = List<Int>()
  for place in 0..prints.size() {
    invariant places.is_sorted() and every done in places { 0 <= done < place }

    if sieve.may_have(prints.at(place)) { places.push(place) }
  }

  places
}
