import ./helpers { unanimous }

fn mixture(hops: [u8], value: u64) -> Mixture {
  var set = HopSet {}
  for hop in hops { set.toggle(HopSet.only(hop)) }
  Mixture { hops: set, value }
}

test "one known hop unravels a chain of mixtures" {
  var peeler = Peeler.new(255)
  expect peeler.add(mixture([0, 100], 3 ^ 5)) == :learned
  expect peeler.add(mixture([100, 254], 5 ^ 9)) == :learned
  expect peeler.piece_at(each(0, 100, 254)) is none

  expect peeler.add(mixture([254], 9)) == :learned
  expect peeler.piece_at(0) == 3 and peeler.piece_at(100) == 5 and peeler.piece_at(254) == 9
  expect peeler.piece_at(1) is none
}

test "a contradiction is noticed before any hop is known" {
  var peeler = Peeler.new(3)
  _ = peeler.add(mixture([0, 1], 1))
  _ = peeler.add(mixture([1, 2], 2))
  before = peeler
  expect peeler.add(mixture([0, 2], 7)) == :contradicted(3)
  expect peeler.add(mixture([0, 2], 3)) == :agreed
  expect peeler == before
}

// The model tries every way to give two-bit pieces to five hops, which span all of a set's words.
const model_hops: [u8; 5] = [0, 63, 64, 130, 254]

type TwoBits = u64 where it < 4
data Clue { is_mixed: [Bool; 5], value: TwoBits }

fn candidate_piece(candidate: u64, at: Int) -> u64 { (candidate >> (2 * at)) & 3 }

fn Clue.value_for(self, candidate: u64) -> u64 {
  var value: u64 = 0
  for at, is_mixed in @is_mixed {
    if is_mixed { value ^= candidate_piece(candidate, at) }
  }

  value
}

test "it knows exactly what a search of every possible route does" (clues: [Clue; 8]) {
  var peeler = Peeler.new(255), candidates = List.filled_by(1024, candidate => u64(candidate))
  for clue in clues {
    hops = [0, 1, 2, 3, 4].filter(at => clue.is_mixed[at]).map(at => model_hops[at])
    verdict = peeler.add(mixture(hops, clue.value))
    if unanimous(candidates.map(candidate => clue.value_for(candidate))) is some(implied) {
      expect verdict == if implied == clue.value { :agreed } else { :contradicted(implied) }
    } else {
      expect verdict == :learned
      candidates.retain(candidate => clue.value_for(candidate) == clue.value)
    }

    for at, hop in model_hops {
      pieces = candidates.map(candidate => candidate_piece(candidate, at))
      expect peeler.piece_at(hop) == unanimous(pieces)
    }
  }
}
