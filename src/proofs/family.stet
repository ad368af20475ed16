// Why no arrangement changes the hash: it adds up the same eight numbers, in another order.
part of family

spec fn mixed(id: Id, pair: Int) -> i32 {
  opaque

  if not 0 <= pair < 8 { return 0 }
  (left, right) = factors(id.load_le16(2 * pair))
  i32(i32(left) * i32(right))
}

spec fn sum_of_two(id: Id, k: Int) -> i32 { mixed(id, 2 * k) +% mixed(id, 2 * k + 1) }

spec fn sum_of_pairs(id: Id) -> i32 {
  (sum_of_two(id, 0) +% sum_of_two(id, 1)) +% (sum_of_two(id, 2) +% sum_of_two(id, 3))
}

fn source_pair(arrangement: Arrangement, pair: Int) -> Int {
  claim 0 <= result < 8

  if 0 <= pair < 8 { arrangement.sources[2 * pair] / 2 } else { 0 }
}

// Each pair of bytes stays where it is, or changes places with another.
fn moves_whole_pairs(arrangement: Arrangement) -> Bool {
  every pair in 0..8 {
    arrangement.sources[2 * pair + 1] / 2 == source_pair(arrangement, pair)
      and arrangement.sources[2 * pair + 1] != arrangement.sources[2 * pair]
      and source_pair(arrangement, source_pair(arrangement, pair)) == pair
  }
}

fn all_move_whole_pairs(arrangements: [Arrangement]) -> Bool {
  arrangements.all(arrangement => moves_whole_pairs(arrangement))
}

// The build stops here if the catalog gets an arrangement that the hash can't allow for.
type Checked { arrangements: List<Arrangement> }
  where arrangements == catalog, all_move_whole_pairs(arrangements)

const checked = Checked { arrangements: catalog }

proof fn sum_is_kept(arrangement: Arrangement, from: Id, to: Id) {
  require moves_whole_pairs(arrangement), arrangement.agrees(from, to)
  claim sum_of_pairs(from) == sum_of_pairs(to)

  order = range_list(0, 8).map(pair => source_pair(arrangement, pair))
  prove every pair in 0..8 { mixed(to, pair) == mixed(from, order[pair]) } by {
    pair_is_mixed_alike(to, pair, from, order[pair])
  }

  exchanges_keep_a_sum(order, range_list(0, 8).map(pair => Int(mixed(from, pair))))
  prove exact_sum(from) == exact_sum(to)
}

spec fn exact_sum(id: Id) -> Int {
  Int(mixed(id, 0))
    + mixed(id, 1)
    + mixed(id, 2)
    + mixed(id, 3)
    + mixed(id, 4)
    + mixed(id, 5)
    + mixed(id, 6)
    + mixed(id, 7)
}

proof fn exchanges_keep_a_sum(order: [Int], terms: [Int]) {
  require order.size == 8,
    terms.size == 8,
    every k in 0..8 { 0 <= order[k] < 8 and order[order[k]] == k }
  claim terms[order[0]]
      + terms[order[1]]
      + terms[order[2]]
      + terms[order[3]]
      + terms[order[4]]
      + terms[order[5]]
      + terms[order[6]]
      + terms[order[7]]
    == terms[0] + terms[1] + terms[2] + terms[3] + terms[4] + terms[5] + terms[6] + terms[7]
}

proof fn pair_is_mixed_alike(a: Id, i: Int, b: Id, j: Int) {
  require 0 <= i < 8, 0 <= j < 8
  require (a[2 * i] == b[2 * j] and a[2 * i + 1] == b[2 * j + 1])
    or (a[2 * i] == b[2 * j + 1] and a[2 * i + 1] == b[2 * j])
  claim mixed(a, i) == mixed(b, j)
}
