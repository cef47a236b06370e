// Keeps distinct fractions in order, so that each can be known by its rank among them.
import ./fraction { Fraction, is_at_most }

pub type Ranking { pub readonly values: List<Fraction> }
  claim every j in 0..@values.size {
    every i in 0..j { is_at_most(@values[i], @values[j]) }
  }

pub fn gather(values: [Fraction]) -> Ranking {
  claim every value: Fraction { result.values.has(value) == values.has(value) }

  var distinct = Set.of(values).keys()
  distinct.sort_with((a, b) => a.is_less_than(b))
  Ranking { values: distinct }
}

// Returns how many of the values are less than this one.
pub fn Ranking.rank(self, value: Fraction) -> Size {
  @values.partition_point(other => other.is_less_than(value))
}

pub proof fn Ranking.rank_finds(self, value: Fraction) {
  require @values.has(value)
  claim @rank(value) < @values.size
  claim is_at_most(value, @values[@rank(value)]) and is_at_most(@values[@rank(value)], value)
}

pub proof fn Ranking.ranks_keep_order(self) {
  claim every a: Fraction, b: Fraction {
    if is_at_most(a, b) { @rank(a) <= @rank(b) }
  }
}

pub proof fn Ranking.ranks_compare(self, a: Fraction, b: Fraction) {
  require @values.has(a) and @values.has(b)
  claim (@rank(a) <= @rank(b)) == is_at_most(a, b)

  @ranks_keep_order()
  @rank_finds(b)
}
