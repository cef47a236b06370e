// Gathers the edges that coincide, and maps them to pixels in a way that can't split or swap them.
import ./fraction { Fraction, is_at_most }

// The distinct positions along one axis. An edge is known by its rank among them.
pub type Edges { pub readonly positions: List<Fraction> }
  claim every j in 0..@positions.size {
    every i in 0..j { is_at_most(@positions[i], @positions[j]) }
  }

pub fn gather(positions: [Fraction]) -> Edges {
  claim every position: Fraction { result.positions.has(position) == positions.has(position) }

  var distinct = Set.of(positions).keys()
  distinct.sort_with((a, b) => a.is_less_than(b))
  Edges { positions: distinct }
}

// Returns how many edges come before a position.
pub fn Edges.rank(self, position: Fraction) -> Size {
  @positions.partition_point(edge => edge.is_less_than(position))
}

// A pixel for each edge.
pub type Ruler { pub readonly edges: Edges, pub readonly pixels: List<Int> }
  claim @pixels.size == @edges.positions.size and @pixels.is_sorted()

pub fn Ruler.new(take edges: Edges, take pixels: List<Int>) -> Ruler {
  proved require pixels.size == edges.positions.size and pixels.is_sorted()

  Ruler { edges, pixels }
}

pub fn Ruler.move_to(edit self, take pixels: List<Int>) {
  proved require pixels.size == @pixels.size and pixels.is_sorted()

  @pixels = pixels
}

// The position has to be one of those that were gathered.
pub fn Ruler.pixel(self, position: Fraction) -> Int {
  claim @puts(position, result)

  @pixels[@edges.rank(position)]
}

pub proof fn Edges.rank_finds(self, position: Fraction) {
  require @positions.has(position)
  claim @rank(position) < @positions.size
  claim is_at_most(position, @positions[@rank(position)])
    and is_at_most(@positions[@rank(position)], position)
}

pub proof fn Edges.ranks_keep_order(self) {
  claim every a: Fraction, b: Fraction {
    if is_at_most(a, b) { @rank(a) <= @rank(b) }
  }
}

pub proof fn Edges.ranks_compare(self, a: Fraction, b: Fraction) {
  require @positions.has(a) and @positions.has(b)
  claim (@rank(a) <= @rank(b)) == is_at_most(a, b)

  @ranks_keep_order()
  @rank_finds(b)
}

pub spec fn Ruler.puts(self, position: Fraction, pixel: Int) -> Bool {
  @edges.rank(position) < @pixels.size and @pixels[@edges.rank(position)] == pixel
}

pub proof fn Ruler.keeps_order(self) {
  claim every a: Fraction, b: Fraction, a_pixel: Int, b_pixel: Int {
    if @puts(a, a_pixel) and @puts(b, b_pixel) and is_at_most(a, b) { a_pixel <= b_pixel }
  }

  @edges.ranks_keep_order()
}
