// Maps edges to pixels in a way that can't split or swap them.
import ./fraction { Fraction, is_at_most }
import ./ranking { Ranking }

// The positions along one axis. Edges that coincide are one edge, which is known by its rank.
pub type Edges = Ranking

// A pixel for each edge.
pub type Ruler { pub readonly edges: Edges, pub readonly pixels: List<Int> }
  claim @pixels.size == @edges.values.size and @pixels.is_sorted()

pub fn Ruler.new(take edges: Edges, take pixels: List<Int>) -> Ruler {
  proved require pixels.size == edges.values.size and pixels.is_sorted()

  Ruler { edges, pixels }
}

pub fn Ruler.move_to(edit self, take pixels: List<Int>) {
  proved require pixels.size == @pixels.size and pixels.is_sorted()

  @pixels = pixels
}

// The position has to be one of those that were gathered.
pub fn Ruler.pixel(self, position: Fraction) -> Int {
  claim @puts(position, result)

  @pixels[@edges.rank(position)]
}

pub spec fn Ruler.puts(self, position: Fraction, pixel: Int) -> Bool {
  @edges.rank(position) < @pixels.size and @pixels[@edges.rank(position)] == pixel
}

pub proof fn Ruler.keeps_order(self) {
  claim every a: Fraction, b: Fraction, a_pixel: Int, b_pixel: Int {
    if @puts(a, a_pixel) and @puts(b, b_pixel) and is_at_most(a, b) { a_pixel <= b_pixel }
  }

  @edges.ranks_keep_order()
}
