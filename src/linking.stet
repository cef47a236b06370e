// Finds which requests in a frame are linked, and which are left alone.
import graph { UnionFind }

import ./subpixels { per_pixel }
import ./wishes { Member, OuterSet, Place, Wish }

pub data Turn { wish: Wish, standing: Standing }

// A wish is linked to no other, or is in a set that goes by its leader's number. The leader has a
// wish for all of the set's members.
pub type Standing = alone | leads(Size, Wish) | follows(Size)

// How a frame's wishes are linked. Each set goes by the first of its wishes, which is its leader.
pub type Ties {
  leaders: List<Size>,

  // The first wish for each place.
  owners: Map<Place, Size>,

  // The smallest and the largest size in each set, under its leader.
  extremes: Map<Size, [Int; 2]>,
}

// Returns the members that hold a share in an inner frame to the size that a place got in this one,
// and tie it to all that the place is tied to. A split share must have named the place.
pub fn Ties.stand_ins(self, frame: Size, place: Place, pixels: Int) -> List<Member> {
  leader = @leaders[@owners[place]]
  @extremes[leader].map(size => Member {
    place: :outside(OuterSet { frame, leader, pixels }),
    size,
  })
}

// Takes the members of each share, and returns a turn for each that isn't left alone. Those that
// have a place in common, directly or through others, are linked. A share is left alone if it would
// tie together sizes that are over a pixel apart, since evening those out would change the layout
// and not just round it.
pub fn link(shares: [List<Member>]) -> (List<Turn>, Ties) {
  var wishes = List<Wish>(), sets = UnionFind(), owners = Map<Place, Size>()
  var extremes = Map<Size, [Int; 2]>()
  for members in shares {
    var sizes = members.map(member => member.size)
    for member in members {
      if owners.get(member.place) is some(owner) { sizes.extend(extremes[sets.find(owner)]) }
    }

    sizes.sort()
    (smallest, largest) = (sizes[0], sizes[sizes.size - 1])
    if largest - smallest > per_pixel { continue }

    at = wishes.size
    for member in members { _ = sets.union(at, owners.get_or_insert(member.place, at)) }
    extremes[sets.find(at)] = [smallest, largest]
    wishes.push(Wish(members))
  }

  leaders = List.filled_by(wishes.size, at => sets.find(at))
  (turns_of(wishes, leaders), Ties { leaders, owners, extremes })
}

fn turns_of(wishes: [Wish], leaders: [Size]) -> List<Turn> {
  var sets = List.filled(wishes.size, List<Member>())
  for at, wish in wishes { sets[leaders[at]].extend(wish.members) }

  List.filled_by(wishes.size, at => {
    standing: Standing = if leaders[at] != at {
      :follows(leaders[at])
    } else if sets[at].size > wishes[at].members.size {
      :leads(at, Wish(sets[at]))
    } else {
      :alone
    }

    Turn { wish: wishes[at], standing }
  })
}
