// The inputs that a search may try.
//
// A search works on places and not on floats. The floats are numbered in order, with 0.0 at place 0
// and -0.0 at place -1, so even spacing in places gives every magnitude the same attention.

must only panic explicitly

// The place of the largest finite float.
const last_place = 0x7fef_ffff_ffff_ffff

pub type Place = Int where -last_place - 1 <= it <= last_place

// All the floats from one finite float to another, including both.
pub type Domain { internal readonly first: Place, internal readonly last: Place }
  where first <= last

pub type BadDomain = not_finite | reversed

pub BadDomain is Shown {
  fn text(self) -> Text {
    match self {
      :not_finite => "a domain's ends must be finite (the largest is F64.max_value())"
      :reversed => "a domain's low end can't be above its high end"
    }
  }
}

// Here -0.0 comes just before 0.0, so a domain that starts at 0.0 leaves it out.
pub fn Domain.new(low: F64, high: F64) -> Domain fails BadDomain {
  claim succeeds == (low.is_finite() and high.is_finite() and low <= high)
  claim if succeeds { result.low() == low and result.high() == high }

  low_place = Place.of(place_of(low)) else fail :not_finite
  high_place = Place.of(place_of(high)) else fail :not_finite
  if low > high { fail :reversed }

  // The places can still be reversed if the ends are 0.0 and -0.0.
  Domain { first: min(low_place, high_place), last: max(low_place, high_place) }
}

// Every finite float.
pub fn Domain.all() -> Domain { Domain { first: -last_place - 1, last: last_place } }

pub fn Domain.low(self) -> F64 { float_at(@first) }

pub fn Domain.high(self) -> F64 { float_at(@last) }

pub fn Domain.has(self, x: F64) -> Bool {
  claim if result { @low() <= x <= @high() }
  claim if @low() < x < @high() { result }

  @first <= place_of(x) <= @last
}

// Returns the place itself, or the domain's nearer end if it's outside.
internal fn Domain.nearest(self, place: i128) -> Place {
  claim @first <= result <= @last

  if place < @first { @first } else if place > @last { @last } else { Place(place) }
}

// Returns the floats that are in both domains, or none if there aren't any.
internal fn Domain.overlap(self, other: Domain) -> Domain? {
  (first, last) = (max(@first, other.first), min(@last, other.last))
  if first <= last { Domain { first, last } } else { none }
}

internal fn Domain.negated(self) -> Domain {
  Domain { first: opposite(@last), last: opposite(@first) }
}

// The place of the same float with the other sign.
internal fn opposite(place: Place) -> Place { -1 - place }

// Cuts the domain just before each border. Those must be inside it, and in rising order.
internal fn Domain.split(self, borders: [Int]) -> List<Domain> {
  claim result.size == borders.size + 1 and is_tiled(self, result)

  var parts = List<Domain>(), rest = self
  for border in borders {
    if not (rest.first < border <= rest.last) { panic("the borders rise within the domain") }
    parts.push(Domain { first: rest.first, last: Place(border - 1) })
    rest = Domain { first: Place(border), last: rest.last }
  }

  parts.push(rest)
  parts
}

// Says that the parts make up the whole domain, in order and with no gap or overlap.
pub spec fn is_tiled(whole: Domain, parts: [Domain]) -> Bool {
  parts.size > 0
    and parts[0].first == whole.first
    and parts[parts.size - 1].last == whole.last
    and every at in 1..parts.size { parts[at].first == parts[at - 1].last + 1 }
}

internal fn place_of(x: F64) -> Int { Int(i128(x.ordered_bits()) - (1 << 63)) }

internal fn float_at(place: Place) -> F64 {
  claim place_of(result) == place

  F64.from_ordered_bits(u64(i128(place) + (1 << 63)))
}

// Finds a place where `is_like_low` turns false, given that it's true at low and false at high.
internal fn bisect(low: Int, high: Int, is_like_low: fn(Int) -> Bool) -> Int {
  claim if low < high { low < result <= high }

  var like = low, unlike = high
  while i128(unlike) - like > 1 {
    decreases i128(unlike) - like

    middle = Int((i128(like) + unlike) >> 1)
    if is_like_low(middle) { like = middle } else { unlike = middle }
  }

  unlike
}
