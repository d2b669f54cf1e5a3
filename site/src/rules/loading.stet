// The kiln as it stands for an hour: what's on each shelf, and how each opening is set.
import json { Json }
import ./kiln { Opening, Passage, Place, Space, place_count }
import ./pots { Pot }

pub type Item = nothing | brick | pot(Pot)
pub Item is Json

pub fn Item.as_pot(self) -> Pot? {
  :pot(pot) = self else return none
  pot
}

pub table Gap | label: Str {
  open        | "Open"
  half        | "Half"
  shut        | "Shut"
}

pub Gap is Json

pub table Gap.next(self) -> Gap {
  :open => :half
  :half => :shut
  :shut => :open
}

pub data Loading {
  items: List<Item> = List.filled(place_count, Item.nothing),
  gaps: List<Gap> = Opening.all.map(opening => if opening.is_vent() { Gap.shut } else { Gap.open }),
} where items.size == place_count and gaps.size == Opening.all.size

pub Loading is Json

pub fn Loading.gap(self, opening: Opening) -> Gap { @gaps[Int(opening)] }

pub fn Loading.item_in(self, space: Space) -> Item {
  place = kiln.place_in(space) else return :nothing
  @items[place]
}

pub proof fn items_stand_in_their_own_spaces(loading: Loading, place: Place) {
  claim loading.item_in(kiln.place_space(place)) == loading.items[place]
}

pub fn Loading.bulk_in(self, space: Space) -> Int {
  pot = @item_in(space).as_pot() else return 0
  pot.shape.bulk
}

pub fn Loading.blocks(self, passage: Passage) -> Bool {
  claim result
    == (@item_in(passage.from) == :brick
      or @item_in(passage.to) == :brick
      or any opening: Opening { passage.opening == opening and @gap(opening) == :shut })

  if passage.opening is some(opening) and @gap(opening) == :shut { return true }
  @item_in(passage.from) == :brick or @item_in(passage.to) == :brick
}

// Whether a passage that isn't blocked runs between two spaces, in either direction.
pub spec fn joins(loading: Loading, a: Space, b: Space) -> Bool {
  any passage in kiln.passages {
    not loading.blocks(passage)
      and ((passage.from == a and passage.to == b) or (passage.from == b and passage.to == a))
  }
}

pub spec fn links(opening: Opening, a: Space, b: Space) -> Bool {
  (opening.from == a and opening.to == b) or (opening.from == b and opening.to == a)
}

// What it takes for anything to pass between two spaces, as the potter sees it. Neither holds a
// firebrick, no shut opening is between them, and only an opening leads through a wall.
pub spec fn is_clear_between(loading: Loading, a: Space, b: Space) -> Bool {
  loading.item_in(a) != :brick
    and loading.item_in(b) != :brick
    and (every opening: Opening { not (links(opening, a, b) and loading.gap(opening) == :shut) })
    and (kiln.are_neighbors(a, b) or any opening: Opening { links(opening, a, b) })
}

pub proof fn joined_spaces_are_clear(loading: Loading, a: Space, b: Space) {
  require joins(loading, a, b)

  claim is_clear_between(loading, a, b)

  // The passages are a constant, which the build has checked.
  prove kiln.passages_fit_the_brickwork
  prove every passage in kiln.passages { kiln.fits_the_brickwork(passage) }
}

// Whether every passage into a set of spaces is blocked.
pub spec fn is_walled_off(region: Set<Space>, loading: Loading) -> Bool {
  every from: Space, to: Space {
    if joins(loading, from, to) and region.has(to) { region.has(from) }
  }
}

// Whether no open passage leads into a set of spaces from their own chambers, so that only walls
// and firebricks bound it there. Unlike a set that's walled off, it may have an open flue.
pub spec fn is_bricked_off(region: Set<Space>, loading: Loading) -> Bool {
  every from: Space, to: Space {
    if joins(loading, from, to) and kiln.share_chamber(from, to) and region.has(to) {
      region.has(from)
    }
  }
}

// Whether every way between two spaces is blocked, or else leaves their chamber.
pub spec fn are_bricked_apart(loading: Loading, a: Space, b: Space) -> Bool {
  any region: Set<Space> {
    is_bricked_off(region, loading) and region.has(a) != region.has(b)
  }
}

// The spaces that some open way leads to from this one without leaving its chamber, whether or not
// any air takes it.
pub fn Loading.open_within_chamber(self, start: Space) -> Set<Space> {
  claim every space: Space {
    result.has(space) == not are_bricked_apart(self, start, space)
  }

  open = kiln.passages.filter(
    passage => kiln.share_chamber(passage.from, passage.to) and not @blocks(passage)
  )
  var found = Set<Space>()
  found.add(start)
  loop {
    invariant found.has(start)
    invariant every region: Set<Space>, space: Space {
      if is_bricked_off(region, self) and found.has(space) {
        region.has(space) == region.has(start)
      }
    }

    edge = open.first_where(passage => found.has(passage.from) != found.has(passage.to)) else {
      prove is_bricked_off(found, self)
      return found
    }

    prove joins(self, edge.from, edge.to) and joins(self, edge.to, edge.from)
    found.add(edge.from)
    found.add(edge.to)
  }
}
