import ./kiln { Opening, Place }
import ./loading { Gap, Item, Loading }

// A change that a potter could make, from which tests build kilns of every kind.
pub type Change = put(Place, Item) | set(Opening, Gap)

pub fn loaded(changes: [Change]) -> Loading {
  var loading = Loading {}
  for change in changes {
    match change {
      :put(place, item) => loading.put(place, item)
      :set(opening, gap) => loading.set_gap(opening, gap)
    }
  }

  loading
}
