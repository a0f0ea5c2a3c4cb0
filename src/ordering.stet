// What it means for pictures to follow the chosen order. Only claims use these.
import ./picture { Picture }
import ./placement { Placement }
import ./planner { Candidate }
import ./spread { Layout, Spread }

// Reading through the spreads that aren't locked, each picture is later in `order` than those
// before.
pub spec fn follows_order(spreads: [Spread], order: [Text]) -> Bool {
  opaque
  every at, spread in spreads {
    if not spread.is_locked() {
      is_ordered(spread.layout.placements, order) and every earlier in spreads[..at] {
        earlier.is_locked() or precedes(earlier.layout.placements, spread.layout.placements, order)
      }
    }
  }
}

pub spec fn rank(picture: Picture, order: [Text]) -> Int { order.find(picture.name) else -1 }

pub spec fn is_ordered(placements: [Placement], order: [Text]) -> Bool {
  every at, placement in placements {
    every earlier in placements[..at] {
      rank(earlier.picture, order) < rank(placement.picture, order)
    }
  }
}

pub spec fn precedes(first: [Placement], second: [Placement], order: [Text]) -> Bool {
  every one in first {
    every other in second { rank(one.picture, order) < rank(other.picture, order) }
  }
}

pub spec fn candidates_follow(candidates: [Candidate], order: [Text]) -> Bool {
  every later in 0..candidates.size {
    every at in 0..later {
      rank(candidates[at].picture, order) < rank(candidates[later].picture, order)
    }
  }
}

pub spec fn layouts_follow(layouts: [Layout], order: [Text]) -> Bool {
  every at, layout in layouts {
    is_ordered(layout.placements, order)
      and every earlier in layouts[..at] { precedes(earlier.placements, layout.placements, order) }
  }
}
