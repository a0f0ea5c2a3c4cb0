// Two facing pages of the album. In the code and its tests, a spread is "approved" if either
// partner approves it, and "locked" if both do. A reflow "spares" a spread that has just one
// approval, by leaving it as it is.
import ./crops { keeps_margins }
import ./people { Partner }
import ./placement { Placement }
import ./promises { are_arranged_alike }

pub data Layout { template: Text, placements: List<Placement> }

// The two are the same, except perhaps for their crops.
pub fn Layout.is_arranged_like(self, other: Layout) -> Bool {
  claim result == are_arranged_alike(self, other)

  @template == other.template
    and @placements.size == other.placements.size
    and every at, placement in @placements {
      placement.picture == other.placements[at].picture
        and placement.frame == other.placements[at].frame
    }
}

// This isn't a claim of every Layout, since one that an earlier build saved may break it.
pub spec fn Layout.has_margins(self) -> Bool {
  every placed in @placements { keeps_margins(placed.crop, placed.picture, placed.frame) }
}

// `version` is the album's revision when this layout came to these pages. The approvals are of
// that version, so a new layout starts with none.
pub data Spread {
  layout: Layout,
  version: Int,
  partner1_approves: Bool = false,
  partner2_approves: Bool = false,
}

pub fn Spread.is_locked(self) -> Bool { @partner1_approves and @partner2_approves }
pub fn Spread.has_approval(self) -> Bool { @partner1_approves or @partner2_approves }

pub fn Spread.is_approved_by(self, partner: Partner) -> Bool {
  match partner {
    :partner1 => @partner1_approves
    :partner2 => @partner2_approves
  }
}

pub fn Spread.set_approval(edit self, partner: Partner, approves: Bool) {
  match partner {
    :partner1 => @partner1_approves = approves
    :partner2 => @partner2_approves = approves
  }
}

// The index of the locked spread that each picture is on, for those that are on one.
pub fn locked_pictures(spreads: [Spread]) -> Map<Text, Size> {
  claim every name: Text { result.has(name) == (locked_appearances(spreads, name) > 0) }

  var found = Map<Text, Size>()
  for at, spread in spreads {
    if not spread.is_locked() { continue }
    for placement in spread.layout.placements { found[placement.picture.name] = at }
  }

  found
}

// How many spreads there are up to and including the last locked one.
pub fn locked_extent(spreads: [Spread]) -> Size {
  claim every at, spread in spreads {
    if spread.is_locked() { at < result }
  }

  (spreads.find_last_where(spread => spread.is_locked()) else return 0) + 1
}

pub spec fn times_among(placements: [Placement], name: Text) -> Int {
  placements.count(placement => placement.picture.name == name)
}

// How many times the picture is printed on these spreads.
pub spec fn appearances(spreads: [Spread], name: Text) -> Int {
  spreads.sum(spread => times_among(spread.layout.placements, name))
}

pub spec fn locked_appearances(spreads: [Spread], name: Text) -> Int {
  spreads.sum(spread => if spread.is_locked() {
    times_among(spread.layout.placements, name)
  } else {
    0
  })
}
