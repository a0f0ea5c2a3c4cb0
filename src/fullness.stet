// What it means for an album to hold as much as it can. Only claims use these.
import ./picture { Picture }
import ./placement { Placement }
import ./plans { Entry, is_unbeaten, merit_for }
import ./selection { Selection }
import ./spread { locked_appearances, Spread }

// With the locked spreads where they are, no other way of filling the rest, in the chosen order and
// within the limit, holds more favors, then designs, then pictures.
pub spec fn holds_the_most(spreads: [Spread], selection: Selection, limit: Int) -> Bool {
  is_unbeaten(
    waiting(spreads, selection),
    limit - locked_count(spreads),
    flowing_merit(spreads, selection),
  )
}

// The chosen pictures that aren't vetoed or on a locked spread, in their order.
pub spec fn waiting(spreads: [Spread], selection: Selection) -> [Entry] {
  opaque
  selection.order.flat_map(name => entry_for(name, spreads, selection))
}

pub spec fn entry_for(name: Text, spreads: [Spread], selection: Selection) -> [Entry] {
  card = selection.cards.get(name) else return []
  if card.partner1 is :veto or card.partner2 is :veto or locked_appearances(spreads, name) > 0 {
    return []
  }

  [entry_of(card.picture, selection)]
}

pub spec fn entry_of(picture: Picture, selection: Selection) -> Entry {
  Entry {
    picture,
    favors: favors(picture.name, selection),
    design: selection.design_of(picture.name),
  }
}

spec fn favors(name: Text, selection: Selection) -> Int {
  card = selection.cards.get(name) else return 0
  (if card.partner1 is :favor { 1 } else { 0 }) + (if card.partner2 is :favor { 1 } else { 0 })
}

pub spec fn locked_count(spreads: [Spread]) -> Int { spreads.count(spread => spread.is_locked()) }

// What the pictures on the spreads that aren't locked count for.
pub spec fn flowing_merit(spreads: [Spread], selection: Selection) -> Int {
  spreads.sum(spread => if spread.is_locked() {
    0
  } else {
    merit_among(spread.layout.placements, selection)
  })
}

pub spec fn merit_among(placements: [Placement], selection: Selection) -> Int {
  placements.sum(placement => merit_for(entry_of(placement.picture, selection)))
}

// Every locked spread of `one` is locked in `other` too, on the same pages.
pub spec fn shares_locks(one: [Spread], other: [Spread]) -> Bool {
  every at, spread in one {
    if spread.is_locked() {
      at < other.size and other[at].is_locked() and other[at].layout == spread.layout
    }
  }
}

pub proof fn same_locks_leave_the_same(one: [Spread], other: [Spread], selection: Selection) {
  require shares_locks(one, other), shares_locks(other, one)
  claim locked_count(one) == locked_count(other)
  claim waiting(one, selection) == waiting(other, selection)

  same_locks_add_up(one, other)
}

proof fn same_locks_add_up(one: [Spread], other: [Spread]) {
  require shares_locks(one, other), shares_locks(other, one)
  claim locked_count(one) == locked_count(other)
  claim every name: Text {
    locked_appearances(one, name) == locked_appearances(other, name)
  }

  decreases one.size + other.size

  size = max(one.size, other.size) - 1
  if size >= 0 {
    same_locks_add_up(one[..min(size, one.size)], other[..min(size, other.size)])
  }
}

// Spreads that hold as much as the best ones around the same locks hold the most too.
pub proof fn as_much_is_the_most(
  spreads: [Spread],
  best: [Spread],
  selection: Selection,
  limit: Int,
) {
  require shares_locks(spreads, best), shares_locks(best, spreads)
  require holds_the_most(best, selection, limit)
  claim if flowing_merit(spreads, selection) >= flowing_merit(best, selection) {
    holds_the_most(spreads, selection, limit)
  }

  same_locks_leave_the_same(spreads, best, selection)
}

// The two differ only in pictures that aren't chosen.
pub spec fn is_same_for_layout(one: Selection, other: Selection) -> Bool {
  one.order == other.order
    and one.designs == other.designs
    and every name in one.order { one.cards.get(name) == other.cards.get(name) }
}

pub proof fn other_cards_are_ignored(spreads: [Spread], one: Selection, other: Selection) {
  require is_same_for_layout(one, other)
  require every spread in spreads {
    every placement in spread.layout.placements { one.order.has(placement.picture.name) }
  }

  claim waiting(spreads, one) == waiting(spreads, other)
  claim flowing_merit(spreads, one) == flowing_merit(spreads, other)

  prove every name in one.order {
    entry_for(name, spreads, one) == entry_for(name, spreads, other)
  }

  prove every spread in spreads {
    merit_among(spread.layout.placements, one) == merit_among(spread.layout.placements, other)
  }
}
