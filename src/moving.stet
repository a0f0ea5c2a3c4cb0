// Moves several pictures at once in the album's order.
import ./selection { Side }

// Each of `names` comes right after the one before it.
pub spec fn are_together(order: [Text], names: [Text]) -> Bool {
  every at in 1..names.size { are_neighbors(order, names[at - 1], names[at]) }
}

spec fn are_neighbors(order: [Text], first: Text, second: Text) -> Bool {
  any at in 1..order.size { order[at - 1] == first and order[at] == second }
}

// `names` are now on that side of `neighbors`, and the other pictures are in the same order.
pub spec fn is_moved(
  before: [Text],
  names: [Text],
  side: Side,
  neighbors: [Text],
  after: [Text],
) -> Bool {
  after.filter(each => not names.has(each)) == before.filter(each => not names.has(each))
    and are_together(after, if side is :before { names + neighbors } else { neighbors + names })
}

pub fn moved(order: [Text], names: [Text], side: Side, neighbors: [Text]) -> List<Text> {
  others = order.filter(each => not names.has(each))
  start = others.find(neighbors[0]) else panic("the neighbors are chosen, and aren't moving")
  gap = if side is :before { start } else { start + neighbors.size }
  others[..gap] + names + others[gap..]
}
