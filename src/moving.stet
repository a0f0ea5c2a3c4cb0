// Moves several pictures at once in the album's order, or sorts them all.
part proofs/moving

import ./selection { Side }

// Each of `names` comes right after the one before it.
pub spec fn are_together(order: [Text], names: [Text]) -> Bool {
  every at in 1..names.size { are_neighbors(order, names[at - 1], names[at]) }
}

spec fn are_neighbors(order: [Text], first: Text, second: Text) -> Bool {
  any at in 1..order.size { order[at - 1] == first and order[at] == second }
}

spec fn without(order: [Text], names: [Text]) -> [Text] {
  order.filter(each => not names.has(each))
}

pub spec fn are_apart(one: [Text], other: [Text]) -> Bool {
  every name in one { not other.has(name) }
}

// `names` are now on that side of `neighbors`, and the other pictures are in the same order.
pub spec fn is_moved(
  before: [Text],
  names: [Text],
  side: Side,
  neighbors: [Text],
  after: [Text],
) -> Bool {
  without(after, names) == without(before, names)
    and are_together(after, if side is :before { names + neighbors } else { neighbors + names })
}

pub fn moved(order: [Text], names: [Text], side: Side, neighbors: [Text]) -> List<Text> {
  proved require every name in names {
    names.count(each => each == name) == 1 and order.count(each => each == name) == 1
  }

  proved require neighbors.size > 0
    and are_together(order, neighbors)
    and are_apart(neighbors, names)
  proved require every name in neighbors { neighbors.count(each => each == name) == 1 }

  claim every name: Text {
    result.count(each => each == name) == order.count(each => each == name)
  }

  claim is_moved(order, names, side, neighbors, result)
  claim are_together(result, names) and are_together(result, neighbors)
  claim every group: List<Text> {
    if are_together(order, group) and are_apart(group, names) and are_apart(group, neighbors) {
      are_together(result, group)
    }
  }

  others = order.filter(each => not names.has(each))
  neighbor = if side is :before { neighbors[0] } else { neighbors[neighbors.size - 1] }
  at = others.find(neighbor) else panic("the neighbors are chosen, and aren't moving")
  gap = if side is :before { at } else { at + 1 }
  after = others[..gap] + names + others[gap..]

  proof putting_back_loses_none(order, gap, names)
  proof leaving_out_parts_no_others(order, names)
  proof inserting_parts_one_pair(others, gap, names)
  prove every first: Text {
    every second: Text {
      if are_neighbors(order, first, second)
          and not names.has(first)
          and not names.has(second)
          and neighbor != (if side is :before { second } else { first }) {
        are_neighbors(after, first, second)
      }
    }
  }

  after
}

spec fn place_in(order: [Text], name: Text) -> Int { order.find(name) else -1 }

// `after` has the same pictures, by their turns. Those that share a turn are in the same order.
pub spec fn is_sorted(before: [Text], turn: fn(Text) -> Int, after: [Text]) -> Bool {
  is_permutation(after, before) and every at, later in after {
    every earlier in after[..at] {
      turn(earlier) < turn(later)
        or (turn(earlier) == turn(later) and place_in(before, earlier) < place_in(before, later))
    }
  }
}

pub fn sorted(order: [Text], turns: Map<Text, Int>) -> List<Text> {
  proved require every name in order { turns.has(name) and order.count(each => each == name) == 1 }

  claim every name: Text {
    result.count(each => each == name) == order.count(each => each == name)
  }

  claim is_sorted(order, name => turns.get(name) else 0, result)
  claim every group: List<Text> {
    if are_together(order, group)
        and every name in group { turns.get(name) == turns.get(group[0]) } {
      are_together(result, group)
    }
  }

  var after = copy order
  after.sort_by_int(name => turns[name])
  prove is_sorted(order, name => turns.get(name) else 0, after)
  prove every at in 1..order.size {
    if turns.get(order[at - 1]) == turns.get(order[at]) {
      are_neighbors(after, order[at - 1], order[at])
    }
  } by {
    nothing_is_sorted_between(order, name => turns.get(name) else 0, after, at)
  }

  after
}
