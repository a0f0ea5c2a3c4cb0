// Why a move or a sort parts no pictures that have to stay together.
part of moving

proof fn leaving_out_parts_no_others(order: [Text], names: [Text]) {
  claim every at in 1..order.size {
    if not names.has(order[at - 1]) and not names.has(order[at]) {
      are_neighbors(without(order, names), order[at - 1], order[at])
    }
  }
}

proof fn inserting_parts_one_pair(others: [Text], gap: Int, names: [Text]) {
  require 0 <= gap <= others.size

  spec after = others[..gap] + names + others[gap..]
  claim every at in 1..others.size {
    if at != gap { are_neighbors(after, others[at - 1], others[at]) }
  }

  claim every at in 1..names.size { are_neighbors(after, names[at - 1], names[at]) }

  claim if names.size > 0 and gap > 0 { are_neighbors(after, others[gap - 1], names[0]) }

  claim if names.size > 0 and gap < others.size {
    are_neighbors(after, names[names.size - 1], others[gap])
  }
}

proof fn putting_back_loses_none(order: [Text], gap: Int, names: [Text]) {
  spec others = without(order, names)

  require 0 <= gap <= others.size,
    every name in names {
      names.count(each => each == name) == order.count(each => each == name)
    }

  spec after = others[..gap] + names + others[gap..]
  claim every name: Text {
    after.count(each => each == name) == order.count(each => each == name)
  } by {
    prove others.count(each => each == name)
      == if names.has(name) { 0 } else { order.count(each => each == name) }
    prove others[..gap] + others[gap..] == others
  }

  claim without(after, names) == others by {
    prove without(names, names).is_empty()
    prove without(others[..gap], names) == others[..gap]
    prove without(others[gap..], names) == others[gap..]
  }
}

// A picture between two neighbors that share a turn would have that turn, and a place between
// theirs.
proof fn nothing_is_sorted_between(order: [Text], turn: fn(Text) -> Int, after: [Text], at: Int) {
  require is_sorted(order, turn, after), 1 <= at < order.size
  require every name in order { order.count(each => each == name) == 1 }
  claim if turn(order[at - 1]) == turn(order[at]) { are_neighbors(after, order[at - 1], order[at]) }

  if turn(order[at - 1]) == turn(order[at]) {
    spec first = place_in(after, order[at - 1])
    spec second = place_in(after, order[at])
    prove place_in(order, order[at - 1]) == at - 1 and place_in(order, order[at]) == at
    prove 0 <= first < second
    prove turn(after[first + 1]) == turn(order[at])
    prove second == first + 1  // No place lies between `at - 1` and `at`.
  }
}

pub proof fn sorted_pictures_stay(order: [Text], turn: fn(Text) -> Int, after: [Text]) {
  require is_sorted(order, turn, after), order.sorted((one, other) => turn(one) < turn(other))
  require every name in order { order.count(each => each == name) == 1 }
  claim after == order

  permutation_sorted(after, order, (one, other) => place_in(order, one) < place_in(order, other))
}
