type Outfit = h | g | c | s

// Chooses the pictures in this order. Each has the first letter of its name as its outfit.
fn dressed(order: Str) -> Selection {
  var selection = Selection()
  for name in order.words() {
    selection.apply(:add(Picture { ..plain(name), outfit: name[..1] }))
    selection.apply(:choose([name]))
  }

  selection
}

fn Selection.order_after_sort(self, outfits: Str) -> Text {
  var sorted = copy self
  sorted.apply(:sort(outfits.words().map(outfit => "{outfit}")))
  expect sorted.cards == @cards and sorted.designs == @designs
  sorted.order.join(" ")
}

// Takes out the runs for each outfit in turn, by their first pictures.
fn slowly_sorted(runs: [List<Text>], outfits: [Text]) -> Text {
  named = outfits.flat_map(outfit => runs.filter(run => run[0][..1] == outfit))
  (named + runs.filter(run => not named.has(run))).map(run => run.join(" ")).join(" ")
}

test "a sort puts the named outfits first, and doesn't group the others" {
  selection = dressed("h2 g1 c1 h1 g2 c2 h3")
  expect selection.order_after_sort("g h c") == "g1 g2 h2 h1 h3 c1 c2"
  expect selection.order_after_sort("c") == "c1 c2 h2 g1 h1 g2 h3"
}

test "a sort needs different outfits, which chosen pictures have, even if they're vetoed" {
  var selection = dressed("h1 g1 c1")
  selection.apply(:drop("c1"))
  selection.apply(:judge("g1", :partner1, :veto))
  expect selection.order_after_sort("g") == "g1 h1"
  expect selection.order_after_sort("") fails Refusal.syntax
  expect selection.order_after_sort("g h g") fails Refusal.itself
  expect selection.order_after_sort(each("c", "G", "g s")) fails Refusal.outfit
  expect Selection().order_after_sort("g") fails Refusal.outfit
}

test "a design that mixes outfits is sorted whole, with its first picture" {
  var selection = dressed("g1 h1 c1 g2 h2 g3")
  selection.apply(:design("stack+square", ["h1", "c1", "g2"]))
  expect selection.order_after_sort("g h") == "g1 g3 h1 c1 g2 h2"
  expect selection.order_after_sort("h") == "h1 c1 g2 h2 g1 g3"
  expect selection.order_after_sort("c") == "g1 h1 c1 g2 h2 g3"
}

test "a sort goes picture by picture unless that splits a design, and a second changes nothing" (
  pictures: [(Outfit, Bool)],
  asked: [Outfit],
) {
  names = List.filled_by(pictures.size, at => "{pictures[at].0.name}{at}")
  var runs = List<List<Text>>()
  for at, name in names {
    joins_design = pictures[at].1 and at > 0 and runs[runs.size - 1].size < 3
    if joins_design { runs[runs.size - 1].push(name) } else { runs.push([name]) }
  }

  var selection = dressed(names.join(" "))
  for run in runs.filter(run => run.size > 1) {
    selection.apply(:design(if run.size == 2 { "square+square" } else { "stack+square" }, run))
  }

  outfits = Set.of(asked.map(outfit => "{outfit.name}")).keys()
  if outfits.is_empty() or not asked.all(outfit => pictures.any(each => each.0 == outfit)) {
    expect selection.apply(:sort(outfits)) fails
    return
  }

  one_by_one = slowly_sorted(names.map(name => [name]), outfits)
  splits_none = runs.all(run => " {one_by_one} ".contains(" {run.join(" ")} "))
  expected = if splits_none { one_by_one } else { slowly_sorted(runs, outfits) }
  for _ in 0..2 {
    selection.apply(:sort(outfits))
    expect selection.order.join(" ") == expected
  }
}
