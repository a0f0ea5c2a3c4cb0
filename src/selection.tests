import ./samples { palace }

fn plain(name: Str) -> Picture {
  Picture { name, width: 30, height: 20, outfit: "suit", faces: [] }
}

// a, b, c and d are chosen in that order, and e isn't.
fn sample() -> Selection {
  var selection = Selection()
  for name in ["a", "b", "c", "d", "e"] { selection.apply(:add(plain(name))) }
  for name in ["a", "b", "c", "d"] { selection.apply(:choose([name])) }
  selection
}

fn after(change: Edit) -> Selection {
  var selection = sample()
  selection.apply(change)
  selection
}

test "a move puts a picture next to its neighbor, and leaves the rest in order" {
  name = each("a", "b", "c", "d")
  neighbor = each("a", "b", "c", "d")
  if name == neighbor {
    expect after(:move(name, :before, neighbor)) fails Refusal.itself
    return
  }

  others = "abcd".replace(name, "")
  expect after(:move(name, :before, neighbor)).order.join("")
    == others.replace(neighbor, name + neighbor)
  expect after(:move(name, :after, neighbor)).order.join("")
    == others.replace(neighbor, neighbor + name)
}

test "a picture is chosen once, and stays on the table when it's dropped" {
  expect after(:choose(["e"])).order.join("") == "abcde"
  expect after(:choose(["a"])) fails Refusal.chosen
  expect after(:choose(["z"])) fails Refusal.missing
  expect after(:drop("b")).order.join("") == "acd" and after(:drop("b")).cards.has("b")
  expect after(:drop("e")) fails Refusal.unchosen
  expect after(:move("a", :after, "e")) fails Refusal.unchosen
}

test "each partner has an opinion of their own" {
  var selection = after(:judge("a", :partner1, :veto))
  selection.apply(:judge("a", :partner2, :favor))
  expect selection.cards["a"].is_vetoed() and selection.cards["a"].favors() == 1
  selection.apply(:judge("a", :partner1, :favor))
  expect not selection.cards["a"].is_vetoed() and selection.cards["a"].favors() == 2
}

test "a picture can't be removed while it's chosen, favored or vetoed" {
  expect after(:remove("e")).cards.keys().join("") == "abcd"
  expect after(:remove("a")) fails Refusal.chosen
  var selection = after(:judge("e", each(Partner.all), each(Opinion.favor, Opinion.veto)))
  expect selection.apply(:remove("e")) fails Refusal.judged
}

test "faces can be marked again, inside the picture" {
  face = Rect { x: 20, y: 10, width: 10, height: 10 }
  expect after(:mark("a", [face])).cards["a"].picture.faces == [face]
  expect after(:mark("a", [Rect { ..face, x: 21 }])) fails Refusal.faces
}

test "the table holds 2,000 pictures" {
  var selection = Selection()
  for number in 0..2_000 { selection.apply(:add(plain("{number}"))) }
  expect selection.apply(:add(plain("another"))) fails Refusal.full
}

// An earlier build could save this.
fn with_namesakes() -> Selection {
  Selection {
    cards: Map.of(
      [palace.typed, palace.from_mac],
      name => ("{name}", Card { picture: plain(name) }),
    ),
  }
}

test "two pictures with equivalent names each go by their exact spelling" {
  var selection = with_namesakes()
  (one, other) = each((palace.typed, palace.from_mac), (palace.from_mac, palace.typed))
  selection.apply(:choose([one, other]))
  selection.apply(:move(other, :before, one))
  selection.apply(:judge(one, :partner1, :veto))
  expect selection.order == [other, one]
  expect selection.cards[one].is_vetoed() and not selection.cards[other].is_vetoed()
}

test "a third spelling is missing while it could mean either of two pictures" {
  var selection = with_namesakes()
  expect selection.apply(:choose([palace.half_composed])) fails Refusal.missing
  expect selection.apply(:add(plain(palace.half_composed))) fails Refusal.exists

  selection.apply(:remove(palace.typed))
  expect selection.apply(:add(plain(palace.typed))) fails Refusal.exists
  selection.apply(:choose([each(palace.half_composed, palace.typed)]))
  expect selection.order == [palace.from_mac]
}

fn Selection.summary(self) -> Text {
  designs = @designs.map(design => " {design.template.name}:{design.names.join("")}")
  "{@order.join("")}{designs.join("")}"
}

// All five are chosen, and d and b are a design.
fn with_design() -> Selection {
  var selection = after(:choose(["e"]))
  selection.apply(:design("square+square", ["d", "b"]))
  selection
}

fn designed_after(change: Edit) -> Text {
  var selection = with_design()
  selection.apply(change)
  selection.summary()
}

test "a design gathers its pictures behind the first, and ends those that it takes from" {
  expect with_design().summary() == "acdbe square+square:db"
  expect designed_after(:design("bleed", ["c"])) == "acdbe square+square:db bleed:c"
  expect designed_after(:design("stack+square", ["d", "e", "a"])) == "cdeab stack+square:dea"
  expect designed_after(:design("square+square", ["a", "b"])) == "abcde square+square:ab"
}

test "a design moves as one, and nothing is moved into it" {
  member = each("d", "b")
  expect designed_after(:move(member, :before, "a")) == "dbace square+square:db"
  expect designed_after(:move(member, :after, "e")) == "acedb square+square:db"
  expect designed_after(:move("e", :before, member)) == "acedb square+square:db"
  expect designed_after(:move("a", :after, member)) == "cdbae square+square:db"
  expect designed_after(:move(member, each(Side.all), each("d", "b"))) fails Refusal.itself
}

test "a release, a drop or a veto of any of its pictures ends a design, and nothing else moves" {
  member = each("d", "b")
  expect designed_after(:release(member)) == "acdbe"
  expect designed_after(:drop(member)) == "acdbe".replace(member, "")
  expect designed_after(:judge(member, each(Partner.all), :veto)) == "acdbe"
  expect designed_after(:judge(member, :partner1, :favor)) == with_design().summary()
  expect designed_after(:judge("c", :partner1, :veto)) == with_design().summary()
}

test "new faces end a design only if that picture's own frame can't hold them" {
  var selection = after(:design("landscape+portrait", ["a", "b"]))
  faces: List<Rect> = [Rect { x: 0, y: 0, width: 30, height: 5 }]
  for name in ["a", "c"] { selection.apply(:mark(name, faces)) }
  expect selection.summary() == "abcd landscape+portrait:ab"
  selection.apply(:mark("b", faces))
  expect selection.summary() == "abcd"
  expect selection.apply(:design("landscape+portrait", ["a", "b"])) fails Refusal.unfit
}

test "a design needs its exact template, and different pictures that are chosen and not vetoed" {
  var selection = after(:judge("d", :partner2, :veto))
  (change, refusal): (Edit, Refusal) = each(
    (:design("blank", []), :syntax),
    (:design("square+square", ["a"]), :template),
    (:design("Bleed", ["a"]), :template),
    (:design("square+square", ["a", "z"]), :missing),
    (:design("square+square", ["a", "a"]), :itself),
    (:design("square+square", ["a", "e"]), :unchosen),
    (:design("square+square", ["a", "d"]), :vetoed),
    (:release("z"), :missing),
    (:release("a"), :undesigned),
    (:release("e"), :undesigned),
  )
  selection.apply(change) catch given {
    expect given == refusal
    return
  }

  panic("it was accepted")
}

test "two pictures with equivalent names can share a design" {
  var selection = with_namesakes()
  selection.apply(:choose([palace.typed, palace.from_mac]))
  selection.apply(:design("square+square", [palace.from_mac, palace.typed]))
  expect selection.order == [palace.from_mac, palace.typed]
}

// Chooses the pictures in this order. Each has the first letter of its name as its outfit.
fn dressed(order: Str) -> Selection {
  var selection = Selection()
  for name in order.words() {
    selection.apply(:add(Picture { ..plain(name), outfit: name[..1] }))
    selection.apply(:choose([name]))
  }

  selection
}

fn Selection.order_after_sort(self, outfits: Str) -> Text {
  var sorted = copy self
  sorted.apply(:sort(outfits.words().map(outfit => "{outfit}")))
  expect sorted.cards == @cards and sorted.designs == @designs
  sorted.order.join(" ")
}

test "a sort puts the named outfits first, and doesn't group the others" {
  selection = dressed("h2 g1 c1 h1 g2 c2 h3")
  expect selection.order_after_sort("g h c") == "g1 g2 h2 h1 h3 c1 c2"
  expect selection.order_after_sort("c") == "c1 c2 h2 g1 h1 g2 h3"
}

test "a sort needs different outfits, which chosen pictures have, even if they're vetoed" {
  var selection = dressed("h1 g1 c1")
  selection.apply(:drop("c1"))
  selection.apply(:judge("g1", :partner1, :veto))
  expect selection.order_after_sort("g") == "g1 h1"
  expect selection.order_after_sort("") fails Refusal.syntax
  expect selection.order_after_sort("g h g") fails Refusal.itself
  expect selection.order_after_sort(each("c", "G", "g s")) fails Refusal.outfit
  expect Selection().order_after_sort("g") fails Refusal.outfit
}

test "a design that mixes outfits is sorted whole, with its first picture" {
  var selection = dressed("g1 h1 c1 g2 h2 g3")
  selection.apply(:design("stack+square", ["h1", "c1", "g2"]))
  expect selection.order_after_sort("g h") == "g1 g3 h1 c1 g2 h2"
  expect selection.order_after_sort("h") == "h1 c1 g2 h2 g1 g3"
  expect selection.order_after_sort("c") == "g1 h1 c1 g2 h2 g3"
}

type Outfit = h | g | c | s

// Takes out the runs for each outfit in turn, by their first pictures.
fn slowly_sorted(runs: [List<Text>], outfits: [Text]) -> Text {
  named = outfits.flat_map(outfit => runs.filter(run => run[0][..1] == outfit))
  (named + runs.filter(run => not named.has(run))).map(run => run.join(" ")).join(" ")
}

test "a sort goes picture by picture unless that splits a design, and a second changes nothing" (
  pictures: [(Outfit, Bool)],
  asked: [Outfit],
) {
  names = List.filled_by(pictures.size, at => "{pictures[at].0.name}{at}")
  var runs = List<List<Text>>()
  for at, name in names {
    joins_design = pictures[at].1 and at > 0 and runs[runs.size - 1].size < 3
    if joins_design { runs[runs.size - 1].push(name) } else { runs.push([name]) }
  }

  var selection = dressed(names.join(" "))
  for run in runs.filter(run => run.size > 1) {
    selection.apply(:design(if run.size == 2 { "square+square" } else { "stack+square" }, run))
  }

  outfits = Set.of(asked.map(outfit => "{outfit.name}")).keys()
  if outfits.is_empty() or not asked.all(outfit => pictures.any(each => each.0 == outfit)) {
    expect selection.apply(:sort(outfits)) fails
    return
  }

  one_by_one = slowly_sorted(names.map(name => [name]), outfits)
  splits_none = runs.all(run => " {one_by_one} ".contains(" {run.join(" ")} "))
  expected = if splits_none { one_by_one } else { slowly_sorted(runs, outfits) }
  for _ in 0..2 {
    selection.apply(:sort(outfits))
    expect selection.order.join(" ") == expected
  }
}
