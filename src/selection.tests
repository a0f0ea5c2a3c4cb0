import ./samples { palace }

fn plain(name: Str) -> Picture {
  Picture { name, width: 30, height: 20, outfit: "suit", faces: [] }
}

// a, b, c and d are chosen in that order, and e isn't.
fn sample() -> Selection {
  var selection = Selection()
  for name in ["a", "b", "c", "d", "e"] { selection.apply(:add(plain(name))) }
  for name in ["a", "b", "c", "d"] { selection.apply(:choose([name])) }
  selection
}

fn after(change: Edit) -> Selection {
  var selection = sample()
  selection.apply(change)
  selection
}

// An earlier build could save this.
fn with_namesakes() -> Selection {
  Selection {
    cards: Map.of(
      [palace.typed, palace.from_mac],
      name => ("{name}", Card { picture: plain(name) }),
    ),
  }
}

test "a move puts a picture next to its neighbor, and leaves the rest in order" {
  name = each("a", "b", "c", "d")
  neighbor = each("a", "b", "c", "d")
  if name == neighbor {
    expect after(:move(name, :before, neighbor)) fails Refusal.itself
    return
  }

  others = "abcd".replace(name, "")
  expect after(:move(name, :before, neighbor)).order.join("")
    == others.replace(neighbor, name + neighbor)
  expect after(:move(name, :after, neighbor)).order.join("")
    == others.replace(neighbor, neighbor + name)
}

test "a picture is chosen once, and stays on the table when it's dropped" {
  expect after(:choose(["e"])).order.join("") == "abcde"
  expect after(:choose(["a"])) fails Refusal.chosen
  expect after(:choose(["z"])) fails Refusal.missing
  expect after(:drop("b")).order.join("") == "acd" and after(:drop("b")).cards.has("b")
  expect after(:drop("e")) fails Refusal.unchosen
  expect after(:move("a", :after, "e")) fails Refusal.unchosen
}

test "each partner has an opinion of their own" {
  var selection = after(:judge("a", :partner1, :veto))
  selection.apply(:judge("a", :partner2, :favor))
  expect selection.cards["a"].is_vetoed() and selection.cards["a"].favors() == 1
  selection.apply(:judge("a", :partner1, :favor))
  expect not selection.cards["a"].is_vetoed() and selection.cards["a"].favors() == 2
}

test "a picture can't be removed while it's chosen, favored or vetoed" {
  expect after(:remove("e")).cards.keys().join("") == "abcd"
  expect after(:remove("a")) fails Refusal.chosen
  var selection = after(:judge("e", each(Partner.all), each(Opinion.favor, Opinion.veto)))
  expect selection.apply(:remove("e")) fails Refusal.judged
}

test "faces can be marked again, inside the picture" {
  face = Rect { x: 20, y: 10, width: 10, height: 10 }
  expect after(:mark("a", [face])).cards["a"].picture.faces == [face]
  expect after(:mark("a", [Rect { ..face, x: 21 }])) fails Refusal.faces
}

test "the table holds 2,000 pictures" {
  var selection = Selection()
  for number in 0..2_000 { selection.apply(:add(plain("{number}"))) }
  expect selection.apply(:add(plain("another"))) fails Refusal.full
}

test "two pictures with equivalent names each go by their exact spelling" {
  var selection = with_namesakes()
  (one, other) = each((palace.typed, palace.from_mac), (palace.from_mac, palace.typed))
  selection.apply(:choose([one, other]))
  selection.apply(:move(other, :before, one))
  selection.apply(:judge(one, :partner1, :veto))
  expect selection.order == [other, one]
  expect selection.cards[one].is_vetoed() and not selection.cards[other].is_vetoed()
}

test "a third spelling is missing while it could mean either of two pictures" {
  var selection = with_namesakes()
  expect selection.apply(:choose([palace.half_composed])) fails Refusal.missing
  expect selection.apply(:add(plain(palace.half_composed))) fails Refusal.exists

  selection.apply(:remove(palace.typed))
  expect selection.apply(:add(plain(palace.typed))) fails Refusal.exists
  selection.apply(:choose([each(palace.half_composed, palace.typed)]))
  expect selection.order == [palace.from_mac]
}
