import ../samples { palace }

fn Selection.summary(self) -> Text {
  designs = @designs.map(design => " {design.template.name}:{design.names.join("")}")
  "{@order.join("")}{designs.join("")}"
}

// All five are chosen, and d and b are a design.
fn with_design() -> Selection {
  var selection = after(:choose(["e"]))
  selection.apply(:design("square+square", ["d", "b"]))
  selection
}

fn designed_after(change: Edit) -> Text {
  var selection = with_design()
  selection.apply(change)
  selection.summary()
}

test "a design gathers its pictures behind the first, and ends those that it takes from" {
  expect with_design().summary() == "acdbe square+square:db"
  expect designed_after(:design("bleed", ["c"])) == "acdbe square+square:db bleed:c"
  expect designed_after(:design("stack+square", ["d", "e", "a"])) == "cdeab stack+square:dea"
  expect designed_after(:design("square+square", ["a", "b"])) == "abcde square+square:ab"
}

test "a design moves as one, and nothing is moved into it" {
  member = each("d", "b")
  expect designed_after(:move(member, :before, "a")) == "dbace square+square:db"
  expect designed_after(:move(member, :after, "e")) == "acedb square+square:db"
  expect designed_after(:move("e", :before, member)) == "acedb square+square:db"
  expect designed_after(:move("a", :after, member)) == "cdbae square+square:db"
  expect designed_after(:move(member, each(Side.all), each("d", "b"))) fails Refusal.itself
}

test "a release, a drop or a veto of any of its pictures ends a design, and nothing else moves" {
  member = each("d", "b")
  expect designed_after(:release(member)) == "acdbe"
  expect designed_after(:drop(member)) == "acdbe".replace(member, "")
  expect designed_after(:judge(member, each(Partner.all), :veto)) == "acdbe"
  expect designed_after(:judge(member, :partner1, :favor)) == with_design().summary()
  expect designed_after(:judge("c", :partner1, :veto)) == with_design().summary()
}

test "new faces end a design only if that picture's own frame can't hold them" {
  var selection = after(:design("landscape+portrait", ["a", "b"]))
  faces: List<Rect> = [Rect { x: 0, y: 0, width: 30, height: 5 }]
  for name in ["a", "c"] { selection.apply(:mark(name, faces)) }
  expect selection.summary() == "abcd landscape+portrait:ab"
  selection.apply(:mark("b", faces))
  expect selection.summary() == "abcd"
  expect selection.apply(:design("landscape+portrait", ["a", "b"])) fails Refusal.unfit
}

test "a design needs its exact template, and different pictures that are chosen and not vetoed" {
  var selection = after(:judge("d", :partner2, :veto))
  (change, refusal): (Edit, Refusal) = each(
    (:design("blank", []), :syntax),
    (:design("square+square", ["a"]), :template),
    (:design("Bleed", ["a"]), :template),
    (:design("square+square", ["a", "z"]), :missing),
    (:design("square+square", ["a", "a"]), :itself),
    (:design("square+square", ["a", "e"]), :unchosen),
    (:design("square+square", ["a", "d"]), :vetoed),
    (:release("z"), :missing),
    (:release("a"), :undesigned),
    (:release("e"), :undesigned),
  )
  selection.apply(change) catch given {
    expect given == refusal
    return
  }

  panic("it was accepted")
}

test "two pictures with equivalent names can share a design" {
  var selection = with_namesakes()
  selection.apply(:choose([palace.typed, palace.from_mac]))
  selection.apply(:design("square+square", [palace.from_mac, palace.typed]))
  expect selection.order == [palace.from_mac, palace.typed]
}
