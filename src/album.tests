import ./arranging { add_chosen, album_of, approve, lock, outline }
import ./samples { lettered, sample }

// "abc|def|ghi", where "def" is locked.
fn with_middle_locked() -> Album {
  var album = album_of(lettered("abcdefghi"))
  lock(edit album, 2)
  album
}

test "a move reflows the spreads that it touches, and the others keep their versions" {
  var album = album_of(lettered("abcdefghi"))
  expect outline(album) == "abc|def|ghi"
  first = album.spreads[0]

  album.apply(:select(:move("i", :before, "d")))
  expect outline(album) == "abc|ide|fgh"
  expect album.spreads.map(spread => spread.version) == [first.version, 19, 19]
}

test "a vetoed picture leaves the spreads, and returns to its place when the veto is lifted" {
  var album = album_of(lettered("abc"))
  album.apply(:select(:judge("b", :partner2, :veto)))
  album.apply(:select(:judge("b", :partner1, :favor)))
  expect outline(album) == "ac"
  album.apply(:select(:judge("b", :partner2, :neutral)))
  expect outline(album) == "abc"
}

test "pictures that are chosen together go in together, or not at all" {
  var album = album_of(lettered("a"))
  for name in ["b", "c"] { album.apply(:select(:add(sample(name, :portrait)))) }
  expect album.apply(:select(:choose(["c", "b", "c"]))) fails Refusal.chosen
  expect album.selection.order == ["a"]
  album.apply(:select(:choose(["c", "b"])))
  expect outline(album) == "acb"
}

test "a page limit packs the pictures tighter" {
  var album = album_of(lettered("abcdefgh", :square))
  expect album.spreads.size > 1
  album.apply(:limit(1))
  expect outline(album) == "abcdefgh" and album.spreads[0].layout.template == "grid+grid"
}

test "a face that's marked later moves the crop out of its way" {
  var album = album_of(lettered("a", :landscape))
  for partner in Partner.all { album.apply(:select(:judge("a", partner, :favor))) }
  expect album.spreads[0].layout.template == "bleed"
  album.apply(:select(:mark("a", sample("a", :close_up).faces)))
  expect album.spreads[0].layout.template == "blank+landscape"
}

test "pictures stay on their side of a locked spread while they can, and then flow past it" {
  var album = with_middle_locked()
  locked = album.spreads[1]
  album.apply(:select(:move("g", :before, "a")))
  expect outline(album) == "gabc|def|hi"

  // This one needs a whole spread.
  add_chosen(edit album, sample("x", :long_group))
  album.apply(:select(:move("x", :before, "g")))
  expect outline(album) == "x|def|gab|chi"
  expect album.spreads[1] == locked
}

test "a locked spread keeps its pages, even with nothing left to go ahead of it" {
  var album = with_middle_locked()
  for name in ["a", "b", "c"] { album.apply(:select(:drop(name))) }
  expect outline(album) == "g|def|hi"
  for name in ["g", "h", "i"] { album.apply(:select(:drop(name))) }
  expect outline(album) == "|def"
  expect approve(edit album, :partner1, 1) fails Refusal.blank

  album.apply(:withdraw(each(Partner.all), 2))
  expect outline(album) == "def"
}

test "an edit that would change a locked spread is refused until a partner withdraws" {
  var album = with_middle_locked()
  command = each(
    Command.select(:drop("e")),
    Command.select(:move("e", :before, "a")),
    Command.select(:judge("e", :partner1, :veto)),
    Command.select(:mark("e", [])),
    Command.select(:design("portrait+portrait", ["a", "e"])),
    Command.limit(1),
  )
  expect album.apply(command) fails Refusal.locked
  expect album == with_middle_locked()

  album.apply(:withdraw(:partner2, 2))
  album.apply(command)
}

test "a picture on a locked spread can still be favored, or be a move's neighbor" {
  var album = with_middle_locked()
  album.apply(:select(:judge("e", :partner1, :favor)))
  album.apply(:select(:move("a", :after, "e")))
  expect outline(album) == "bc|def|aghi"
}

test "one partner's approval lasts until the spread changes" {
  var album = album_of(lettered("abcdef"))
  for number in [1, 2] { approve(edit album, :partner1, number) }
  seen = album.spreads[1].version
  album.apply(:select(:move("f", :before, "d")))
  expect album.spreads.map(spread => spread.partner1_approves) == [true, false]
  expect album.apply(:approve(:partner2, 2, seen)) fails Refusal.stale
}

test "a partner can only withdraw their own approval, of a spread that exists" {
  var album = album_of(lettered("abc"))
  approve(edit album, :partner1, 1)
  expect album.apply(:withdraw(:partner2, 1)) fails Refusal.unapproved
  expect album.apply(:withdraw(:partner1, each(Int.min_value(), 0, 2))) fails Refusal.spread
}

test "a withdrawal leaves the other partner's approval" {
  var album = with_middle_locked()
  leaver = each(Partner.all)
  album.apply(:withdraw(leaver, 2))
  expect album.spreads[1].partner1_approves == (leaver is :partner2)
  expect album.spreads[1].partner2_approves == (leaver is :partner1)
}
