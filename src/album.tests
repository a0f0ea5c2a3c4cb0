import ./samples { sample, Shot }

// An album with a chosen picture for each letter of `names`.
fn album_of(names: Str, shot: Shot = :portrait) -> Album {
  var album = Album()
  for name in names.chars { album.add_chosen("{name}", shot) }
  album
}

fn Album.add_chosen(edit self, name: Str, shot: Shot) {
  @apply(:select(:add(sample(name, shot))))
  @apply(:select(:choose(name)))
}

// The pictures on each spread, as in "abc|de".
fn Album.outline(self) -> Text {
  @spreads.map(spread => spread.layout.placements.map(each => each.picture.name).join("")).join("|")
}

test "a move reflows the spreads that it touches, and the others keep their versions" {
  var album = album_of("abcdefghi")
  expect album.outline() == "abc|def|ghi"
  first = album.spreads[0]

  album.apply(:select(:move("i", :before, "d")))
  expect album.outline() == "abc|ide|fgh"
  expect album.spreads.map(spread => spread.version) == [first.version, 19, 19]
}

test "a vetoed picture leaves the spreads, and returns to its place when the veto is lifted" {
  var album = album_of("abc")
  album.apply(:select(:judge("b", :partner2, :veto)))
  album.apply(:select(:judge("b", :partner1, :favor)))
  expect album.outline() == "ac"
  album.apply(:select(:judge("b", :partner2, :neutral)))
  expect album.outline() == "abc"
}

test "a page limit packs the pictures tighter" {
  var album = album_of("abcdefgh", :square)
  expect album.spreads.size > 1
  album.apply(:limit(1))
  expect album.outline() == "abcdefgh" and album.spreads[0].layout.template == "grid+grid"
}

test "a face that's marked later moves the crop out of its way" {
  var album = album_of("a", :landscape)
  expect album.spreads[0].layout.template != "blank+landscape"
  album.apply(:select(:mark("a", sample("a", :close_up).faces)))
  expect album.spreads[0].layout.template == "blank+landscape"
}
