import ./arranging { album_of }
import ./samples { numbered, sample, Shot }

// A book of one spread, with more chosen than it can hold. partner1 favors every picture but
// "plain".
fn crowded() -> Album {
  var album = Album()
  album.apply(:limit(1))
  for (name, shot) in [
    ("placed", Shot.long_group),
    ("squeezed", Shot.long_group),
    ("party", Shot.whole_party),
    ("disputed", Shot.portrait),
    ("plain", Shot.portrait),
    ("spare", Shot.portrait),
  ] {
    album.apply(:select(:add(sample(name, shot))))
    if name != "spare" { album.apply(:select(:choose([name]))) }
    if name != "plain" { album.apply(:select(:judge(name, :partner1, :favor))) }
  }

  album.apply(:select(:judge("disputed", :partner2, :veto)))
  album
}

fn describe(omissions: [Omission]) -> Text {
  omissions.map(each => "{each.name}:{each.reason.name}").join(" ")
}

expect describe(unplaced(crowded())) == "squeezed:room party:faces disputed:vetoed plain:room"

expect describe(missing_favorites(crowded()))
  == "squeezed:room party:faces disputed:vetoed spare:unchosen"

test "with enough pages, nothing is left out for want of room" (shots: [Shot]) {
  album = album_of(numbered(shots.first_items(12)))
  expect unplaced(album).all(each => each.reason is :faces)
  expect unplaced(album).size == shots.first_items(12).count(shot => shot is :whole_party)
}
