// Helpers for the tests that work on an album directly, with no server.
import ./album { Album, SpreadLimit }
import ./people { Partner }
import ./picture { Picture }
import ./spread { Spread }

// The pictures are all chosen, in this order.
pub fn album_of(pictures: [Picture], limit: SpreadLimit? = none) -> Album {
  var album = Album()
  if limit is some(spread_count) { album.apply(:limit(spread_count)) }
  for picture in pictures { add_chosen(edit album, picture) }
  album
}

pub fn add_chosen(edit album: Album, picture: Picture) {
  album.apply(:select(:add(picture)))
  album.apply(:select(:choose([picture.name])))
}

pub fn approve(edit album: Album, partner: Partner, number: Int) {
  album.apply(:approve(partner, number, album.spreads[number - 1].version))
}

pub fn approve_all(edit album: Album, partner: Partner) {
  for number in 1..=album.spreads.size { approve(edit album, partner, number) }
}

pub fn lock(edit album: Album, number: Int) {
  for partner in Partner.all { approve(edit album, partner, number) }
}

pub fn names_on(spreads: [Spread]) -> List<Text> {
  spreads.flat_map(spread => spread.layout.placements.map(each => "{each.picture.name}"))
}

// The pictures on each spread, as in "abc|de".
pub fn outline(album: Album) -> Text {
  album.spreads.map(spread => names_on([spread]).join("")).join("|")
}

pub fn approver_count(spread: Spread) -> Int {
  Int(spread.partner1_approves) + Int(spread.partner2_approves)
}
