// Works out which pictures are missing from the spreads, and why.
import ./album { Album }
import ./picture { Picture }
import ./placement { find_crop }
import ./selection { Card }
import ./spread { appearances }
import ./templates

pub table Reason | explanation: Str {
  unchosen       | "it isn't among the chosen"
  vetoed         | "the other partner vetoed it"
  faces          | "every frame would cut a face or put one in the fold"
  room           | "the page limit leaves no room for it"
}

pub data Omission { name: Text, reason: Reason }

// The chosen pictures that aren't on a spread, in their order.
pub fn unplaced(album: Album) -> List<Omission> {
  // Every chosen picture is either printed once or listed once.
  claim every name in album.selection.order {
    appearances(album.spreads, name) + result.count(each => each.name == name) == 1
  }

  placed = placed_names(album)
  var omissions = List<Omission>()
  for at, name in album.selection.order {
    invariant every other: Text {
      omissions.count(each => each.name == other)
        == if placed.has(other) {
          0
        } else {
          album.selection.order[..at].count(each => each == other)
        }
    }

    if not placed.has(name) {
      omissions.push(Omission { name, reason: why_unplaced(album.selection.cards[name]) })
    }
  }

  omissions
}

// The favorites that aren't on a spread, whether or not they're chosen.
pub fn missing_favorites(album: Album) -> List<Omission> {
  claim every name, card in album.selection.cards {
    is_favorite = card.partner1 is :favor or card.partner2 is :favor
    result.any(each => each.name == name) == (is_favorite and appearances(album.spreads, name) == 0)
  }

  placed = placed_names(album)
  var omissions = List<Omission>()
  for name, card in album.selection.cards {
    if card.hearts() > 0 and not placed.has(name) {
      reason = if album.selection.order.has(name) { why_unplaced(card) } else { Reason.unchosen }
      omissions.push(Omission { name, reason })
    }
  }

  omissions
}

fn placed_names(album: Album) -> Set<Text> {
  claim every name: Text { result.has(name) == (appearances(album.spreads, name) > 0) }

  var names = Set<Text>()
  for spread in album.spreads {
    for placement in spread.layout.placements { names.add(placement.picture.name) }
  }

  names
}

fn why_unplaced(card: Card) -> Reason {
  if card.is_vetoed() { :vetoed } else if suits_a_frame(card.picture) { :room } else { :faces }
}

// A picture that suits any frame suits one that has a template to itself.
fn suits_a_frame(picture: Picture) -> Bool {
  templates.all.any(
    template => template.frames is [frame] and find_crop(picture, frame) is not none
  )
}
