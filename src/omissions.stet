// Works out which pictures are missing from the spreads, and why.
import ./album { Album }
import ./selection { Card }
import ./spread { appearances }
import ./templates

pub table Reason | explanation: Str {
  unchosen       | "it isn't among the chosen"
  vetoed         | "the other partner vetoed it"
  faces          | "every frame would cut a face or put one in the fold"
  room           | "the page limit leaves no room for it"
}

pub data Omission { name: Text, reason: Reason }

// The picture is on the table but not on a spread, and the reason is true.
spec fn is_truthful(omission: Omission, album: Album) -> Bool {
  appearances(album.spreads, omission.name) == 0
    and album.selection.cards.get(omission.name) is some(card)
    and is_true_of(card, album.selection.order.has(omission.name), omission.reason)
}

// `room` is what's left when nothing else is wrong with the picture. That no layout has room for it
// is part of Album.is_laid_out.
spec fn is_true_of(card: Card, is_chosen: Bool, reason: Reason) -> Bool {
  has_veto = card.partner1 is :veto or card.partner2 is :veto
  match reason {
    :unchosen => not is_chosen
    :vetoed => is_chosen and has_veto
    :faces => is_chosen and not has_veto and not templates.suits_some_frame(card.picture)
    :room => is_chosen and not has_veto and templates.suits_some_frame(card.picture)
  }
}

// The chosen pictures that aren't on a spread, in their order.
pub fn unplaced(album: Album) -> List<Omission> {
  // Every chosen picture is either printed once or listed once.
  claim every name in album.selection.order {
    appearances(album.spreads, name) + result.count(each => each.name == name) == 1
  }

  claim every each in result {
    album.selection.order.has(each.name) and is_truthful(each, album)
  }

  placed = placed_names(album)
  var omissions = List<Omission>()
  for at, name in album.selection.order {
    invariant every other: Text {
      omissions.count(each => each.name == other)
        == if placed.has(other) {
          0
        } else {
          album.selection.order[..at].count(each => each == other)
        }
    }

    if not placed.has(name) {
      omissions.push(Omission { name, reason: why_unplaced(album.selection.cards[name]) })
    }
  }

  omissions
}

// The favorites that aren't on a spread, whether or not they're chosen.
pub fn missing_favorites(album: Album) -> List<Omission> {
  claim every name, card in album.selection.cards {
    is_favorite = card.partner1 is :favor or card.partner2 is :favor
    result.any(each => each.name == name) == (is_favorite and appearances(album.spreads, name) == 0)
  }

  claim every each in result { is_truthful(each, album) }

  placed = placed_names(album)
  var omissions = List<Omission>()
  for name, card in album.selection.cards {
    invariant every each in omissions {
      album.selection.cards.get(each.name) is some(listed)
        and (listed.partner1 is :favor or listed.partner2 is :favor)
    }

    if card.favors() > 0 and not placed.has(name) {
      reason = if album.selection.order.has(name) { why_unplaced(card) } else { Reason.unchosen }
      omissions.push(Omission { name, reason })
    }
  }

  omissions
}

fn placed_names(album: Album) -> Set<Text> {
  claim every name: Text { result.has(name) == (appearances(album.spreads, name) > 0) }

  var names = Set<Text>()
  for spread in album.spreads {
    for placement in spread.layout.placements { names.add(placement.picture.name) }
  }

  names
}

fn why_unplaced(card: Card) -> Reason {
  claim is_true_of(card, true, result)

  if card.is_vetoed() {
    :vetoed
  } else if templates.has_frame_for(card.picture) {
    :room
  } else {
    :faces
  }
}
