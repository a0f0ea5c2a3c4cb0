// The pictures on the table, what the partners think of each, the order of the chosen ones, and
// the designs that have been made of them.
part selection/designs, selection/edits, selection/sorts

import server/store
import ./design { Design }
import ./geometry { Rect }
import ./moving { are_apart, are_together, is_moved, is_sorted, moved }
import ./people { Partner }
import ./picture { are_valid_faces, Picture }
import ./promises {
  adds_no_namesake, asked_group, asked_turn, follows_edit, has_asked_designs, has_asked_order,
  has_faces, has_safe_crop, is_made, opinion_in, takes_faces, takes_sort,
}
import ./refusal { Refusal }
import ./spelling { Directory }
import ./templates

pub const max_pictures = 2_000

pub type Opinion = neutral | favor | veto

pub data Card { picture: Picture, partner1: Opinion = :neutral, partner2: Opinion = :neutral }

pub fn Card.is_vetoed(self) -> Bool { @partner1 is :veto or @partner2 is :veto }

// How many of the partners favor the picture.
pub fn Card.favors(self) -> Int { Int(@partner1 is :favor) + Int(@partner2 is :favor) }

// A move names a neighbor and not a position, so it means the same after someone else's edit.
pub type Side = before | after

// An edit has its names as the sender spelled them.
pub type Edit =
  | add(Picture)
  | mark(name: Text, faces: List<Rect>)
  | remove(name: Text)
  | choose(names: List<Text>)
  | drop(name: Text)
  | move(name: Text, side: Side, neighbor: Text)
  | judge(name: Text, partner: Partner, opinion: Opinion)
  | design(template: Text, names: List<Text>)
  | release(name: Text)
  | sort(outfits: List<Text>)

// The pictures that this edit can't be made to while they're on a locked spread.
pub fn Edit.disturbed_pictures(self) -> List<Text> {
  match self {
    :mark(name, _) | :drop(name) | :move(name, _, _) | :judge(name, _, :veto) | :release(name) => [
      name,
    ]
    :design(_, names) => names
    :add(_) | :remove(_) | :choose(_) | :judge(_, _, :favor | :neutral) | :sort(_) => []
  }
}

// One that was saved by an earlier build may have pictures whose names are equivalent.
pub type Selection {
  pub readonly cards: Map<Text, Card> = Map(),  // by the picture's name, as it was added
  pub readonly order: List<Text> = [],          // the chosen pictures' names
  pub readonly designs: List<Design> = [],
}
  claim every name, card in @cards { card.picture.name == name }
  // allow(slow-guard): only the store reads a Selection, which has at most 2,000 pictures.
  claim every name in @order { @cards.has(name) and @order.count(each => each == name) == 1 }
  // allow(slow-guard): as above.
  claim every design in @designs {
    are_together(@order, design.names) and every name in design.names {
      @order.has(name) and @cards.get(name) is some(card) and not card.is_vetoed()
    }
  }
  // No picture is in two designs, or twice in one.
  // allow(slow-guard): as above.
  claim every design in @designs {
    every name in design.names {
      design.names.count(each => each == name) == 1
        and every other in @designs { not other.names.has(name) or other == design }
    }
  }

pub Selection is store.Row

pub fn Selection.new() -> Selection { Selection {} }

// The picture may be on a spread: it's chosen, neither partner vetoes it, and its faces are the
// ones that were marked last.
pub spec fn Selection.offers(self, picture: Picture) -> Bool {
  @order.has(picture.name)
    and @cards.get(picture.name) is some(card)
    and card.picture == picture
    and card.partner1 is not :veto
    and card.partner2 is not :veto
}

pub spec fn Selection.meaning(self, spelled: Text) -> Text {
  spelling.meaning(spelled, @cards.keys())
}

pub fn Selection.directory(self) -> Directory { Directory(@cards.keys()) }

// The picture has just these faces already.
pub fn Selection.is_marked_with(self, spelled: Text, faces: [Rect]) -> Bool {
  claim result == has_faces(self, @meaning(spelled), faces)

  // A directory goes through every name on the table, and an exact spelling needs none.
  name = if @cards.has(spelled) { spelled } else { @directory().name_for(spelled) }
  @cards.get(name) is some(card) and card.picture.has_just(faces)
}

// The pictures that these spellings mean, which have to be different ones.
pub fn Selection.pictures_named(self, names: [Text]) -> List<Picture> {
  claim if succeeds {
    result.size == names.size
      and every at, picture in result { @cards.get(@meaning(names[at]))?.picture == picture }
      and every at, picture in result {
        every earlier in result[..at] { earlier.name != picture.name }
      }
  }

  directory = @directory()
  var pictures = List<Picture>()
  for name in names {
    card = @cards.get(directory.name_for(name)) else fail Refusal.missing
    if pictures.any(each => each.name == card.picture.name) { fail Refusal.itself }
    pictures.push(card.picture)
  }

  pictures
}
