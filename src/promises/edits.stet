// What each edit asks of the pictures, the opinions and the order.
part of promises

// `after` is `before` with just this edit made.
pub spec fn follows_edit(before: Selection, change: Edit, after: Selection) -> Bool {
  has_asked_order(before, change, after.order)
    and has_asked_designs(before, change, after)
    and every name: Text {
      has_asked_picture(name, before, change, after.cards.get(name)?.picture)
        and every partner: Partner {
          opinion_in(after, partner, name) == match change {
            :judge(judged, judge, opinion) if before.meaning(judged) == name and judge == partner =>
              opinion
            else => opinion_in(before, partner, name)
          }
        }
    }
}

pub spec fn has_asked_order(before: Selection, change: Edit, after: [Text]) -> Bool {
  match change {
    :choose(names) => after == before.order + names.map(name => before.meaning(name))
    :drop(name) => after == before.order.filter(each => each != before.meaning(name))
    :move(name, side, neighbor) => is_moved(
      before.order,
      asked_group(before, before.meaning(name)),
      side,
      asked_group(before, before.meaning(neighbor)),
      after,
    )
    :design(_, spelled) => {
      names = spelled.map(name => before.meaning(name))
      names.size > 0 and is_moved(before.order, names[1..], :after, names[..1], after)
    }
    :sort(outfits) => is_sorted(before.order, name => asked_turn(before, name, outfits), after)
    :add(_) | :mark(_, _) | :remove(_) | :judge(_, _, _) | :release(_) => after == before.order
  }
}

// A picture has the size and the faces that it was last given, which are what a crop goes by.
spec fn has_asked_picture(name: Text, selection: Selection, change: Edit, after: Picture?) -> Bool {
  before = selection.cards.get(name)?.picture
  match change {
    :add(picture) if picture.name == name => before is none and after == picture
    :mark(marked, faces) if selection.meaning(marked) == name => {
      before is some(was)
        and after is some(now)
        and now.width == was.width
        and now.height == was.height
        and now.outfit == was.outfit
        and now.faces == if are_same_faces(was.faces, faces) { was.faces } else { faces }
    }
    :remove(removed) if selection.meaning(removed) == name => after is none
    else => after == before
  }
}

pub spec fn takes_faces(selection: Selection, name: Text, faces: [Rect]) -> Bool {
  selection.cards.get(name) is some(card) and faces.size <= 50 and every face in faces {
    face.x + face.width <= card.picture.width and face.y + face.height <= card.picture.height
  }
}

pub spec fn has_faces(selection: Selection, name: Text, faces: [Rect]) -> Bool {
  selection.cards.get(name) is some(card) and are_same_faces(card.picture.faces, faces)
}

// No picture has come to the table under a name that's equivalent to another one there.
pub spec fn adds_no_namesake(before: Selection, after: Selection) -> Bool {
  every name, _ in after.cards {
    before.cards.has(name)
      or every other, _ in after.cards { other == name or not are_equivalent(other, name) }
  }
}
