// Makes an edit. Sorts and designs have files of their own.
part of selection

pub fn Selection.apply(edit self, change: Edit) {
  claim every picture: Picture {
    if (old self).offers(picture)
        and every name in change.disturbed_pictures() { (old self).meaning(name) != picture.name } {
      @offers(picture)
    }
  }

  claim if succeeds {
    follows_edit(old self, change, self) and adds_no_namesake(old self, self)
  }

  claim if change is :judge(name, _, _) { succeeds == (old @cards).has((old self).meaning(name)) }
  claim if change is :add(_) | :remove(_) { @designs == old @designs }
  claim if change is :drop(name) { succeeds == (old @order).has((old self).meaning(name)) }
  claim if change is :mark(name, faces) {
    succeeds == takes_faces(old self, (old self).meaning(name), faces)
      and if has_faces(old self, (old self).meaning(name), faces) { identical(self, old self) }
  }

  claim if change is :sort(outfits) { succeeds == takes_sort(old self, outfits) }

  directory = @directory()
  match change {
    :add(picture) => @add(picture, directory)
    :mark(name, faces) => @mark(directory.name_for(name), faces)
    :remove(name) => @remove(directory.name_for(name))
    :choose(names) => for name in names.map(each => directory.name_for(each)) { @choose(name) }
    :drop(name) => @drop(directory.name_for(name))
    :move(name, side, neighbor) =>
      @move(directory.name_for(name), side, directory.name_for(neighbor))
    :judge(name, partner, opinion) => @judge(directory.name_for(name), partner, opinion)
    :design(template, names) => @design(template, names)
    :release(name) => @release(directory.name_for(name))
    :sort(outfits) => @sort(outfits)
  }
}

fn Selection.add(edit self, picture: Picture, directory: Directory) {
  if directory.has_equivalent(picture.name) { fail Refusal.exists }
  if @cards.size >= max_pictures { fail Refusal.full }
  @cards[picture.name] = Card { picture }
}

fn Selection.mark(edit self, name: Text, faces: List<Rect>) {
  spec are_new = not has_faces(old self, name, faces)
  claim succeeds == takes_faces(old self, name, faces)
  claim are_new or identical(self, old self)
  claim @order == old @order and every other: Text {
    @cards.get(other)
      == if succeeds and are_new and other == name and (old @cards).get(name) is some(was) {
        Card { ..was, picture: Picture { ..was.picture, faces } }
      } else {
        (old @cards).get(other)
      }
  }

  claim if succeeds and are_new {
    every design: Design {
      @designs.has(design) == ((old @designs).has(design) and has_safe_crop(name, design, self))
    }
  }

  edit card = @cards.get(name) else fail Refusal.missing
  if not are_valid_faces(faces, card.picture.width, card.picture.height) { fail Refusal.faces }
  if card.picture.has_just(faces) { return }
  picture = Picture { ..card.picture, faces }
  card.picture = picture
  @designs.retain(design => not design.is_spoiled_by(picture))
}

fn Selection.remove(edit self, name: Text) {
  claim @order == old @order and @designs == old @designs
  claim every other: Text {
    @cards.get(other) == if succeeds and other == name { none } else { (old @cards).get(other) }
  }

  claim if succeeds {
    not @order.has(name)
      and every partner: Partner { opinion_in(old self, partner, name) is :neutral }
  }

  card = @cards.get(name) else fail Refusal.missing

  // Otherwise anyone could clear a veto, by removing the picture and adding it again.
  if card.is_vetoed() or card.favors() > 0 { fail Refusal.judged }
  if @order.has(name) { fail Refusal.chosen }
  @cards.retain((each, _) => each != name)
}

fn Selection.choose(edit self, name: Str) {
  if not @cards.has(name) { fail Refusal.missing }
  if @order.has(name) { fail Refusal.chosen }
  @order.push(name)
}

fn Selection.drop(edit self, name: Str) {
  claim succeeds == (old @order).has(name) and identical(@cards, old @cards)
  claim @order == (old @order).filter(each => each != name)
  claim if succeeds { is_released(old @designs, name, @designs) }

  at = @position(name)
  @end_design(name)
  _ = @order.remove(at)
}

fn Selection.move(edit self, name: Str, side: Side, neighbor: Str) {
  claim identical(@cards, old @cards) and @designs == old @designs
  claim every each: Text { @order.has(each) == (old @order).has(each) }
  claim if succeeds {
    is_moved(old @order, (old self).group_of(name), side, (old self).group_of(neighbor), @order)
  }

  _ = (@position(name), @position(neighbor))  // Both have to be chosen.
  names = @group_of(name)
  if names.has(neighbor) { fail Refusal.itself }
  @order = moved(@order, names, side, @group_of(neighbor))
}

fn Selection.judge(edit self, name: Text, partner: Partner, opinion: Opinion) {
  claim succeeds == (old @cards).has(name) and @order == old @order
  claim every other: Text {
    @cards.get(other)
      == if other == name and (old @cards).get(name) is some(was) {
        if partner is :partner1 {
          Card { ..was, partner1: opinion }
        } else {
          Card { ..was, partner2: opinion }
        }
      } else {
        (old @cards).get(other)
      }
  }

  claim if opinion is :veto {
    is_released(old @designs, name, @designs)
  } else {
    @designs == old @designs
  }

  if opinion is :veto { @end_design(name) }
  edit card = @cards.get(name) else fail Refusal.missing
  match partner {
    :partner1 => card.partner1 = opinion
    :partner2 => card.partner2 = opinion
  }
}

fn Selection.position(self, name: Str) -> Size {
  if not @cards.has(name) { fail Refusal.missing }
  @order.find(name) else fail Refusal.unchosen
}
