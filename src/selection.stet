// The pictures on the table, what the partners think of each, the order of the chosen ones, and
// the designs that have been made of them.
import server/store
import ./design { Design }
import ./geometry { Rect }
import ./moving { are_apart, are_together, is_moved, is_sorted, moved }
import ./people { Partner }
import ./picture { are_valid_faces, Picture }
import ./promises {
  adds_no_namesake, asked_group, asked_turn, follows_edit, has_asked_designs, has_asked_order,
  has_faces, has_safe_crop, is_made, takes_faces, takes_sort,
}
import ./refusal { Refusal }
import ./spelling { Directory }
import ./templates

pub const max_pictures = 2_000

pub type Opinion = neutral | favor | veto

pub data Card { picture: Picture, partner1: Opinion = :neutral, partner2: Opinion = :neutral }

pub fn Card.is_vetoed(self) -> Bool { @partner1 is :veto or @partner2 is :veto }

pub fn Card.opinion_of(self, partner: Partner) -> Opinion {
  match partner {
    :partner1 => @partner1
    :partner2 => @partner2
  }
}

// How many of the partners favor the picture.
pub fn Card.favors(self) -> Int { Int(@partner1 is :favor) + Int(@partner2 is :favor) }

// A move names a neighbor and not a position, so it means the same after someone else's edit.
pub type Side = before | after

// An edit has its names as the sender spelled them.
pub type Edit =
  | add(Picture)
  | mark(name: Text, faces: List<Rect>)
  | remove(name: Text)
  | choose(names: List<Text>)
  | drop(name: Text)
  | move(name: Text, side: Side, neighbor: Text)
  | judge(name: Text, partner: Partner, opinion: Opinion)
  | design(template: Text, names: List<Text>)
  | release(name: Text)
  | sort(outfits: List<Text>)

// The pictures that this edit can't be made to while they're on a locked spread.
pub fn Edit.disturbed_pictures(self) -> List<Text> {
  match self {
    :mark(name, _) | :drop(name) | :move(name, _, _) | :judge(name, _, :veto) | :release(name) => [
      name,
    ]
    :design(_, names) => names
    :add(_) | :remove(_) | :choose(_) | :judge(_, _, :favor | :neutral) | :sort(_) => []
  }
}

// One that was saved by an earlier build may have pictures whose names are equivalent.
pub type Selection {
  pub readonly cards: Map<Text, Card> = Map(),  // by the picture's name, as it was added
  pub readonly order: List<Text> = [],          // the chosen pictures' names
  pub readonly designs: List<Design> = [],
}
  claim every name, card in @cards { card.picture.name == name }
  // allow(slow-guard): only the store reads a Selection, which has at most 2,000 pictures.
  claim every name in @order { @cards.has(name) and @order.count(each => each == name) == 1 }
  // allow(slow-guard): as above.
  claim every design in @designs {
    are_together(@order, design.names) and every name in design.names {
      @order.has(name) and @cards.get(name) is some(card) and not card.is_vetoed()
    }
  }
  // No picture is in two designs, or twice in one.
  // allow(slow-guard): as above.
  claim every design in @designs {
    every name in design.names {
      design.names.count(each => each == name) == 1
        and every other in @designs { not other.names.has(name) or other == design }
    }
  }

pub Selection is store.Row

// The picture may be on a spread: it's chosen, neither partner vetoes it, and its faces are the
// ones that were marked last.
pub spec fn Selection.offers(self, picture: Picture) -> Bool {
  @order.has(picture.name)
    and @cards.get(picture.name) is some(card)
    and card.picture == picture
    and card.partner1 is not :veto
    and card.partner2 is not :veto
}

pub spec fn Selection.meaning(self, spelled: Text) -> Text {
  spelling.meaning(spelled, @cards.keys())
}

pub fn Selection.directory(self) -> Directory { Directory(@cards.keys()) }

// Nobody has an opinion of a picture that isn't on the table.
pub fn Selection.opinion_of(self, partner: Partner, name: Str) -> Opinion {
  (@cards.get(name) else return :neutral).opinion_of(partner)
}

pub fn Selection.design_of(self, name: Str) -> Design? {
  claim every design in @designs {
    if design.names.has(name) { result == design }
  }

  claim if result is some(design) { @designs.has(design) and design.names.has(name) }

  @designs.first_where(design => design.names.has(name))
}

// The picture's whole design, or else the picture alone.
fn Selection.group_of(self, name: Str) -> List<Text> {
  claim every design in @designs {
    if design.names.has(name) { result == design.names }
  }

  claim result == [name] or any design in @designs { design.names.has(name) }
  claim result == asked_group(self, name)

  @design_of(name)?.names else [name]
}

// The pictures that these spellings mean, which have to be different ones.
pub fn Selection.pictures_named(self, names: [Text]) -> List<Picture> {
  claim if succeeds {
    result.size == names.size
      and every at, picture in result { @cards.get(@meaning(names[at]))?.picture == picture }
      and every at, picture in result {
        every earlier in result[..at] { earlier.name != picture.name }
      }
  }

  directory = @directory()
  var pictures = List<Picture>()
  for name in names {
    card = @cards.get(directory.name_for(name)) else fail Refusal.missing
    if pictures.any(each => each.name == card.picture.name) { fail Refusal.itself }
    pictures.push(card.picture)
  }

  pictures
}

pub fn Selection.new() -> Selection { Selection {} }

pub fn Selection.apply(edit self, change: Edit) {
  claim every picture: Picture {
    if (old self).offers(picture)
        and every name in change.disturbed_pictures() { (old self).meaning(name) != picture.name } {
      @offers(picture)
    }
  }

  claim if succeeds {
    follows_edit(old self, change, self) and adds_no_namesake(old self, self)
  }

  claim if change is :judge(name, _, _) { succeeds == (old @cards).has((old self).meaning(name)) }
  claim if change is :add(_) | :remove(_) { @designs == old @designs }
  claim if change is :drop(name) { succeeds == (old @order).has((old self).meaning(name)) }
  claim if change is :mark(name, faces) {
    succeeds == takes_faces(old self, (old self).meaning(name), faces)
      and if has_faces(old self, (old self).meaning(name), faces) { identical(self, old self) }
  }

  claim if change is :sort(outfits) { succeeds == takes_sort(old self, outfits) }

  directory = @directory()
  match change {
    :add(picture) => @add(picture, directory)
    :mark(name, faces) => @mark(directory.name_for(name), faces)
    :remove(name) => @remove(directory.name_for(name))
    :choose(names) => for name in names.map(each => directory.name_for(each)) { @choose(name) }
    :drop(name) => @drop(directory.name_for(name))
    :move(name, side, neighbor) =>
      @move(directory.name_for(name), side, directory.name_for(neighbor))
    :judge(name, partner, opinion) => @judge(directory.name_for(name), partner, opinion)
    :design(template, names) => @design(template, names)
    :release(name) => @release(directory.name_for(name))
    :sort(outfits) => @sort(outfits)
  }
}

fn Selection.add(edit self, picture: Picture, directory: Directory) {
  if directory.has_equivalent(picture.name) { fail Refusal.exists }
  if @cards.size >= max_pictures { fail Refusal.full }
  @cards[picture.name] = Card { picture }
}

fn Selection.mark(edit self, name: Text, faces: List<Rect>) {
  spec are_new = not has_faces(old self, name, faces)
  claim succeeds == takes_faces(old self, name, faces)
  claim are_new or identical(self, old self)
  claim @order == old @order and every other: Text {
    @cards.get(other)
      == if succeeds and are_new and other == name and (old @cards).get(name) is some(was) {
        Card { ..was, picture: Picture { ..was.picture, faces } }
      } else {
        (old @cards).get(other)
      }
  }

  claim if succeeds and are_new {
    every design: Design {
      @designs.has(design) == ((old @designs).has(design) and has_safe_crop(name, design, self))
    }
  }

  edit card = @cards.get(name) else fail Refusal.missing
  if not are_valid_faces(faces, card.picture.width, card.picture.height) { fail Refusal.faces }
  if card.picture.has_just(faces) { return }
  picture = Picture { ..card.picture, faces }
  card.picture = picture
  @designs.retain(design => not design.is_spoiled_by(picture))
}

fn Selection.remove(edit self, name: Text) {
  claim @order == old @order and @designs == old @designs
  claim every other: Text {
    @cards.get(other) == if succeeds and other == name { none } else { (old @cards).get(other) }
  }

  claim if succeeds {
    not @order.has(name)
      and every partner: Partner { (old self).opinion_of(partner, name) is :neutral }
  }

  card = @cards.get(name) else fail Refusal.missing

  // Otherwise anyone could clear a veto, by removing the picture and adding it again.
  if card.is_vetoed() or card.favors() > 0 { fail Refusal.judged }
  if @order.has(name) { fail Refusal.chosen }
  @cards.retain((each, _) => each != name)
}

fn Selection.choose(edit self, name: Str) {
  if not @cards.has(name) { fail Refusal.missing }
  if @order.has(name) { fail Refusal.chosen }
  @order.push(name)
}

fn Selection.drop(edit self, name: Str) {
  claim succeeds == (old @order).has(name) and identical(@cards, old @cards)
  claim @order == (old @order).filter(each => each != name)
  claim if succeeds { is_released(old @designs, name, @designs) }

  at = @position(name)
  @end_design(name)
  _ = @order.remove(at)
}

fn Selection.move(edit self, name: Str, side: Side, neighbor: Str) {
  claim identical(@cards, old @cards) and @designs == old @designs
  claim every each: Text { @order.has(each) == (old @order).has(each) }
  claim if succeeds {
    is_moved(old @order, (old self).group_of(name), side, (old self).group_of(neighbor), @order)
  }

  _ = (@position(name), @position(neighbor))  // Both have to be chosen.
  names = @group_of(name)
  if names.has(neighbor) { fail Refusal.itself }
  @order = moved(@order, names, side, @group_of(neighbor))
}

fn Selection.sort(edit self, outfits: [Text]) {
  claim succeeds == takes_sort(old self, outfits)
  claim identical(@cards, old @cards) and @designs == old @designs
  claim every each: Text { @order.has(each) == (old @order).has(each) }
  claim if succeeds {
    is_sorted(old @order, name => asked_turn(old self, name, outfits), @order)
  }

  turns = @turns(outfits)
  prove every design in @designs {
    every name in design.names { turns.get(name) == turns.get(design.names[0]) }
  }

  @order = moving.sorted(@order, turns)
}

// The keys of these outfits, which have to be different ones that chosen pictures have.
fn Selection.outfit_keys(self, outfits: [Text]) -> List<Text> {
  claim succeeds == takes_sort(self, outfits)
  claim if succeeds { result == outfits.map(outfit => spelling.key(outfit)) }

  if outfits.is_empty() { fail Refusal.syntax }
  keys = outfits.map(outfit => spelling.key(outfit))
  if keys.any(key => keys.count(each => each == key) > 1) { fail Refusal.itself }
  worn = @order.map(name => @outfit_key(name))
  if not keys.all(key => worn.has(key)) { fail Refusal.outfit }
  keys
}

// Each chosen picture's turn in a sort. A design's pictures share one, and so stay together.
fn Selection.turns(self, outfits: [Text]) -> Map<Text, Int> {
  claim succeeds == takes_sort(self, outfits)
  claim if succeeds {
    every name in @order { result.get(name) == asked_turn(self, name, outfits) }
  }

  keys = @outfit_keys(outfits)
  var turns = Map<Text, Int>()
  for name in @order {
    first = @group_of(name)[0]
    turn = keys.find(@outfit_key(first)) else keys.size
    prove turn == asked_turn(self, name, outfits)
    turns[name] = turn
  }

  turns
}

fn Selection.outfit_key(self, name: Str) -> Text { spelling.key(@cards[name].picture.outfit) }

fn Selection.judge(edit self, name: Text, partner: Partner, opinion: Opinion) {
  claim succeeds == (old @cards).has(name) and @order == old @order
  claim every other: Text {
    @cards.get(other)
      == if other == name and (old @cards).get(name) is some(was) {
        if partner is :partner1 {
          Card { ..was, partner1: opinion }
        } else {
          Card { ..was, partner2: opinion }
        }
      } else {
        (old @cards).get(other)
      }
  }

  claim if opinion is :veto {
    is_released(old @designs, name, @designs)
  } else {
    @designs == old @designs
  }

  if opinion is :veto { @end_design(name) }
  edit card = @cards.get(name) else fail Refusal.missing
  match partner {
    :partner1 => card.partner1 = opinion
    :partner2 => card.partner2 = opinion
  }
}

fn Selection.design(edit self, template_name: Text, spelled: List<Text>) {
  claim identical(@cards, old @cards)
  claim every each: Text { @order.has(each) == (old @order).has(each) }
  claim if succeeds {
    has_asked_order(old self, :design(template_name, spelled), @order)
      and has_asked_designs(old self, :design(template_name, spelled), self)
  }

  @adopt(@draft(template_name, spelled))
}

// The design that's asked for, if it can be made.
fn Selection.draft(self, template_name: Text, spelled: List<Text>) -> Design {
  claim if succeeds {
    is_made(result, self, :design(template_name, spelled), self) and @can_adopt(result)
  }

  pictures = @pictures_named(spelled)
  if pictures.is_empty() { fail Refusal.syntax }
  template =
    templates.all.first_where(each => each.name == template_name) else fail Refusal.template
  if template.frames.size != pictures.size { fail Refusal.template }
  names: List<Text> = pictures.map(picture => "{picture.name}")
  if not names.all(name => @order.has(name)) { fail Refusal.unchosen }
  if names.any(name => @cards[name].is_vetoed()) { fail Refusal.vetoed }
  if not template.holds(pictures) { fail Refusal.unfit }

  prove names == spelled.map(name => @meaning(name))
  Design { template, names }
}

spec fn Selection.can_adopt(self, design: Design) -> Bool {
  every name in design.names {
    design.names.count(each => each == name) == 1
      and @order.has(name)
      and @cards.get(name) is some(card)
      and not card.is_vetoed()
  }
}

fn Selection.adopt(edit self, design: Design) {
  proved require @can_adopt(design)
  claim identical(@cards, old @cards)
  claim every each: Text { @order.has(each) == (old @order).has(each) }
  claim is_moved(old @order, design.names[1..], :after, design.names[..1], @order)
  claim every each: Design {
    @designs.has(each)
      == (each == design or ((old @designs).has(each) and are_apart(each.names, design.names)))
  }

  @designs.retain(older => not older.names.any(name => design.names.has(name)))
  @order = moved(@order, design.names[1..], :after, design.names[..1])
  @designs.push(design)
}

fn Selection.release(edit self, name: Str) {
  claim identical(@cards, old @cards) and @order == old @order
  claim if succeeds { is_released(old @designs, name, @designs) }

  if not @cards.has(name) { fail Refusal.missing }
  if @design_of(name) is none { fail Refusal.undesigned }
  @end_design(name)
}

spec fn is_released(before: [Design], name: Str, after: [Design]) -> Bool {
  every design: Design {
    after.has(design) == (before.has(design) and not design.names.has(name))
  }
}

fn Selection.end_design(edit self, name: Str) {
  claim identical(@cards, old @cards) and @order == old @order
  claim is_released(old @designs, name, @designs)

  @designs.retain(design => not design.names.has(name))
}

fn Selection.position(self, name: Str) -> Size {
  if not @cards.has(name) { fail Refusal.missing }
  @order.find(name) else fail Refusal.unchosen
}
