// Checks an album against slow searches, which use none of reflow's or the planner's code.
//
// `best_standing` is the main one. It goes by the whole order of preference in NOTES.md but taste,
// and so can only judge an album that has just reflowed. The other two add this to it:
// - `check_fullness` judges an album at any time, even after an edit that set off no reflow. It
//   also checks the reason that's given for each unplaced picture.
// - `check_blanks_and_crossings` also checks where each blank is. It only rearranges the pictures
//   that are printed, so it's quick enough for a long run of edits on a larger album.
import ./album { Album, Command }
import ./arranging { approver_count, names_on }
import ./omissions
import ./placement { place }
import ./reflow { reflow }
import ./selection { Card }
import ./spread { locked_extent, Spread }
import ./templates

// Makes the edit, unless it's refused, and compares any reflow with `best_standing`.
pub fn apply_and_check(edit album: Album, command: Command) {
  var before = copy album.spreads
  has_same_faces = command is :select(:mark(name, faces))
    and album.selection.cards.get(name) is some(card)
    and Set.of(card.picture.faces) == Set.of(faces)
  album.apply(command) catch _ { return }
  if has_same_faces {
    expect album.spreads.sum(each => approver_count(each))
      == before.sum(each => approver_count(each))
  }

  must_reflow = match command {
    :select(:add(_) | :remove(_)) | :approve(_, _, _) => false
    :select(_) if has_same_faces =>
      best_standing(album, before)?.spared == before.count(each => approver_count(each) == 1)
    :select(_) | :limit(_) | :withdraw(_, _) => true
  }

  if command is :withdraw(partner, number) { before[number - 1].set_approval(partner, false) }
  if must_reflow or album.spreads.map(each => each.layout) != before.map(each => each.layout) {
    expect standing_of(album, before) == best_standing(album, before)
  }

  // Nothing is left for a later edit to mend, even in matters of taste.
  if must_reflow {
    expect reflow(album.selection, album.spreads, album.spread_limit, album.revision + 1)
      == album.spreads
  }
}

// What a reflow goes by, most important first. Matters of taste come after these.
data Standing {
  favors: Int = 0,
  designs: Int = 0,
  pictures: Int = 0,
  blanks: Int = 0,
  crossings: Int = 0,
  spared: Int = 0,  // spreads with one approval that are left as they were
}

fn Standing.key(self) -> List<Int> {
  [@favors, @designs, @pictures, -@blanks, -@crossings, @spared]
}

// Adds spread `at`, with these pictures on it.
fn Standing.with_spread(self, album: Album, at: Int, cards: [Card], is_spared: Bool) -> Standing {
  (favor_count, design_count, picture_count) = value_of(album, cards)
  Standing {
    favors: @favors + favor_count,
    designs: @designs + design_count,
    pictures: @pictures + picture_count,
    blanks: @blanks + Int(cards.is_empty()),
    crossings: @crossings + cards.sum(card => crossings_of(album, card.picture.name, at)),
    spared: @spared + Int(is_spared),
  }
}

fn standing_of(album: Album, before: [Spread]) -> Standing {
  var standing = Standing {}
  for at, spread in album.spreads {
    if spread.is_locked() { continue }
    cards = names_on([spread]).map(name => album.selection.cards[name])
    expect templates_for(album, cards).has(spread.layout.template)
    is_spared = approver_count(spread) == 1 and before.get(at) == spread
    standing = standing.with_spread(album, at, cards, is_spared)
  }

  standing
}

// Tries a blank and every group on each spread, in books of every length.
fn best_standing(album: Album, before: [Spread]) -> Standing? {
  groups = groups_among(album, waiting_cards(album))

  // The best for the spreads so far, by the position after their last picture.
  var best: Map<Int, Standing> = Map.of_pairs([(0, Standing {})]), books = best.values()
  for at in 0..album.spread_limit {
    if album.spreads.get(at)?.is_locked() else false {
      books = best.values()  // The book can't end before this spread.
      continue
    }

    approved = if before.get(at) is some(spread) and approver_count(spread) == 1 {
      spread.layout.placements.map(each => each.picture)
    } else {
      []
    }

    var next = Map<Int, Standing>()
    for end, so_far in best { next[end] = so_far.with_spread(album, at, [], false) }
    for group in groups {
      is_spared = group.cards.map(card => card.picture) == approved
        and group.templates.has(before[at].layout.template)
      earlier = best.entry_list().filter(each => each.key <= group.start).map(each => each.value)
      so_far = earlier.max_by(each => each.key()) else continue
      rival = so_far.with_spread(album, at, group.cards, is_spared)
      if rival.key() > next.get_or_insert(group.end, rival).key() { next[group.end] = rival }
    }

    best = next
    books.extend(best.values())
  }

  books.max_by(each => each.key())
}

// Pictures that can share a spread. They're some of those from `start` up to `end`.
data Group { cards: List<Card>, templates: List<Text>, start: Int, end: Int }

fn groups_among(album: Album, cards: [Card]) -> List<Group> {
  var groups = List<Group>()
  for subset in 1..(1 << cards.size) {
    picked = List.filled_by(cards.size, at => at).filter(at => ((subset >> at) & 1) == 1)
    members = picked.map(at => cards[at])
    fitting = templates_for(album, members)
    if not fitting.is_empty() {
      groups.push(Group {
        cards: members,
        templates: fitting,
        start: picked[0],
        end: picked[picked.size - 1] + 1,
      })
    }
  }

  groups
}

pub fn check_fullness(album: Album) {
  locked = album.spreads.filter(spread => approver_count(spread) == 2)
  waiting = waiting_cards(album)
  held = value_of(album, waiting.filter(card => names_on(album.spreads).has(card.picture.name)))

  for subset in 0..(1 << waiting.size) {
    var rival = List<Card>()
    for at, card in waiting {
      if ((subset >> at) & 1) == 1 { rival.push(card) }
    }

    expect value_of(album, rival) <= held
      or not fit_in_order(album, rival, album.spread_limit - locked.size)
  }

  for omission in omissions.unplaced(album) {
    card = album.selection.cards[omission.name]
    expect omission.reason
      == if not waiting.has(card) {
        omissions.Reason.vetoed
      } else if fit_one_spread(Album(), [card]) {
        omissions.Reason.room
      } else {
        omissions.Reason.faces
      }
  }
}

fn fit_in_order(album: Album, cards: [Card], spread_count: Int) -> Bool {
  if cards.is_empty() { return true }
  if spread_count == 0 { return false }
  for cut in 1..=cards.size {
    if fit_one_spread(album, cards[..cut]) and fit_in_order(album, cards[cut..], spread_count - 1) {
      return true
    }
  }

  false
}

pub fn check_blanks_and_crossings(album: Album) {
  var cards = List<Card>(), blanks = 0, crossings = 0
  for at, spread in album.spreads {
    if spread.is_locked() { continue }
    names = names_on([spread])
    cards.extend(names.map(name => album.selection.cards[name]))
    blanks += Int(names.is_empty())
    if names.is_empty() {
      expect album.spreads[at + 1].is_locked() or album.spreads[at + 1].layout.placements.is_empty()
    }

    crossings += names.sum(name => crossings_of(album, name, at))
  }

  expect fewest_blanks_and_crossings(album, cards) == (blanks, crossings)
}

// The fewest blank spreads, and then crossings, with which these pictures fit in the album.
fn fewest_blanks_and_crossings(album: Album, cards: [Card]) -> (Int, Int)? {
  // `fewest[n]` is for the first n pictures, on the spreads so far.
  var fewest = List.filled_by(cards.size + 1, n => if n == 0 { some((0, 0)) } else { none })
  for at in 0..album.spread_limit {
    if album.spreads.get(at)?.is_locked() else false { continue }
    is_in_book = at < locked_extent(album.spreads)
    fewest = List.filled_by(cards.size + 1, end => {
      var options = List<(Int, Int)>()
      for start in 0..=end {
        (blanks, crossings) = fewest[start] else continue
        if start == end {
          options.push((blanks + Int(is_in_book), crossings))
        } else if fit_one_spread(album, cards[start..end]) {
          here = cards[start..end].sum(card => crossings_of(album, card.picture.name, at))
          options.push((blanks, crossings + here))
        }
      }

      options.min()
    })
  }

  fewest[cards.size]
}

// The chosen pictures that aren't vetoed, or on a locked spread.
fn waiting_cards(album: Album) -> List<Card> {
  locked = names_on(album.spreads.filter(spread => approver_count(spread) == 2))
  album.selection.order
    .filter(name => not locked.has(name))
    .map(name => album.selection.cards[name])
    .filter(card => card.partner1 is not :veto and card.partner2 is not :veto)
}

// How many favors the pictures have, how many whole designs, and how many pictures there are.
fn value_of(album: Album, cards: [Card]) -> (Int, Int, Int) {
  favor_count = cards.sum(card => [card.partner1, card.partner2].count(each => each is :favor))
  design_count = album.selection.designs.count(design => {
    design.names.all(name => cards.any(card => card.picture.name == name))
  })

  (favor_count, design_count, cards.size)
}

// How many locked spreads the picture would be on the wrong side of, if it were on spread `at`.
fn crossings_of(album: Album, name: Str, at: Int) -> Int {
  order = album.selection.order
  var count = 0
  for other, spread in album.spreads {
    if not spread.is_locked() { continue }
    start = order.find_where(each => names_on([spread]).has(each))
    if order[..start else panic("its pictures are chosen")].has(name) != (at < other) { count += 1 }
  }

  count
}

// The templates in which these pictures could be a spread.
fn templates_for(album: Album, cards: [Card]) -> List<Text> {
  names = cards.map(card => "{card.picture.name}")
  designs = album.selection.designs.filter(design => design.names.any(name => names.has(name)))
  templates.all.filter_map(template => {
    fits = template.frames.size == cards.size
      and designs.all(design => design.template.name == template.name and design.names == names)
      and every at, frame in template.frames { place(cards[at].picture, frame) is not none }
    if fits { template.name } else { none }
  })
}

fn fit_one_spread(album: Album, cards: [Card]) -> Bool {
  not templates_for(album, cards).is_empty()
}
