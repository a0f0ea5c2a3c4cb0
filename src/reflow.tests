// Compares whole albums, approved spreads included, with a search of every way to lay them out.
import ./actions { Action, commands_for, design_command, Name, opening_actions }
import ./album { Album, Command, SpreadLimit }
import ./omissions
import ./people { Partner }
import ./samples { sample, Shot }
import ./selection { Card }
import ./templates

// How many favors the pictures have, how many whole designs, and how many pictures there are.
fn value_of(album: Album, cards: [Card]) -> (Int, Int, Int) {
  favor_count = cards.sum(card => [card.partner1, card.partner2].count(each => each is :favor))
  design_count = album.selection.designs.count(design => {
    design.names.all(name => cards.any(card => card.picture.name == name))
  })

  (favor_count, design_count, cards.size)
}

// The templates in which these pictures could be a spread.
fn templates_for(album: Album, cards: [Card]) -> List<Text> {
  names = cards.map(card => "{card.picture.name}")
  designs = album.selection.designs.filter(design => design.names.any(name => names.has(name)))
  templates.all.filter_map(template => {
    fits = template.frames.size == cards.size
      and designs.all(design => design.template.name == template.name and design.names == names)
      and every at, frame in template.frames { place(cards[at].picture, frame) is not none }
    if fits { template.name } else { none }
  })
}

fn fit_one_spread(album: Album, cards: [Card]) -> Bool {
  not templates_for(album, cards).is_empty()
}

fn fit_in_order(album: Album, cards: [Card], spread_count: Int) -> Bool {
  if cards.is_empty() { return true }
  if spread_count == 0 { return false }
  for cut in 1..=cards.size {
    if fit_one_spread(album, cards[..cut]) and fit_in_order(album, cards[cut..], spread_count - 1) {
      return true
    }
  }

  false
}

fn names_on(spreads: [Spread]) -> List<Text> {
  spreads.flat_map(spread => spread.layout.placements.map(each => "{each.picture.name}"))
}

fn approver_count(spread: Spread) -> Int { Partner.all.count(each => spread.is_approved_by(each)) }

// The chosen pictures that aren't vetoed, or on a spread that both partners approved.
fn waiting_cards(album: Album) -> List<Card> {
  settled = names_on(album.spreads.filter(spread => approver_count(spread) == 2))
  album.selection.order
    .filter(name => not settled.has(name))
    .map(name => album.selection.cards[name])
    .filter(card => card.partner1 is not :veto and card.partner2 is not :veto)
}

fn check_against_search(album: Album) {
  approved = album.spreads.filter(spread => approver_count(spread) == 2)
  waiting = waiting_cards(album)
  held = value_of(album, waiting.filter(card => names_on(album.spreads).has(card.picture.name)))

  for subset in 0..(1 << waiting.size) {
    var rival = List<Card>()
    for at, card in waiting {
      if ((subset >> at) & 1) == 1 { rival.push(card) }
    }

    expect value_of(album, rival) <= held
      or not fit_in_order(album, rival, album.spread_limit - approved.size)
  }

  for omission in omissions.unplaced(album) {
    card = album.selection.cards[omission.name]
    expect omission.reason
      == if not waiting.has(card) {
        omissions.Reason.vetoed
      } else if fit_one_spread(Album(), [card]) {
        omissions.Reason.room
      } else {
        omissions.Reason.faces
      }
  }
}

// The pictures are named 0, 1, 2 and so on.
fn album_of(shots: [Shot], limit: SpreadLimit) -> Album {
  var album = Album()
  album.apply(:limit(limit))
  for at, shot in shots {
    album.apply(:select(:add(sample("{at}", shot))))
    album.apply(:select(:choose(["{at}"])))
  }

  album
}

fn Album.lock(edit self, number: Int) {
  for partner in Partner.all {
    @apply(:approve(partner, number, @spreads[number - 1].version))
  }
}

fn Album.outline(self) -> Text {
  @spreads.map(spread => names_on([spread]).join("")).join("|")
}

test "an approval makes room for a picture that belongs between two on that spread" {
  var album = album_of([:portrait, :portrait, :long_group, :portrait, :long_group], 3)
  expect album.outline() == "013|4"
  album.lock(1)
  expect album.outline() == "013|2|4"
}

test "an approval that makes no more room leaves the other spreads alone" {
  var album = Album()
  shots: List<Shot> = [
    :landscape,
    :landscape,
    :square,
    :long_group,
    :landscape,
    :landscape,
    :long_group,
  ]
  for action in opening_actions(shots) + [:limit(3), :move(:f, :after, :b)] {
    for command in commands_for(action, album) { album.apply(command) }
  }

  layouts = album.spreads.map(spread => spread.layout)
  album.lock(2)
  expect album.spreads.map(spread => spread.layout) == layouts

  // A reflow would have changed them.
  album.apply(:limit(3))
  expect album.spreads.map(spread => spread.layout) != layouts
}

test "a picture doesn't cross an approved spread if that would only move a blank one" {
  var album = album_of(List.filled(4, :long_group), 4)
  for number in [2, 4] { album.lock(number) }
  album.apply(:approve(:partner1, 3, album.spreads[2].version))
  album.apply(:select(:drop("0")))
  expect album.outline() == "|1|2|3" and album.spreads[2].partner1_approves
}

test "a blank spread comes after the pictures on its side, so they keep their pages" {
  shots: List<Shot> = [:long_group, :portrait, :long_group, :long_group, :long_group, :long_group]
  var album = album_of(shots, 6)
  for number in [1, 4, 6] { album.lock(number) }
  album.apply(:select(:drop("2")))
  expect album.outline() == "0|1||3|4|5"
}

test "a picture with no room on its own side crosses as few approved spreads as it can" {
  var album = album_of([:portrait, :long_group, :long_group, :long_group, :portrait], 9)
  for number in 2..=4 { album.lock(number) }
  album.apply(:select(:move("4", :before, "3")))
  expect album.outline() == "0|1|2|3|4"
}

test "a picture isn't put on the wrong side of two approved spreads that are out of order" {
  var album = album_of([:long_group, :long_group, :portrait, :long_group, :portrait, :portrait], 9)
  album.lock(2)
  for name in ["2", "3"] { album.apply(:select(:move(name, :before, "1"))) }
  album.lock(4)
  album.apply(:select(:move("4", :before, "1")))
  expect album.outline() == "0|1|2|3|45"
}

test "pictures fill a blank spread, however many approved spreads they have to cross" {
  var album = album_of(List.filled(2, Shot.portrait) + List.filled(45, Shot.long_group), 50)
  for number in 2..=46 by 2 { album.lock(number) }
  if each(false, true) { album.approve_all(:partner1) }
  album.apply(:select(:drop("45")))
  expect album.outline().starts_with("0|2|1|4|3|") and album.outline().ends_with("|44|43|46")
}

test "no other layout holds more, whichever spread of a small album is approved" {
  shots = List.filled_by(5, _ => each(Shot.portrait, Shot.long_group))
  album = album_of(shots, 3)
  for number in 1..=album.spreads.size {
    var approved = copy album
    approved.lock(number)
    check_against_search(approved)
  }
}

test "after any edits, no other layout holds more, and each reason for leaving one out is true" (
  shots: [Shot],
  actions: [Action],
) {
  var album = Album()
  for action in opening_actions(shots) + actions {
    for command in commands_for(action, album) {
      album.apply(command) catch _ { continue }
      check_against_search(album)
    }
  }
}

// How many approved spreads the picture would be on the wrong side of, if it were on spread `at`.
fn wrong_sides(album: Album, name: Str, at: Int) -> Int {
  order = album.selection.order
  var count = 0
  for other, spread in album.spreads {
    if not spread.is_locked() { continue }
    start = order.find_where(each => names_on([spread]).has(each))
    if order[..start else panic("its pictures are chosen")].has(name) != (at < other) { count += 1 }
  }

  count
}

// The fewest blank spreads, and then wrong sides, with which these pictures fit in the album.
fn fewest_flaws(album: Album, cards: [Card]) -> (Int, Int)? {
  // `fewest[n]` is for the first n pictures, on the spreads so far.
  var fewest = List.filled_by(cards.size + 1, n => if n == 0 { some((0, 0)) } else { none })
  for at in 0..album.spread_limit {
    if album.spreads.get(at)?.is_locked() else false { continue }
    is_in_book = at < locked_extent(album.spreads)
    fewest = List.filled_by(cards.size + 1, end => {
      var options = List<(Int, Int)>()
      for start in 0..=end {
        (blanks, wrong) = fewest[start] else continue
        if start == end {
          options.push((blanks + Int(is_in_book), wrong))
        } else if fit_one_spread(album, cards[start..end]) {
          here = cards[start..end].sum(card => wrong_sides(album, card.picture.name, at))
          options.push((blanks, wrong + here))
        }
      }

      options.min()
    })
  }

  fewest[cards.size]
}

fn check_flaws(album: Album) {
  var cards = List<Card>(), blanks = 0, wrong = 0
  for at, spread in album.spreads {
    if spread.is_locked() { continue }
    names = names_on([spread])
    cards.extend(names.map(name => album.selection.cards[name]))
    blanks += Int(names.is_empty())
    if names.is_empty() {
      expect album.spreads[at + 1].is_locked() or album.spreads[at + 1].layout.placements.is_empty()
    }

    wrong += names.sum(name => wrong_sides(album, name, at))
  }

  expect fewest_flaws(album, cards) == (blanks, wrong)
}

type Place = Int where 0 <= it <= 7
type Step = lock(Place) | move(Place, Place) | drop(Place) | design(Place, Place)

fn Album.take_step(edit self, step: Step) {
  match step {
    :lock(at) => if at < @spreads.size { @lock(at + 1) }
    :move(one, other) => @apply(:select(:move("{one}", :before, "{other}")))
    :drop(one) => @apply(:select(:drop("{one}")))
    :design(one, other) => @apply(design_command(self, Set.of(["{one}", "{other}"]).keys(), 0))
  }
}

test "no other layout has fewer blanks, or as few and fewer pictures on the wrong side" (
  is_long: [Bool; 8],
  is_locked: [Bool; 8],
  steps: [Step],
) {
  shots = is_long.map(long => if long { Shot.long_group } else { Shot.portrait })
  var album = album_of(shots, 8)
  for at in 0..album.spreads.size {
    if is_locked[at] { album.lock(at + 1) }
  }

  for step in steps {
    album.take_step(step) catch _ { continue }

    // An approval may leave the other spreads as they were, so this asks for a reflow.
    album.apply(:limit(8))
    check_flaws(album)
  }
}

// What a reflow goes by, most important first. Matters of taste come after these.
data Standing {
  favors: Int = 0,
  designs: Int = 0,
  pictures: Int = 0,
  blanks: Int = 0,
  crossings: Int = 0,
  spared: Int = 0,  // spreads with one approval that are left as they were
}

fn Standing.key(self) -> List<Int> {
  [@favors, @designs, @pictures, -@blanks, -@crossings, @spared]
}

// Adds spread `at`, with these pictures on it.
fn Standing.with_spread(self, album: Album, at: Int, cards: [Card], is_spared: Bool) -> Standing {
  (favor_count, design_count, picture_count) = value_of(album, cards)
  Standing {
    favors: @favors + favor_count,
    designs: @designs + design_count,
    pictures: @pictures + picture_count,
    blanks: @blanks + Int(cards.is_empty()),
    crossings: @crossings + cards.sum(card => wrong_sides(album, card.picture.name, at)),
    spared: @spared + Int(is_spared),
  }
}

fn standing_of(album: Album, before: [Spread]) -> Standing {
  var standing = Standing {}
  for at, spread in album.spreads {
    if spread.is_locked() { continue }
    cards = names_on([spread]).map(name => album.selection.cards[name])
    expect templates_for(album, cards).has(spread.layout.template)
    is_spared = approver_count(spread) == 1 and before.get(at) == spread
    standing = standing.with_spread(album, at, cards, is_spared)
  }

  standing
}

// Pictures that can share a spread. They're some of those from `start` up to `end`.
data Group { cards: List<Card>, templates: List<Text>, start: Int, end: Int }

fn groups_among(album: Album, cards: [Card]) -> List<Group> {
  var groups = List<Group>()
  for subset in 1..(1 << cards.size) {
    picked = List.filled_by(cards.size, at => at).filter(at => ((subset >> at) & 1) == 1)
    members = picked.map(at => cards[at])
    fitting = templates_for(album, members)
    if not fitting.is_empty() {
      groups.push(Group {
        cards: members,
        templates: fitting,
        start: picked[0],
        end: picked[picked.size - 1] + 1,
      })
    }
  }

  groups
}

// Tries a blank and every group on each spread, in books of every length.
fn best_standing(album: Album, before: [Spread]) -> Standing? {
  groups = groups_among(album, waiting_cards(album))

  // The best for the spreads so far, by the position after their last picture.
  var best: Map<Int, Standing> = Map.of_pairs([(0, Standing {})]), books = best.values()
  for at in 0..album.spread_limit {
    if album.spreads.get(at)?.is_locked() else false {
      books = best.values()  // The book can't end before this spread.
      continue
    }

    approved = if before.get(at) is some(spread) and approver_count(spread) == 1 {
      spread.layout.placements.map(each => each.picture)
    } else {
      []
    }

    var next = Map<Int, Standing>()
    for end, so_far in best { next[end] = so_far.with_spread(album, at, [], false) }
    for group in groups {
      is_spared = group.cards.map(card => card.picture) == approved
        and group.templates.has(before[at].layout.template)
      earlier = best.entry_list().filter(each => each.key <= group.start).map(each => each.value)
      so_far = earlier.max_by(each => each.key()) else continue
      rival = so_far.with_spread(album, at, group.cards, is_spared)
      if rival.key() > next.get_or_insert(group.end, rival).key() { next[group.end] = rival }
    }

    best = next
    books.extend(best.values())
  }

  books.max_by(each => each.key())
}

// Makes the edit, unless it's refused, and checks what it did to the spreads.
fn Album.apply_and_check(edit self, command: Command) {
  var before = copy @spreads
  has_same_faces = command is :select(:mark(name, faces))
    and @selection.cards.get(name) is some(card)
    and Set.of(card.picture.faces) == Set.of(faces)
  @apply(command) catch _ { return }
  if has_same_faces {
    expect @spreads.sum(each => approver_count(each)) == before.sum(each => approver_count(each))
  }

  must_reflow = match command {
    :select(:add(_) | :remove(_)) | :approve(_, _, _) => false
    :select(_) if has_same_faces =>
      best_standing(self, before)?.spared == before.count(each => approver_count(each) == 1)
    :select(_) | :limit(_) | :withdraw(_, _) => true
  }

  if command is :withdraw(partner, number) { before[number - 1].set_approval(partner, false) }
  if must_reflow or @spreads.map(each => each.layout) != before.map(each => each.layout) {
    expect standing_of(self, before) == best_standing(self, before)
  }

  // Nothing is left for a later edit to mend, even in matters of taste.
  if must_reflow {
    expect reflow(@selection, @spreads, @spread_limit, @revision + 1) == @spreads
  }
}

type Review = unseen | approved_by(Partner) | approved_by_both

// The actions reach only the first four spreads, so this also reviews the later ones.
fn Album.review(edit self, reviews: [Review]) {
  for at, review in reviews {
    for partner in Partner.all {
      version = @spreads.get(at)?.version else return
      if review == :approved_by(partner) or review is :approved_by_both {
        @apply_and_check(:approve(partner, at + 1, version))
      }
    }
  }
}

// The pictures have the names that actions use. Each shot comes with one of two outfits.
fn lettered_album(shots: [(Shot, Bool)], limit: SpreadLimit) -> Album {
  var album = Album()
  album.apply(:limit(limit))
  for at, name in Name.all {
    (shot, outfit) = shots[at]
    album.apply(:select(:add(sample(name.name, shot, "{outfit}"))))
    album.apply(:select(:choose([name.name])))
  }

  album
}

fn Album.play(edit self, rounds: [([Review; 7], Action)]) {
  for (reviews, action) in rounds {
    @review(reviews)
    for command in commands_for(action, self) { @apply_and_check(command) }

    // Otherwise the whole book would soon be locked.
    for at, review in reviews {
      if review is :approved_by_both { continue }
      @apply_and_check(:withdraw(Partner.all[at % 2], at + 1))
    }
  }
}

test "a reflow spares the most approvals that it can without holding less or adding a flaw" (
  shots: [(Shot, Bool); 7],
  spare_spreads: Place,
  rounds: [([Review; 7], Action); 6],
) {
  var album = lettered_album(shots, 1 + spare_spreads)
  album.play(rounds)
}

test "in an album with several designs, a reflow is still the best by the order of preference" (
  shots: [(Shot, Bool); 7],
  spare_spreads: Place,
  designs: [(Name, Name?, Name?); 5],
  rounds: [([Review; 7], Action); 6],
) {
  var album = lettered_album(shots, 1 + spare_spreads)
  for (first, second, third) in designs {
    for command in commands_for(:design(first, second, third, 1), album) {
      album.apply_and_check(command)
    }
  }

  album.play(rounds)
}

// c and f each need a spread to themselves.
fn small_album(limit: SpreadLimit) -> Album {
  shots =
    Name.all.map(name => (if name is :c | :f { Shot.long_group } else { Shot.portrait }, true))
  lettered_album(shots, limit)
}

test "an edit anywhere in a small album spares the most, whoever approved what" {
  (limit, outline) = each((6, "ab|c|de|f|g"), (3, "ab|c|deg"))
  var album = small_album(limit)
  expect album.outline() == outline
  album.review_and_try_edits()
}

test "an edit anywhere in a small album with designs spares the most, whoever approved what" {
  (limit, outline) = each((6, "ab|c|de|f|g"), (3, "c|de|f"))
  var album = small_album(limit)
  for name in ["c", "f"] { album.apply(:select(:design("panorama", [name]))) }
  album.apply(:select(:design("square+portrait", ["d", "e"])))
  expect album.outline() == outline
  album.review_and_try_edits()
}

fn Album.review_and_try_edits(edit self) {
  reviews = List.filled_by(3, at => {
    each(Review.unseen, Review.approved_by(Partner.all[at % 2]), Review.approved_by_both)
  })

  @review(reviews + List.filled(2, Review.approved_by(:partner1)))
  var actions: List<Action> = [
    :limit(2),
    :limit(4),
    :withdraw(:partner1, 1),
    :withdraw(:partner1, 2),
    :mark_again(:c),
  ]
  for name in Name.all {
    actions.extend([:drop(name), :move(name, :before, :a), :judge(name, :partner2, :favor)])
    actions.push(:design(name, if name is :a | :d { Name.e } else { none }, none, 1))
    actions.push(:release(name))
  }

  for command in actions.flat_map(action => commands_for(action, self)) {
    var edited = copy self
    edited.apply_and_check(command)
  }
}

test "a sort in a small album spares the most, whoever approved what" {
  shots = Name.all.map(
    name => (if name is :c { Shot.long_group } else { Shot.portrait }, name is :a | :b | :e)
  )
  var album = lettered_album(shots, each(3, 6))
  if each(false, true) { album.apply(:select(:design("square+portrait", ["d", "e"]))) }
  album.review(
    List.filled_by(
      3,
      _ => each(Review.unseen, Review.approved_by(:partner1), Review.approved_by_both),
    )
  )

  revision = album.revision
  for outfit in ["true", "false", "true"] { album.apply_and_check(:select(:sort([outfit]))) }
  expect album.revision == revision + 3
}

test "new faces rule out sparing a spread, and the same faces don't" {
  var album = album_of(List.filled(3, Shot.landscape), 9)
  album.approve_all(:partner1)
  approved = copy album.spreads
  for partner in Partner.all { album.apply(:select(:judge("0", partner, :favor))) }
  album.apply(:select(:mark("0", sample("0", :landscape).faces)))
  expect album.spreads == approved

  album.apply(:select(:mark("0", [])))
  expect album.outline() == "0|12" and not album.spreads[0].partner1_approves
}

test "the same faces set off a reflow that was waiting, unless it would cost an approval" {
  var album = album_of([:portrait, :long_group, :long_group, :long_group, :portrait], 9)
  for number in [2, 3] { album.lock(number) }
  for name in ["3", "4"] { album.apply(:select(:move(name, :before, "1"))) }
  is_approved = each(false, true)
  if is_approved {
    album.apply(:approve(each(Partner.all), 5, album.spreads[4].version))
  }

  // Picture 4 could now cross one approved spread in place of two.
  album.lock(4)
  expect album.outline() == "0|1|2|3|4"
  album.apply(:select(:mark("0", sample("0", :portrait).faces)))
  expect album.outline() == if is_approved { "0|1|2|3|4" } else { "04|1|2|3" }
  if is_approved { expect approver_count(album.spreads[4]) == 1 }
}

fn Album.approve_all(edit self, partner: Partner) {
  for at in 0..@spreads.size { @apply(:approve(partner, at + 1, @spreads[at].version)) }
}

test "one more picture in a book of 70 on 40 pages lapses one approval" {
  var album = album_of(List.filled_by(70, at => Shot.all[at % 3 % 2]), 20)
  album.approve_all(each(Partner.all))
  album.apply(:select(:add(sample("70", :landscape))))
  album.apply(:select(:choose(["70"])))
  expect names_on(album.spreads).size == 71
  expect album.spreads.count(spread => approver_count(spread) == 1) == 19
}

test "a whole book of approvals doesn't outweigh one crossing" {
  var album =
    album_of([Shot.portrait, :long_group, :portrait] + List.filled(97, Shot.long_group), 100)
  album.approve_all(:partner1)
  album.lock(2)
  album.apply(:select(:move("2", :before, "1")))
  expect album.outline().starts_with("02|1|3|4|")
}

test "many changes of outfit don't outweigh a crossing, with or without an approval to spare" {
  var album = album_of([:portrait, :portrait, :long_group, :portrait, :long_group], 4)
  album.lock(2)
  for name in ["0", "1", "3", "4"] { album.apply(:select(:judge(name, :partner1, :favor))) }
  for at in 0..12 {
    album.apply(:select(:add(sample("extra{at}", :long_group, "outfit{at}"))))
    album.apply(:select(:choose(["extra{at}"])))
    album.apply(:select(:move("extra{at}", :before, "1")))
  }

  expect album.outline() == "01|2|3|4"
  album.apply(:approve(:partner1, 4, album.spreads[3].version))
  album.apply(:limit(4))
  expect album.outline() == "01|2|3|4"
}

test "a design crosses an approved spread whole, to fill a blank or to find room" {
  var album = album_of([:long_group, :long_group, :portrait, :portrait, :long_group], 9)
  album.lock(2)
  album.apply(:select(:design("portrait+portrait", ["2", "3"])))
  album.apply(:select(:drop("0")))
  expect album.outline() == "23|1|4"

  // Only one spread fits ahead of the approved one, and what follows in the order has to cross.
  album.apply(:select(:move("4", :before, "1")))
  album.apply(:select(:move("3", :before, "1")))
  expect album.outline() == "4|1|23"
}

test "a design isn't split to fill a blank spread" {
  var album = album_of(List.filled(3, Shot.long_group) + [Shot.portrait, :portrait], 9)
  album.lock(3)
  album.apply(:select(:design("portrait+portrait", ["3", "4"])))
  for name in ["0", "1"] { album.apply(:select(:drop(name))) }
  expect album.outline() == "34||2"
  album.apply(:select(:release("4")))
  expect album.outline() == "3|4|2"
}

test "an approved design is spared, and another with its template doesn't pass for it" {
  (template, first, second): (Text, List<Text>, List<Text>) =
    each(("bleed", ["3"], ["4"]), ("square+square", ["3", "4"], ["5", "6"]))
  var album =
    album_of([Shot.square, :square, :long_group] + List.filled(2 * first.size, Shot.square), 9)
  for names in [first, second] { album.apply(:select(:design(template, names))) }
  designs = "{first.join("")}|{second.join("")}"
  expect album.outline() == "01|2|{designs}"

  album.apply(:approve(:partner1, 3, album.spreads[2].version))
  album.apply_and_check(:select(:drop("2")))
  expect album.outline() == "0|1|{designs}" and album.spreads[2].partner1_approves
}

test "a spread isn't kept on its pages for an approval that a new design rules out" {
  var album = album_of([:square, :square, :long_group, :square, :square, :long_group], 9)
  album.apply(:approve(:partner1, 3, album.spreads[2].version))
  album.apply(:select(:drop("2")))
  expect album.outline() == "0|1|34|5" and album.spreads[2].layout.template == "square+square"

  album.apply(:select(:add(sample("6", :square))))
  album.apply(:select(:choose(["6"])))
  album.apply(:select(:design("square+square", ["3", "6"])))
  expect album.outline() == "01|36|4|5"
}
