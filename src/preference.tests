// Compares whole albums, after many kinds of edit, with the searches in searches.tests.
import ./actions { Action, commands_for, design_command, Name, opening_actions, pictures_for }
import ./album { Album, SpreadLimit }
import ./arranging { album_of, lock, outline }
import ./people { Partner }
import ./samples { numbered, Shot }
import ./searches { apply_and_check, check_blanks_and_crossings, check_fullness }

type Review = unseen | approved_by(Partner) | approved_by_both

// The actions reach only the first four spreads, so this also reviews the later ones.
fn Album.review(edit self, reviews: [Review]) {
  for at, review in reviews {
    for partner in Partner.all {
      version = @spreads.get(at)?.version else return
      if review == :approved_by(partner) or review is :approved_by_both {
        apply_and_check(edit self, :approve(partner, at + 1, version))
      }
    }
  }
}

fn Album.play(edit self, rounds: [([Review; 7], Action)]) {
  for (reviews, action) in rounds {
    @review(reviews)
    for command in commands_for(action, self) { apply_and_check(edit self, command) }

    // Otherwise the whole book would soon be locked.
    for at, review in reviews {
      if review is :approved_by_both { continue }
      apply_and_check(edit self, :withdraw(Partner.all[at % 2], at + 1))
    }
  }
}

fn Album.review_and_try_edits(edit self) {
  reviews = List.filled_by(3, at => {
    each(Review.unseen, Review.approved_by(Partner.all[at % 2]), Review.approved_by_both)
  })

  @review(reviews + List.filled(2, Review.approved_by(:partner1)))
  var actions: List<Action> = [
    :limit(2),
    :limit(4),
    :withdraw(:partner1, 1),
    :withdraw(:partner1, 2),
    :mark_again(:c),
  ]
  for name in Name.all {
    actions.extend([:drop(name), :move(name, :before, :a), :judge(name, :partner2, :favor)])
    actions.push(:design(name, if name is :a | :d { Name.e } else { none }, none, 1))
    actions.push(:release(name))
  }

  for command in actions.flat_map(action => commands_for(action, self)) {
    var edited = copy self
    apply_and_check(edit edited, command)
  }
}

type Place = Int where 0 <= it <= 7
type Step = lock(Place) | move(Place, Place) | drop(Place) | design(Place, Place)

fn Album.take_step(edit self, step: Step) {
  match step {
    :lock(at) => if at < @spreads.size { lock(edit self, at + 1) }
    :move(one, other) => @apply(:select(:move("{one}", :before, "{other}")))
    :drop(one) => @apply(:select(:drop("{one}")))
    :design(one, other) => @apply(design_command(self, Set.of(["{one}", "{other}"]).keys(), 0))
  }
}

// c and f each need a spread to themselves.
fn small_album(limit: SpreadLimit) -> Album {
  shots =
    Name.all.map(name => (if name is :c | :f { Shot.long_group } else { Shot.portrait }, true))
  album_of(pictures_for(shots), limit)
}

test "no other layout holds more, whichever spread of a small album is locked" {
  shots = List.filled_by(5, _ => each(Shot.portrait, Shot.long_group))
  album = album_of(numbered(shots), 3)
  for number in 1..=album.spreads.size {
    var locked = copy album
    lock(edit locked, number)
    check_fullness(locked)
  }
}

test "after any edits, no other layout holds more, and each reason for leaving one out is true" (
  shots: [Shot],
  actions: [Action],
) {
  var album = Album()
  for action in opening_actions(shots) + actions {
    for command in commands_for(action, album) {
      album.apply(command) catch _ { continue }
      check_fullness(album)
    }
  }
}

test "no other layout has fewer blanks, or as few and fewer crossings" (
  is_long: [Bool; 8],
  is_locked: [Bool; 8],
  steps: [Step],
) {
  shots = is_long.map(long => if long { Shot.long_group } else { Shot.portrait })
  var album = album_of(numbered(shots), 8)
  for at in 0..album.spreads.size {
    if is_locked[at] { lock(edit album, at + 1) }
  }

  for step in steps {
    album.take_step(step) catch _ { continue }

    // An approval may leave the other spreads as they were, so this asks for a reflow.
    album.apply(:limit(8))
    check_blanks_and_crossings(album)
  }
}

test "a reflow spares the most approvals that it can at no cost to what ranks higher" (
  shots: [(Shot, Bool); 7],
  more_spreads: Place,
  rounds: [([Review; 7], Action); 6],
) {
  var album = album_of(pictures_for(shots), 1 + more_spreads)
  album.play(rounds)
}

test "in an album with several designs, a reflow is still the best by the order of preference" (
  shots: [(Shot, Bool); 7],
  more_spreads: Place,
  designs: [(Name, Name?, Name?); 5],
  rounds: [([Review; 7], Action); 6],
) {
  var album = album_of(pictures_for(shots), 1 + more_spreads)
  for (first, second, third) in designs {
    for command in commands_for(:design(first, second, third, 1), album) {
      apply_and_check(edit album, command)
    }
  }

  album.play(rounds)
}

test "an edit anywhere in a small album spares the most, whoever approved what" {
  (limit, expected) = each((6, "ab|c|de|f|g"), (3, "ab|c|deg"))
  var album = small_album(limit)
  expect outline(album) == expected
  album.review_and_try_edits()
}

test "an edit anywhere in a small album with designs spares the most, whoever approved what" {
  (limit, expected) = each((6, "ab|c|de|f|g"), (3, "c|de|f"))
  var album = small_album(limit)
  for name in ["c", "f"] { album.apply(:select(:design("panorama", [name]))) }
  album.apply(:select(:design("square+portrait", ["d", "e"])))
  expect outline(album) == expected
  album.review_and_try_edits()
}

test "a sort in a small album spares the most, whoever approved what" {
  shots = Name.all.map(
    name => (if name is :c { Shot.long_group } else { Shot.portrait }, name is :a | :b | :e)
  )
  var album = album_of(pictures_for(shots), each(3, 6))
  if each(false, true) { album.apply(:select(:design("square+portrait", ["d", "e"]))) }
  album.review(
    List.filled_by(
      3,
      _ => each(Review.unseen, Review.approved_by(:partner1), Review.approved_by_both),
    )
  )

  revision = album.revision
  for outfit in ["true", "false", "true"] { apply_and_check(edit album, :select(:sort([outfit]))) }
  expect album.revision == revision + 3
}
