// Examples of how an album reflows. preference.tests compares many more with a search.
import ./actions { commands_for, opening_actions }
import ./album { Album }
import ./arranging {
  add_chosen, album_of, approve, approve_all, approver_count, lock, names_on, outline,
}
import ./people { Partner }
import ./samples { numbered, sample, Shot }
import ./searches { apply_and_check }

test "an approval makes room for a picture that belongs between two on that spread" {
  var album = album_of(numbered([:portrait, :portrait, :long_group, :portrait, :long_group]), 3)
  expect outline(album) == "013|4"
  lock(edit album, 1)
  expect outline(album) == "013|2|4"
}

test "an approval that makes no more room leaves the other spreads alone" {
  var album = Album()
  shots: List<Shot> = [
    :landscape,
    :landscape,
    :square,
    :long_group,
    :landscape,
    :landscape,
    :long_group,
  ]
  for action in opening_actions(shots) + [:limit(3), :move(:f, :after, :b)] {
    for command in commands_for(action, album) { album.apply(command) }
  }

  layouts = album.spreads.map(spread => spread.layout)
  lock(edit album, 2)
  expect album.spreads.map(spread => spread.layout) == layouts

  // A reflow would have changed them.
  album.apply(:limit(3))
  expect album.spreads.map(spread => spread.layout) != layouts
}

test "a picture doesn't cross a locked spread if that would only move a blank one" {
  var album = album_of(numbered(List.filled(4, :long_group)), 4)
  for number in [2, 4] { lock(edit album, number) }
  approve(edit album, :partner1, 3)
  album.apply(:select(:drop("0")))
  expect outline(album) == "|1|2|3" and album.spreads[2].partner1_approves
}

test "a blank spread comes after the pictures on its side, so they keep their pages" {
  shots: List<Shot> = [:long_group, :portrait, :long_group, :long_group, :long_group, :long_group]
  var album = album_of(numbered(shots), 6)
  for number in [1, 4, 6] { lock(edit album, number) }
  album.apply(:select(:drop("2")))
  expect outline(album) == "0|1||3|4|5"
}

test "a picture with no room on its own side crosses as few locked spreads as it can" {
  var album = album_of(numbered([:portrait, :long_group, :long_group, :long_group, :portrait]), 9)
  for number in 2..=4 { lock(edit album, number) }
  album.apply(:select(:move("4", :before, "3")))
  expect outline(album) == "0|1|2|3|4"
}

test "a picture isn't put on the wrong side of two locked spreads that are out of order" {
  var album =
    album_of(numbered([:long_group, :long_group, :portrait, :long_group, :portrait, :portrait]), 9)
  lock(edit album, 2)
  for name in ["2", "3"] { album.apply(:select(:move(name, :before, "1"))) }
  lock(edit album, 4)
  album.apply(:select(:move("4", :before, "1")))
  expect outline(album) == "0|1|2|3|45"
}

test "pictures fill a blank spread, however many locked spreads they have to cross" {
  var album =
    album_of(numbered(List.filled(2, Shot.portrait) + List.filled(45, Shot.long_group)), 50)
  for number in 2..=46 by 2 { lock(edit album, number) }
  if each(false, true) { approve_all(edit album, :partner1) }
  album.apply(:select(:drop("45")))
  expect outline(album).starts_with("0|2|1|4|3|") and outline(album).ends_with("|44|43|46")
}

test "new faces rule out sparing a spread, and the same faces don't" {
  var album = album_of(numbered(List.filled(3, Shot.landscape)), 9)
  approve_all(edit album, :partner1)
  approved = copy album.spreads
  for partner in Partner.all { album.apply(:select(:judge("0", partner, :favor))) }
  album.apply(:select(:mark("0", sample("0", :landscape).faces)))
  expect album.spreads == approved

  album.apply(:select(:mark("0", [])))
  expect outline(album) == "0|12" and not album.spreads[0].partner1_approves
}

test "the same faces set off a reflow that was waiting, unless it would cost an approval" {
  var album = album_of(numbered([:portrait, :long_group, :long_group, :long_group, :portrait]), 9)
  for number in [2, 3] { lock(edit album, number) }
  for name in ["3", "4"] { album.apply(:select(:move(name, :before, "1"))) }
  is_approved = each(false, true)
  if is_approved { approve(edit album, each(Partner.all), 5) }

  // Picture 4 could now cross one locked spread in place of two.
  lock(edit album, 4)
  expect outline(album) == "0|1|2|3|4"
  album.apply(:select(:mark("0", sample("0", :portrait).faces)))
  expect outline(album) == if is_approved { "0|1|2|3|4" } else { "04|1|2|3" }
  if is_approved { expect approver_count(album.spreads[4]) == 1 }
}

test "one more picture in a book of 70 on 40 pages lapses one approval" {
  var album = album_of(numbered(List.filled_by(70, at => Shot.all[at % 3 % 2])), 20)
  approve_all(edit album, each(Partner.all))
  add_chosen(edit album, sample("70", :landscape))
  expect names_on(album.spreads).size == 71
  expect album.spreads.count(spread => approver_count(spread) == 1) == 19
}

test "a whole book of approvals doesn't outweigh one crossing" {
  var album = album_of(
    numbered([Shot.portrait, :long_group, :portrait] + List.filled(97, Shot.long_group)),
    100,
  )
  approve_all(edit album, :partner1)
  lock(edit album, 2)
  album.apply(:select(:move("2", :before, "1")))
  expect outline(album).starts_with("02|1|3|4|")
}

test "many changes of outfit don't outweigh a crossing, with or without an approval to spare" {
  var album = album_of(numbered([:portrait, :portrait, :long_group, :portrait, :long_group]), 4)
  lock(edit album, 2)
  for name in ["0", "1", "3", "4"] { album.apply(:select(:judge(name, :partner1, :favor))) }
  for at in 0..12 {
    add_chosen(edit album, sample("extra{at}", :long_group, "outfit{at}"))
    album.apply(:select(:move("extra{at}", :before, "1")))
  }

  expect outline(album) == "01|2|3|4"
  approve(edit album, :partner1, 4)
  album.apply(:limit(4))
  expect outline(album) == "01|2|3|4"
}

test "a design crosses a locked spread whole, to fill a blank or to find room" {
  var album = album_of(numbered([:long_group, :long_group, :portrait, :portrait, :long_group]), 9)
  lock(edit album, 2)
  album.apply(:select(:design("portrait+portrait", ["2", "3"])))
  album.apply(:select(:drop("0")))
  expect outline(album) == "23|1|4"

  // Only one spread fits ahead of the locked one, and what follows in the order has to cross.
  album.apply(:select(:move("4", :before, "1")))
  album.apply(:select(:move("3", :before, "1")))
  expect outline(album) == "4|1|23"
}

test "a design isn't split to fill a blank spread" {
  var album = album_of(numbered(List.filled(3, Shot.long_group) + [Shot.portrait, :portrait]), 9)
  lock(edit album, 3)
  album.apply(:select(:design("portrait+portrait", ["3", "4"])))
  for name in ["0", "1"] { album.apply(:select(:drop(name))) }
  expect outline(album) == "34||2"
  album.apply(:select(:release("4")))
  expect outline(album) == "3|4|2"
}

test "an approved design is spared, and another with its template doesn't pass for it" {
  (template, first, second): (Text, List<Text>, List<Text>) =
    each(("bleed", ["3"], ["4"]), ("square+square", ["3", "4"], ["5", "6"]))
  var album = album_of(
    numbered([Shot.square, :square, :long_group] + List.filled(2 * first.size, Shot.square)),
    9,
  )
  for names in [first, second] { album.apply(:select(:design(template, names))) }
  designs = "{first.join("")}|{second.join("")}"
  expect outline(album) == "01|2|{designs}"

  approve(edit album, :partner1, 3)
  apply_and_check(edit album, :select(:drop("2")))
  expect outline(album) == "0|1|{designs}" and album.spreads[2].partner1_approves
}

test "a spread isn't kept on its pages for an approval that a new design rules out" {
  var album = album_of(numbered([:square, :square, :long_group, :square, :square, :long_group]), 9)
  approve(edit album, :partner1, 3)
  album.apply(:select(:drop("2")))
  expect outline(album) == "0|1|34|5" and album.spreads[2].layout.template == "square+square"

  add_chosen(edit album, sample("6", :square))
  album.apply(:select(:design("square+square", ["3", "6"])))
  expect outline(album) == "01|36|4|5"
}
