fn edit_in(line: Str, sender: Person = :photographer) -> Edit {
  :change(:select(change)) = parse(line, sender) else panic("it's another kind of command")
  change
}

test "ADD reads a picture's shape, outfit and faces" {
  face = Rect { x: 20, y: 10, width: 300, height: 400 }
  expect edit_in("add 경복궁-1 6000x4000 한복 300x400+20+10")
    == :add(Picture { name: "경복궁-1", width: 6000, height: 4000, outfit: "한복", faces: [face] })
}

test "a malformed picture is refused" {
  arguments = each(
    "a 30x20",
    "a 0x20 suit",
    "a 100001x20 suit",
    "a 99999999999999999999x20 suit",
    "a 30x20x10 suit",
    "a 30x20 suit 5x5+1",
    "a 30x20 suit 5x5+-1+1",
    "a\u{1b}[2J 30x20 suit",
    "a 30x20 su\u{2028}it",
  )
  expect edit_in("ADD {arguments}") fails Refusal.syntax
}

test "a face may touch the picture's edge, but not pass it" {
  expect edit_in("ADD a 30x20 suit 10x10+20+10") is :add(_)
  expect edit_in("ADD a 30x20 suit {each("10x10+21+10", "10x10+20+11")}") fails Refusal.faces
}

test "a picture has at most 50 faces, and its name at most 100 bytes" {
  expect edit_in("ADD {"n".repeat(100)} 30x20 suit{" 1x1+0+0".repeat(50)}") is :add(_)
  expect edit_in("ADD a 30x20 suit{" 1x1+0+0".repeat(51)}") fails Refusal.faces
  expect edit_in("ADD {"n".repeat(101)} 30x20 suit") fails Refusal.syntax
}

test "a rectangle reads back as it was written" (rect: Rect) {
  expect parse_rect(rect.notation()) == rect
}

type Corner = Int where 0 <= it <= 3_000
type FaceSide = Int where 1 <= it <= 1_000

test "ADD marks every face on its line, or is refused, whichever words are missing or doubled" (
  marks: [(Corner, Corner, FaceSide)],
) {
  faces = marks.first_items(50).map(((x, y, side)) => Rect { x, y, width: side, height: side })
  (names, sizes, outfits) = (each(0..=2), each(0..=2), each(0..=2))
  start = "ADD{" gate".repeat(names)}{" 6000x4000".repeat(sizes)}{" hanbok".repeat(outfits)}"
  is_well_formed = names == 1 and sizes == 1 and outfits == 1

  change = edit_in("{start}{faces.map(face => " {face.notation()}").join("")}") catch _ {
    expect not is_well_formed
    return
  }

  expect change is :add(picture) and picture.faces == faces
}

test "ADD marks as many faces as were meant, or is refused, whichever character is mistyped" (
  first: (Corner, Corner, FaceSide),
  second: (Corner, Corner, FaceSide)?,
  stray: Char,
) {
  marks = [some(first), second].filter_map(mark => mark)
  faces = marks.map(((x, y, side)) => Rect { x, y, width: side, height: side }.notation())
  outfit = each("hanbok ", "")
  meant = "gate 6000x4000 {outfit}{faces.join(" ")}"
  for at in 0..meant.size {
    for typed in ["", "X", "×", ",", "-", "{stray}"] {
      // The slip takes the place of a character, or comes ahead of it.
      for rest in [meant[at + 1..], meant[at..]] {
        // The rule doesn't catch a missing outfit together with a lost offset, as in "1x1++0".
        if outfit == "" and meant[..at].ends_with("+") and rest.starts_with("+") { continue }
        change = edit_in("ADD {meant[..at]}{typed}{rest}") catch _ { continue }
        expect change is :add(picture) and picture.faces.size == faces.size
      }
    }
  }
}

test "an outfit is refused just if it has a plus sign between two digits, and a name never is" {
  letters = ["", "0", "9", "+", "x", "٣"]
  var words: List<Text> = letters[1..].map(letter => "{letter}")
  for _ in 0..4 {
    words = words.flat_map(word => letters.map(letter => "{word}{letter}"))
  }

  for word in words {
    expect edit_in("ADD {word} 30x20 suit") is :add(_)
    if ["0+0", "0+9", "9+0", "9+9"].any(part => word.contains(part)) {
      expect edit_in("ADD a 30x20 {word}") fails Refusal.syntax
    } else {
      expect edit_in("ADD a 30x20 {word}") is :add(picture) and picture.outfit == word
    }
  }
}

test "CHOOSE, MOVE and MARK read their arguments" {
  expect edit_in("CHOOSE a b") == :choose(["a", "b"])
  expect edit_in("MOVE a BEFORE b") == :move("a", :before, "b")
  expect edit_in("move a after b") == :move("a", :after, "b")
  expect edit_in("MARK a") == :mark("a", [])
  expect edit_in(
    each("MOVE a NEAR b", "MOVE a b", "MARK", "CHOOSE", "DROP", "DROP a b")
  ) fails Refusal.syntax
}

test "an opinion is the sender's own, and the photographer has none" {
  expect edit_in("FAVOR a", :partner(:partner1)) == :judge("a", :partner1, :favor)
  expect edit_in("VETO a", :partner(:partner2)) == :judge("a", :partner2, :veto)
  expect edit_in("NEUTRAL a", :partner(:partner2)) == :judge("a", :partner2, :neutral)
  expect edit_in(each("FAVOR a", "VETO a", "NEUTRAL a"), :photographer) fails Refusal.partners
}

test "a page limit is an even number from 2 to 200" {
  expect parse("PAGES 2", :photographer) == :change(:limit(1))
  expect parse("PAGES 200", :photographer) == :change(:limit(100))
  expect parse("PAGES {each("0", "3", "202", "-2", "many")}", :photographer) fails Refusal.pages
}

test "an approval is the sender's own, and the photographer has none" {
  expect parse("APPROVE 3 17", :partner(:partner2)) == :change(:approve(:partner2, 3, 17))
  expect parse("WITHDRAW 3", :partner(:partner1)) == :change(:withdraw(:partner1, 3))
  expect parse("APPROVE 3", :partner(:partner1)) fails Refusal.syntax
  expect parse(each("APPROVE 3 17", "WITHDRAW 3"), :photographer) fails Refusal.partners
}

test "anyone may send DESIGN and RELEASE, and the template keeps its spelling" {
  sender = each(Person.photographer, Person.partner(:partner1), Person.partner(:partner2))
  expect edit_in("design Stack+square a b c", sender) == :design("Stack+square", ["a", "b", "c"])
  expect edit_in("RELEASE a", sender) == :release("a")
  expect edit_in(each("DESIGN", "DESIGN bleed", "RELEASE", "RELEASE a b")) fails Refusal.syntax
}

test "anyone may send SORT, and the outfits keep their spelling" {
  sender = each(Person.photographer, Person.partner(:partner1), Person.partner(:partner2))
  expect edit_in("sort Gown 한복", sender) == :sort(["Gown", "한복"])
  expect edit_in("SORT", sender) fails Refusal.syntax
}
