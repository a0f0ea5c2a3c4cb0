fn parse_edit(line: Str) -> Edit { parse(line, :photographer) }

test "ADD reads a picture's shape, outfit and faces" {
  face = Rect { x: 20, y: 10, width: 300, height: 400 }
  expect parse_edit("add 경복궁-1 6000x4000 한복 300x400+20+10")
    == :add(Picture { name: "경복궁-1", width: 6000, height: 4000, outfit: "한복", faces: [face] })
}

test "a malformed picture is refused" {
  arguments = each(
    "a 30x20",
    "a 0x20 suit",
    "a 100001x20 suit",
    "a 99999999999999999999x20 suit",
    "a 30x20x10 suit",
    "a 30x20 suit 5x5+1",
    "a 30x20 suit 5x5+-1+1",
    "a\u{1b}[2J 30x20 suit",
    "a 30x20 su\u{2028}it",
  )
  expect parse_edit("ADD {arguments}") fails Refusal.syntax
}

test "a face may touch the picture's edge, but not pass it" {
  expect parse_edit("ADD a 30x20 suit 10x10+20+10") is :add(_)
  expect parse_edit("ADD a 30x20 suit {each("10x10+21+10", "10x10+20+11")}") fails Refusal.faces
}

test "a picture has at most 50 faces, and its name at most 100 bytes" {
  expect parse_edit("ADD {"n".repeat(100)} 30x20 suit{" 1x1+0+0".repeat(50)}") is :add(_)
  expect parse_edit("ADD a 30x20 suit{" 1x1+0+0".repeat(51)}") fails Refusal.faces
  expect parse_edit("ADD {"n".repeat(101)} 30x20 suit") fails Refusal.syntax
}

test "a rectangle reads back as it was written" (rect: Rect) {
  expect parse_rect(rect.notation()) == rect
}

test "MOVE and MARK read their arguments" {
  expect parse_edit("MOVE a BEFORE b") == :move("a", :before, "b")
  expect parse_edit("move a after b") == :move("a", :after, "b")
  expect parse_edit("MARK a") == :mark("a", [])
  expect parse_edit(
    each("MOVE a NEAR b", "MOVE a b", "MARK", "DROP", "DROP a b")
  ) fails Refusal.syntax
}

test "an opinion is the sender's own, and the photographer has none" {
  expect parse("FAVOR a", :partner(:partner1)) == :judge("a", :partner1, :favor)
  expect parse("VETO a", :partner(:partner2)) == :judge("a", :partner2, :veto)
  expect parse("NEUTRAL a", :partner(:partner2)) == :judge("a", :partner2, :neutral)
  expect parse(each("FAVOR a", "VETO a", "NEUTRAL a"), :photographer) fails Refusal.partners
}
