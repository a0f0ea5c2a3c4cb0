// A client for tests, which knows only the text that it's sent.

// What a client knows, from reading updates as README.md describes them.
pub data Client {
  pictures: Map<Text, Text> = Map(),
  order: List<Text> = [],
  spreads: List<List<Text>> = [],  // each has its SPREAD line, and then its FRAME lines
  pages: Text = "",
  unplaced: List<Text> = [],
  notes: List<Text> = [],
  designs: List<List<Text>> = [],  // each has its template, and then its pictures
}

pub fn words_of(line: Str) -> List<Text> { line.words().map(word => "{word}") }
fn number_in(word: Str) -> Int { word.to_int() else panic("it isn't a number") }

pub fn Client.read(edit self, update: Str) {
  @unplaced.clear()
  @notes.clear()
  @designs.clear()
  var at = 0
  for line in update.lines() {
    words = words_of(line)
    match words[0] {
      "REMOVED" => _ = @pictures.swap_remove(words[1])
      "PICTURE" => @pictures[words[1]] = line
      "ORDER" => @order = words[1..]
      "SPREAD" => {
        at = number_in(words[1]) - 1
        if at == @spreads.size { @spreads.push([]) }
        @spreads[at] = [line]
      }
      "FRAME" => @spreads[at].push(line)
      "PAGES" => {
        @spreads.truncate(number_in(words[1]) / 2)
        @pages = line
      }
      "UNPLACED" => @unplaced.push(words[1])
      "NOTE" => @notes.push(words[1])
      "DESIGN" => @designs.push(words[1..])
      other => expect other == "UPDATE" or other == "END"
    }
  }
}

// Returns the left, top, right and bottom of a rectangle such as "300x400+20+10".
fn edges(word: Str) -> [F64; 4] {
  numbers = word.replace("x", "+").split('+').map(part => F64(number_in(part)))
  [numbers[2], numbers[3], numbers[2] + numbers[0], numbers[3] + numbers[1]]
}

pub fn Client.check_rules(self) {
  var printed = List<Text>()
  for line in @spreads.flat_map(spread => copy spread[1..]) {
    [_, name, frame_word, crop_word] = words_of(line) else panic("a FRAME line has four words")
    printed.push(name)
    picture = words_of(@pictures[name])
    expect not picture[4..6].has("veto")

    frame = edges(frame_word)
    crop = edges(crop_word)
    for face in picture[6..].map(word => edges(word)) {
      expect crop[0] <= face[0] and crop[1] <= face[1] and face[2] <= crop[2] and face[3] <= crop[3]
      sides = [face[0], face[2]].map(x => {
        frame[0] + (x - crop[0]) * (frame[2] - frame[0]) / (crop[2] - crop[0])
      })

      expect sides[1] <= 290.0 or sides[0] >= 310.0
    }
  }

  flowing = @spreads
    .filter(spread => not spread[0].ends_with(" partner1 partner2"))
    .flat_map(spread => spread[1..].map(line => words_of(line)[1]))
  expect flowing == @order.filter(name => flowing.has(name))
  expect (printed + @unplaced).sorted() == @order.sorted()
  for name, line in @pictures {
    expect @notes.has(name) == (words_of(line)[4..6].has("favor") and not printed.has(name))
  }

  @check_designs()
}

fn Client.check_designs(self) {
  designed = @designs.flat_map(design => copy design[1..])
  expect designed == @order.filter(name => designed.has(name))
  for design in @designs {
    expect " {@order.join(" ")} ".contains(" {design[1..].join(" ")} ")
  }

  for spread in @spreads {
    names = spread[1..].map(line => words_of(line)[1])
    if names.any(name => designed.has(name)) {
      expect @designs.has([words_of(spread[0])[3]] + names)
    }
  }
}
