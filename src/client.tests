// A client for tests, which knows only the text that it's sent.

fn words_of(line: Str) -> List<Text> { line.words().map(word => "{word}") }
fn number_in(word: Str) -> Int { word.to_int() else panic("it isn't a number") }

// The rest of each line that begins with this word.
pub fn lines_of(word: Str, update: Str) -> List<Text> {
  update.lines().filter_map(line => "{try line.strip_prefix("{word} ")}")
}

// A SPREAD line, and the FRAME lines that follow it.
pub data SentSpread {
  number: Int,
  version: Int,
  template: Text,
  approvers: List<Text>,
  frames: List<Text> = [],
}

pub fn SentSpread.is_locked(self) -> Bool { @approvers == ["partner1", "partner2"] }
fn SentSpread.names(self) -> List<Text> { @frames.map(line => words_of(line)[1]) }

fn parse_spreads(update: Str) -> List<SentSpread> {
  var spreads = List<SentSpread>()
  for line in update.lines() {
    words = words_of(line)
    if words[0] == "SPREAD" {
      (number, version) = (number_in(words[1]), number_in(words[2]))
      spreads.push(SentSpread { number, version, template: words[3], approvers: words[4..] })
    } else if words[0] == "FRAME" {
      spreads[spreads.size - 1].frames.push(line)
    }
  }

  spreads
}

// The number, version, approvers and pictures of each spread that's sent, as in "1 v9 partner1: a".
pub fn spreads_in(update: Str) -> List<Text> {
  parse_spreads(update).map(spread => {
    approvers = spread.approvers.map(name => " {name}").join("")
    "{spread.number} v{spread.version}{approvers}: {spread.names().join(" ")}"
  })
}

// What a client knows, from reading updates as README.md describes them.
pub data Client {
  pictures: Map<Text, Text> = Map(),
  order: List<Text> = [],
  spreads: List<SentSpread> = [],
  pages: Text = "",
  unplaced: List<Text> = [],
  notes: List<Text> = [],
  designs: List<List<Text>> = [],  // each has its template, and then its pictures
}

pub fn Client.read(edit self, update: Str) {
  @unplaced.clear()
  @notes.clear()
  @designs.clear()
  for spread in parse_spreads(update) {
    at = spread.number - 1
    if at == @spreads.size { @spreads.push(spread) } else { @spreads[at] = spread }
  }

  for line in update.lines() {
    words = words_of(line)
    match words[0] {
      "REMOVED" => _ = @pictures.swap_remove(words[1])
      "PICTURE" => @pictures[words[1]] = line
      "ORDER" => @order = words[1..]
      "PAGES" => {
        @spreads.truncate(number_in(words[1]) / 2)
        @pages = line
      }
      "UNPLACED" => @unplaced.push(words[1])
      "NOTE" => @notes.push(words[1])
      "DESIGN" => @designs.push(words[1..])
      other => expect other is "UPDATE" | "SPREAD" | "FRAME" | "END"
    }
  }
}

// What a client knows after reading these lines, which may have replies among them.
pub fn client_after(received: Str) -> Client {
  var client = Client {}
  for update in received.split_text("END\n") {
    if update.cut_text("UPDATE ").1 is some(rest) { client.read("UPDATE {rest}") }
  }

  client
}

// The pictures on each spread of the whole album, as in "p1 p2|p3".
pub fn outline_of(album: Str) -> Text {
  client_after(album).spreads.map(spread => spread.names().join(" ")).join("|")
}

// Returns the left, top, right and bottom of a rectangle such as "300x400+20+10".
fn edges(word: Str) -> [F64; 4] {
  numbers = word.replace("x", "+").split('+').map(part => F64(number_in(part)))
  [numbers[2], numbers[3], numbers[2] + numbers[0], numbers[3] + numbers[1]]
}

pub fn Client.check_rules(self) {
  var printed = List<Text>()
  for line in @spreads.flat_map(spread => copy spread.frames) {
    [_, name, frame_word, crop_word] = words_of(line) else panic("a FRAME line has four words")
    printed.push(name)
    picture = words_of(@pictures[name])
    expect not picture[4..6].has("veto")

    frame = edges(frame_word)
    crop = edges(crop_word)
    for face in picture[6..].map(word => edges(word)) {
      expect crop[0] <= face[0] and crop[1] <= face[1] and face[2] <= crop[2] and face[3] <= crop[3]
      sides = [face[0], face[2]].map(x => {
        frame[0] + (x - crop[0]) * (frame[2] - frame[0]) / (crop[2] - crop[0])
      })

      expect sides[1] <= 290.0 or sides[0] >= 310.0
    }
  }

  flowing = @spreads.filter(spread => not spread.is_locked()).flat_map(spread => spread.names())
  expect flowing == @order.filter(name => flowing.has(name))
  expect (printed + @unplaced).sorted() == @order.sorted()
  for name, line in @pictures {
    expect @notes.has(name) == (words_of(line)[4..6].has("favor") and not printed.has(name))
  }

  @check_designs()
}

fn Client.check_designs(self) {
  designed = @designs.flat_map(design => copy design[1..])
  expect designed == @order.filter(name => designed.has(name))
  for design in @designs {
    expect " {@order.join(" ")} ".contains(" {design[1..].join(" ")} ")
  }

  for spread in @spreads {
    names = spread.names()
    if names.any(name => designed.has(name)) { expect @designs.has([spread.template] + names) }
  }
}
