// Parses a line from a client. README.md lists the commands.
import ./album { Command, SpreadLimit }
import ./geometry { Length, Offset, Rect }
import ./people { Partner, Person }
import ./picture { are_valid_faces, Picture, Word }
import ./refusal { Refusal }
import ./selection { Edit, Opinion, Side }

// Returns the token in a connection's first line, which is "HELLO token".
pub fn parse_hello(line: [u8]) -> Text? {
  [command, token] = (try line.utf8()).words().list() else return none
  if command.equals_no_case_ascii("HELLO") { token } else { none }
}

pub type Request = change(Command) | fits(names: List<Text>)

pub fn parse(line: [u8], sender: Person) -> Request {
  claim if succeeds and result is :change(command) { command.may_come_from(sender) }

  text = line.utf8() else fail Refusal.syntax
  words = text.words().list()
  verb = words.first() else fail Refusal.syntax
  match verb.upper_ascii() {
    "FITS" => :fits(parse_names(words[1..]))
    other => :change(parse_command(other, words[1..], sender))
  }
}

fn parse_command(command: Str, arguments: [Str], sender: Person) -> Command {
  match command {
    "PAGES" => :limit(parse_page_limit(only(arguments)) else fail Refusal.pages)
    "APPROVE" => {
      [number, version] = arguments else fail Refusal.syntax
      :approve(as_partner(sender), parse_number(number), parse_number(version))
    }
    "WITHDRAW" => :withdraw(as_partner(sender), parse_number(only(arguments)))
    other => :select(parse_edit(other, arguments, sender))
  }
}

fn parse_edit(command: Str, arguments: [Str], sender: Person) -> Edit {
  match command {
    "ADD" => :add(parse_picture(arguments))
    "MARK" => :mark(arguments.first() else fail Refusal.syntax, parse_faces(arguments[1..]))
    "REMOVE" => :remove(only(arguments))
    "CHOOSE" => :choose(parse_names(arguments))
    "DROP" => :drop(only(arguments))
    "MOVE" => parse_move(arguments) else fail Refusal.syntax
    "SORT" => :sort(parse_names(arguments))
    "DESIGN" => :design(arguments.first() else fail Refusal.syntax, parse_names(arguments[1..]))
    "RELEASE" => :release(only(arguments))
    "FAVOR" => :judge(only(arguments), as_partner(sender), Opinion.favor)
    "VETO" => :judge(only(arguments), as_partner(sender), Opinion.veto)
    "NEUTRAL" => :judge(only(arguments), as_partner(sender), Opinion.neutral)
    else => fail Refusal.unknown
  }
}

fn as_partner(sender: Person) -> Partner {
  :partner(partner) = sender else fail Refusal.partners
  partner
}

fn only(arguments: [Str]) -> Text {
  [argument] = arguments else fail Refusal.syntax
  argument
}

fn parse_names(arguments: [Str]) -> List<Text> {
  if arguments.is_empty() { fail Refusal.syntax }
  arguments.map(name => "{name}")
}

fn parse_number(text: Str) -> Int { text.to_int() else fail Refusal.syntax }

fn parse_page_limit(text: Str) -> SpreadLimit? {
  pages = try text.parse_digits(10)
  if pages % 2 == 0 { SpreadLimit.of(pages / 2) } else { none }
}

fn parse_move(arguments: [Str]) -> Edit? {
  [name, side, neighbor] = arguments else return none
  :move(name, try Side.from_name(side.lower_ascii()), neighbor)
}

fn parse_picture(arguments: [Str]) -> Picture {
  [name, size, outfit, ..] = arguments else fail Refusal.syntax
  (width, height) = parse_size(size) else fail Refusal.syntax

  // A face that passed for the outfit would be unmarked. This is no rule of a Picture, since a
  // saved one may have such an outfit.
  if resembles_face(outfit) { fail Refusal.syntax }
  faces = parse_faces(arguments[3..])
  if not are_valid_faces(faces, width, height) { fail Refusal.faces }
  Picture { name: parse_word(name), width, height, outfit: parse_word(outfit), faces }
}

// The word has a plus sign between two digits, as even a mistyped rectangle usually does.
fn resembles_face(word: [u8]) -> Bool {
  any at in 1..word.size - 1 {
    word[at - 1].is_digit() and word[at] == '+' and word[at + 1].is_digit()
  }
}

fn parse_word(text: Str) -> Word { Word.of(text) else fail Refusal.syntax }

fn parse_faces(arguments: [Str]) -> List<Rect> {
  arguments.map(text => parse_rect(text) else fail Refusal.syntax)
}

// Reads a size such as "6000x4000".
fn parse_size(text: Str) -> (Length, Length)? {
  [width, height] = text.split('x').list() else return none
  (try Length.of(try width.parse_digits(10)), try Length.of(try height.parse_digits(10)))
}

// Reads a rectangle such as "300x400+20+10".
fn parse_rect(text: Str) -> Rect? {
  [size, x, y] = text.split('+').list() else return none
  (width, height) = try parse_size(size)
  Rect {
    x: try Offset.of(try x.parse_digits(10)),
    y: try Offset.of(try y.parse_digits(10)),
    width,
    height,
  }
}
