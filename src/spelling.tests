import ./actions { Action, commands_for, opening_actions }
import ./album { Album, Command }
import ./picture { Picture }
import ./refusal { Refusal }
import ./samples { hanbok, palace, Shot, suit }
import ./update

// Three spellings for each of the names and outfits that actions use. Some of the words differ only
// in case, or in a way that isn't canonical, such as width.
const spellings: Map<Text, List<Text>> = Map.of_pairs([
  ("a", palace.spellings()),
  ("b", ["\u{c5}", "A\u{30a}", "\u{212b}"]),
  ("c", ["\u{1ead}", "a\u{323}\u{302}", "a\u{302}\u{323}"]),
  ("d", ["\u{1eac}", "A\u{323}\u{302}", "\u{c2}\u{323}"]),
  ("e", ["KK", "\u{212a}K", "K\u{212a}"]),
  ("f", ["\u{ff2b}K", "\u{ff2b}\u{212a}", "\u{ff2b}K"]),
  ("g", ["\u{6a02}", "\u{f914}", "\u{f95c}"]),
  ("true", hanbok.spellings()),
  ("false", suit.spellings()),
])

type Way = Int where 0 <= it <= 2

fn spell(word: Str, way: Way) -> Text { spellings[word][way] }

fn spell_in_turn(words: [Text], way: Way, other_way: Way) -> List<Text> {
  List.filled_by(words.size, at => spell(words[at], if at % 2 == 0 { way } else { other_way }))
}

fn respelled(command: Command, way: Way, other_way: Way) -> Command {
  :select(change) = command else return command
  :select(match change {
    :add(picture) => :add(Picture {
      ..picture,
      name: spell(picture.name, way),
      outfit: spell(picture.outfit, other_way),
    })
    :mark(name, faces) => :mark(spell(name, way), faces)
    :remove(name) => :remove(spell(name, way))
    :choose(names) => :choose(names.map(name => spell(name, way)))
    :drop(name) => :drop(spell(name, way))
    :move(name, side, neighbor) => :move(spell(name, way), side, spell(neighbor, other_way))
    :judge(name, partner, opinion) => :judge(spell(name, way), partner, opinion)
    :design(template, names) => :design(template, spell_in_turn(names, way, other_way))
    :release(name) => :release(spell(name, way))
    :sort(outfits) => :sort(spell_in_turn(outfits, way, other_way))
  })
}

fn refusal_of(edit album: Album, command: Command) -> Refusal? {
  album.apply(command) catch refusal { return refusal }
  none
}

// The words of the whole album, with each spelling replaced by the plain word that it stands for.
fn plain_words(album: Album) -> List<Text> {
  update.between(Album(), album).words().map(word => {
    spellings.keys().first_where(plain => spellings[plain].has(word)) else "{word}"
  })
}

test "however names and outfits are spelled, edits have the same outcomes and make the same album" (
  shots: [Shot],
  actions: [Action],
  ways: [(Way, Way); 32],
) {
  var plain = Album(), mixed = Album()
  for at, action in opening_actions(shots) + actions {
    (way, other_way) = ways[at % ways.size]
    for command in commands_for(action, plain) {
      spelled = respelled(command, way, other_way)
      refusal = refusal_of(edit mixed, spelled)
      expect refusal == refusal_of(edit plain, command)
      if refusal is none and spelled is :select(:add(picture)) {
        expect mixed.selection.cards[picture.name].picture == picture
      }
    }

    expect plain_words(mixed) == plain_words(plain)
  }
}
