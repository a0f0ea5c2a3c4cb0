// The pictures on the table.
import server/store
import ./picture { Picture, Word }
import ./refusal { Refusal }

pub const max_pictures = 2_000

pub data Card { picture: Picture }

pub type Selection { pub readonly cards: Map<Text, Card> = Map() }

pub Selection is store.Row

pub fn Selection.new() -> Selection { Selection {} }

pub fn Selection.add(edit self, picture: Picture) {
  if @cards.has(picture.name) { fail Refusal.exists }
  if @cards.size >= max_pictures { fail Refusal.full }
  @cards[picture.name] = Card { picture }
}
