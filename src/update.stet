// Writes the updates that clients are sent. README.md describes their lines.
import ./album { Album }
import ./selection { Card, Selection }

// The lines that bring a client from the album that it was last shown to the current one.
pub fn between(shown: Album, current: Album) -> Text {
  var lines = "UPDATE {current.revision}\n"
  add_selection(edit lines, shown.selection, current.selection)
  lines + "END\n"
}

fn add_selection(edit lines: Text, shown: Selection, current: Selection) {
  for name, card in current.cards {
    if shown.cards.get(name) != card { lines.add(picture_line(card)) }
  }
}

fn picture_line(card: Card) -> Text {
  picture = card.picture
  faces = picture.faces.map(face => " {face.notation()}").join("")
  "PICTURE {picture.name} {picture.width}x{picture.height} {picture.outfit}{faces}\n"
}
