// Writes the updates that clients are sent. README.md describes their lines.
import ./album { Album }
import ./omissions
import ./people { Partner }
import ./selection { Card, Selection }
import ./spread { Spread }

// The lines that bring a client from the album that it was last shown to the current one.
pub fn between(shown: Album, current: Album) -> Text {
  var lines = "UPDATE {current.revision}\n"
  add_selection(edit lines, shown.selection, current.selection)
  for at, spread in current.spreads {
    if shown.spreads.get(at) != spread { add_spread(edit lines, at + 1, spread) }
  }

  lines.add("PAGES {2 * current.spreads.size} {2 * current.spread_limit}\n")
  for each in omissions.unplaced(current) { lines.add("UNPLACED {each.name} {each.reason.name}\n") }
  for each in omissions.missing_favorites(current) {
    note = "this favorite is left out because {each.reason.explanation}"
    lines.add("NOTE {each.name} {each.reason.name} {note}\n")
  }

  add_designs(edit lines, current.selection)
  lines + "END\n"
}

fn add_designs(edit lines: Text, selection: Selection) {
  by_first = Map.of(selection.designs, design => (design.names[0], design))
  for name in selection.order {
    design = by_first.get(name) else continue
    lines.add("DESIGN {design.template.name} {design.names.join(" ")}\n")
  }
}

fn add_selection(edit lines: Text, shown: Selection, current: Selection) {
  for name, _ in shown.cards {
    if not current.cards.has(name) { lines.add("REMOVED {name}\n") }
  }

  for name, card in current.cards {
    if shown.cards.get(name) != card { lines.add(picture_line(card)) }
  }

  if current.order != shown.order {
    lines.add("ORDER{current.order.map(name => " {name}").join("")}\n")
  }
}

fn picture_line(card: Card) -> Text {
  picture = card.picture
  shape = "{picture.width}x{picture.height}"
  opinions = "{card.partner1.name} {card.partner2.name}"
  faces = picture.faces.map(face => " {face.notation()}").join("")
  "PICTURE {picture.name} {shape} {picture.outfit} {opinions}{faces}\n"
}

fn add_spread(edit lines: Text, number: Int, spread: Spread) {
  lines.add("SPREAD {number} {spread.version} {spread.layout.template}")
  for partner in Partner.all {
    if spread.is_approved_by(partner) { lines.add(" {partner.name}") }
  }

  lines.add("\n")
  for placed in spread.layout.placements {
    lines.add("FRAME {placed.picture.name} {placed.frame.notation()} {placed.crop.notation()}\n")
  }
}
