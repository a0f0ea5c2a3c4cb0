// When an edit makes a design, and when it ends one.
part of promises

// The designs are those that the edit doesn't end, and any that it makes.
pub spec fn has_asked_designs(before: Selection, change: Edit, after: Selection) -> Bool {
  (every design in before.designs {
    is_ended(design, before, change, after) or after.designs.has(design)
  })
    and (every design in after.designs {
      (before.designs.has(design) and not is_ended(design, before, change, after))
        or is_made(design, before, change, after)
    })
    and if change is :design(_, _) {
      any design in after.designs { is_made(design, before, change, after) }
    }
}

pub spec fn is_made(design: Design, before: Selection, change: Edit, after: Selection) -> Bool {
  change is :design(template, names)
    and templates.all.has(design.template)
    and design.template.name == template
    and design.names == names.map(name => before.meaning(name))
    and every name in design.names { has_safe_crop(name, design, after) }
}

spec fn is_ended(design: Design, before: Selection, change: Edit, after: Selection) -> Bool {
  match change {
    :release(name) | :drop(name) | :judge(name, _, :veto) => design.names.has(before.meaning(name))
    :design(_, names) => any name in names { design.names.has(before.meaning(name)) }
    :mark(name, faces) => not has_faces(before, before.meaning(name), faces)
      and not has_safe_crop(before.meaning(name), design, after)
    :add(_) | :remove(_) | :choose(_) | :move(_, _, _) | :judge(_, _, :favor | :neutral) => false
    :sort(_) => false
  }
}

// If the design has a frame for this picture, the picture suits it.
pub spec fn has_safe_crop(name: Text, design: Design, selection: Selection) -> Bool {
  every at, frame in design.template.frames {
    if design.names[at] == name {
      selection.cards.get(name) is some(card) and suits(card.picture, frame)
    }
  }
}

// A move or a sort takes a picture's whole design, or else the picture alone.
pub spec fn asked_group(selection: Selection, name: Text) -> [Text] {
  at = selection.designs.find_where(design => design.names.has(name)) else return [name]
  selection.designs[at].names
}

// A design goes only by a command that names one of its pictures, and comes only by DESIGN.
pub spec fn keeps_designs(before: Selection, after: Selection, command: Command) -> Bool {
  (every design in before.designs {
    after.designs.has(design)
      or any name in endangered_by(command) { design.names.has(before.meaning(name)) }
  })
    and every design in after.designs {
      before.designs.has(design) or command is :select(:design(_, _))
    }
}

spec fn endangered_by(command: Command) -> [Text] {
  match command {
    :select(:design(_, names)) => names
    :select(:release(name) | :drop(name) | :judge(name, _, :veto) | :mark(name, _)) => [name]
    else => []
  }
}
