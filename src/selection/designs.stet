// Finds, makes and ends designs.
part of selection

pub fn Selection.design_of(self, name: Str) -> Design? {
  claim every design in @designs {
    if design.names.has(name) { result == design }
  }

  claim if result is some(design) { @designs.has(design) and design.names.has(name) }

  @designs.first_where(design => design.names.has(name))
}

// The picture's whole design, or else the picture alone.
fn Selection.group_of(self, name: Str) -> List<Text> {
  claim every design in @designs {
    if design.names.has(name) { result == design.names }
  }

  claim result == [name] or any design in @designs { design.names.has(name) }
  claim result == asked_group(self, name)

  @design_of(name)?.names else [name]
}

fn Selection.design(edit self, template_name: Text, spelled: List<Text>) {
  claim identical(@cards, old @cards)
  claim every each: Text { @order.has(each) == (old @order).has(each) }
  claim if succeeds {
    has_asked_order(old self, :design(template_name, spelled), @order)
      and has_asked_designs(old self, :design(template_name, spelled), self)
  }

  @adopt(@draft(template_name, spelled))
}

// The design that's asked for, if it can be made.
fn Selection.draft(self, template_name: Text, spelled: List<Text>) -> Design {
  claim if succeeds {
    is_made(result, self, :design(template_name, spelled), self) and @can_adopt(result)
  }

  pictures = @pictures_named(spelled)
  if pictures.is_empty() { fail Refusal.syntax }
  template =
    templates.all.first_where(each => each.name == template_name) else fail Refusal.template
  if template.frames.size != pictures.size { fail Refusal.template }
  names: List<Text> = pictures.map(picture => "{picture.name}")
  if not names.all(name => @order.has(name)) { fail Refusal.unchosen }
  if names.any(name => @cards[name].is_vetoed()) { fail Refusal.vetoed }
  if not template.holds(pictures) { fail Refusal.unfit }

  prove names == spelled.map(name => @meaning(name))
  Design { template, names }
}

spec fn Selection.can_adopt(self, design: Design) -> Bool {
  every name in design.names {
    design.names.count(each => each == name) == 1
      and @order.has(name)
      and @cards.get(name) is some(card)
      and not card.is_vetoed()
  }
}

fn Selection.adopt(edit self, design: Design) {
  proved require @can_adopt(design)
  claim identical(@cards, old @cards)
  claim every each: Text { @order.has(each) == (old @order).has(each) }
  claim is_moved(old @order, design.names[1..], :after, design.names[..1], @order)
  claim every each: Design {
    @designs.has(each)
      == (each == design or ((old @designs).has(each) and are_apart(each.names, design.names)))
  }

  @designs.retain(older => not older.names.any(name => design.names.has(name)))
  @order = moved(@order, design.names[1..], :after, design.names[..1])
  @designs.push(design)
}

fn Selection.release(edit self, name: Str) {
  claim identical(@cards, old @cards) and @order == old @order
  claim if succeeds { is_released(old @designs, name, @designs) }

  if not @cards.has(name) { fail Refusal.missing }
  if @design_of(name) is none { fail Refusal.undesigned }
  @end_design(name)
}

spec fn is_released(before: [Design], name: Str, after: [Design]) -> Bool {
  every design: Design {
    after.has(design) == (before.has(design) and not design.names.has(name))
  }
}

fn Selection.end_design(edit self, name: Str) {
  claim identical(@cards, old @cards) and @order == old @order
  claim is_released(old @designs, name, @designs)

  @designs.retain(design => not design.names.has(name))
}
