// Sorts the chosen pictures by outfit.
part of selection

fn Selection.sort(edit self, outfits: [Text]) {
  claim succeeds == takes_sort(old self, outfits)
  claim identical(@cards, old @cards) and @designs == old @designs
  claim every each: Text { @order.has(each) == (old @order).has(each) }
  claim if succeeds {
    is_sorted(old @order, name => asked_turn(old self, name, outfits), @order)
  }

  turns = @turns(outfits)
  prove every design in @designs {
    every name in design.names { turns.get(name) == turns.get(design.names[0]) }
  }

  @order = moving.sorted(@order, turns)
}

// Each chosen picture's turn in a sort. A design's pictures share one, and so stay together.
fn Selection.turns(self, outfits: [Text]) -> Map<Text, Int> {
  claim succeeds == takes_sort(self, outfits)
  claim if succeeds {
    every name in @order { result.get(name) == asked_turn(self, name, outfits) }
  }

  keys = @outfit_keys(outfits)
  var turns = Map<Text, Int>()
  for name in @order {
    first = @group_of(name)[0]
    turn = keys.find(@outfit_key(first)) else keys.size
    prove turn == asked_turn(self, name, outfits)
    turns[name] = turn
  }

  turns
}

// The keys of these outfits, which have to be different ones that chosen pictures have.
fn Selection.outfit_keys(self, outfits: [Text]) -> List<Text> {
  claim succeeds == takes_sort(self, outfits)
  claim if succeeds { result == outfits.map(outfit => spelling.key(outfit)) }

  if outfits.is_empty() { fail Refusal.syntax }
  keys = outfits.map(outfit => spelling.key(outfit))
  if keys.any(key => keys.count(each => each == key) > 1) { fail Refusal.itself }
  worn = @order.map(name => @outfit_key(name))
  if not keys.all(key => worn.has(key)) { fail Refusal.outfit }
  keys
}

fn Selection.outfit_key(self, name: Str) -> Text { spelling.key(@cards[name].picture.outfit) }
