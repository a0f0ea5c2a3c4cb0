// What a sort asks, and two things that follow from it.
part of promises

pub spec fn takes_sort(selection: Selection, outfits: [Text]) -> Bool {
  outfits.size > 0 and every outfit in outfits {
    outfits.count(each => are_equivalent(each, outfit)) == 1
      and any name in selection.order { wears(selection, name, outfit) }
  }
}

// A design goes with its first picture, and the outfits that aren't named share the last turn.
pub spec fn asked_turn(selection: Selection, name: Text, outfits: [Text]) -> Int {
  outfits.find_where(outfit => wears(selection, asked_group(selection, name)[0], outfit))
    else outfits.size
}

spec fn wears(selection: Selection, name: Text, outfit: Text) -> Bool {
  selection.cards.get(name) is some(card) and are_equivalent(card.picture.outfit, outfit)
}

// A sort changes neither which pictures are chosen, nor what the partners think of any.
pub proof fn a_sort_only_reorders(outfits: List<Text>, before: Selection, after: Selection) {
  require follows_edit(before, :sort(outfits), after)
  claim every name: Text {
    after.order.has(name) == before.order.has(name) and every partner: Partner {
      opinion_in(after, partner, name) == opinion_in(before, partner, name)
    }
  }
}

pub proof fn a_second_sort_keeps_the_order(
  outfits: List<Text>,
  start: Selection,
  once: Selection,
  twice: Selection,
) {
  require follows_edit(start, :sort(outfits), once), follows_edit(once, :sort(outfits), twice)
  claim twice.order == once.order

  prove every name: Text {
    asked_turn(once, name, outfits) == asked_turn(start, name, outfits)
  } by {
    prove asked_group(once, name) == asked_group(start, name)
    spec first = asked_group(start, name)[0]
    prove once.cards.get(first)?.picture == start.cards.get(first)?.picture
  }

  moving.sorted_pictures_stay(once.order, name => asked_turn(once, name, outfits), twice.order)
}
