// Which commands reflow the album, and when a reflow is thrown away.
part of album

type Reflowing = not_needed | always | if_it_holds_more | if_it_costs_no_approval

// This is asked before the command is applied.
fn Album.reflowing_after(self, command: Command) -> Reflowing {
  match command {
    // The picture isn't among the chosen, so it can't affect the spreads.
    :select(:add(_) | :remove(_)) => :not_needed

    // Pictures may cross a spread once it's locked, which can make room for one that was left out.
    // If it doesn't, the other spreads stay as they are, since the couple may be about to approve
    // them.
    :approve(partner, number, _) if @would_lock(partner, number) => :if_it_holds_more
    :approve(_, _, _) => :not_needed

    // The same faces mustn't cost an approval, even by a reflow that a new lock left waiting.
    :select(:mark(name, faces)) if @selection.is_marked_with(name, faces) =>
      :if_it_costs_no_approval
    :select(_) | :limit(_) | :withdraw(_, _) => :always
  }
}

fn Album.would_lock(self, partner: Partner, number: Int) -> Bool {
  if not (1 <= number <= @spreads.size) { return false }
  spread = @spreads[number - 1]
  spread.has_approval() and not spread.is_approved_by(partner)
}

// Ends every command. The album takes a new selection or limit only here, together with the spreads
// that go with it.
fn Album.settle(edit self, take edited: Selection?, limit: SpreadLimit, reflowing: Reflowing) {
  spec wanted = (old edited) else old @selection
  proved require allows_locked(edited else @selection, @spreads)
    and cuts_off_no_locked(@spreads, limit)
  proved require reflowing is :always
    or (limit == @spread_limit and is_same_for_layout(@selection, edited else @selection))

  claim identical(@selection, wanted) and @spread_limit == limit and is_reflow_of(old self, self)
  claim if reflowing is :not_needed { @spreads == old @spreads }
  claim if reflowing is :if_it_costs_no_approval { keeps_every_approval(old @spreads, @spreads) }
  claim if reflowing is :always or (old self).is_laid_out() { @is_laid_out() }
  claim if reflowing is :if_it_holds_more and follows_order(old @spreads, @selection.order) {
    @is_laid_out()
  }

  selection = edited else @selection
  prove if reflowing is not :always {
    holds_the_most(@spreads, selection, limit) == holds_the_most(@spreads, @selection, limit)
  } by {
    other_cards_are_ignored(@spreads, @selection, selection)
  }

  if reflowing is not :not_needed {
    proof locked_pictures_appear_once(self)
    reflowed = reflow(selection, @spreads, limit, @revision + 1)
    proof as_much_is_the_most(@spreads, reflowed, selection, limit)
    if reflowing.accepts(reflowed, @spreads, selection) { @spreads = reflowed }
  }

  if take edited is some(taken) { @selection = taken }
  @spread_limit = limit
}

fn Reflowing.accepts(self, reflowed: [Spread], before: [Spread], selection: Selection) -> Bool {
  match self {
    :not_needed => false
    :always => true
    :if_it_holds_more => merit_held(reflowed, selection) > merit_held(before, selection)
    :if_it_costs_no_approval => costs_no_approval(before, reflowed)
  }
}

fn costs_no_approval(before: [Spread], after: [Spread]) -> Bool {
  claim result == keeps_every_approval(before, after)

  every at, spread in before { not spread.has_approval() or after.get(at) == spread }
}

// Nothing has changed in the spreads but what a reflow may change.
spec fn is_reflow_of(before: Album, after: Album) -> Bool {
  after.revision == before.revision
    and keeps_locked(before.spreads, after.spreads)
    and renews(before.spreads, after.spreads, before.revision + 1)
    and changes_crops_safely(before.spreads, after.spreads, withdrawn: none)
}

// The selection still has the locked spreads' pictures, and no design that goes against them.
spec fn allows_locked(selection: Selection, spreads: [Spread]) -> Bool {
  every spread in spreads {
    if spread.is_locked() {
      is_offered(spread.layout, selection) and honors_designs(spread.layout, selection.designs)
    }
  }
}
