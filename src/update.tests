// Makes random edits, and checks the rules on the text that a client receives.
import ./actions { Action, commands_for, Name, opening_actions }
import ./client { Client }
import ./samples { Shot }

// The pictures whose designs the action may end.
fn names_in(action: Action) -> List<Name> {
  match action {
    :mark(name, _) | :drop(name) | :release(name) | :judge(name, _, :veto) => [name]
    :design(first, second, third, _) => [some(first), second, third].filter_map(name => name)
    else => []
  }
}

test "after any edits, the rules hold, and a client that skips updates still has the whole album" (
  shots: [Shot],
  steps: [(Action, Bool)],
) {
  var album = Album(), shown = Album(), client = Client {}, previous = Client {}
  var frames_by_version = Map<(Int, Int), List<Text>>()
  for (action, is_listening) in opening_actions(shots).map(action => (action, false)) + steps {
    for command in commands_for(action, album) {
      album.apply(command) catch _ {}
    }

    var newcomer = Client {}
    newcomer.read(between(Album(), album))
    newcomer.check_rules()

    for at, spread in previous.spreads {
      is_withdrawn = action is :withdraw(_, number) and number == at + 1
      if spread.is_locked() and not is_withdrawn { expect newcomer.spreads[at] == spread }
    }

    for design in previous.designs {
      if not names_in(action).any(name => design[1..].has(name.name)) {
        expect newcomer.designs.has(design)
      }
    }

    expect action is :design(_, _, _, _) or newcomer.designs.all(each => previous.designs.has(each))

    // A number and a version always mean the same frames, so it's safe to approve by them.
    for spread in newcomer.spreads {
      key = (spread.number, spread.version)
      expect frames_by_version.get_or_insert(key, spread.frames) == spread.frames
    }

    if is_listening {
      client.read(between(shown, album))
      shown = album
      expect client == newcomer
    }

    previous = newcomer
  }
}
