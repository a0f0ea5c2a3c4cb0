// Plays the example in README.md.
import server/scenarios
import ./steps { send, token_of, with_table }

with scenarios

const instructions: [u8] = embed "../../README.md"

// Each line that's typed in the example, and what the server then sends.
fn exchanges() -> List<(Text, Text)> {
  var found = List<(Text, Text)>()
  for line in instructions.utf8_lossy().lines() {
    if line.strip_prefix("    > ") is some(typed) {
      found.push((typed, ""))
    } else if line.strip_prefix("    ") is some(sent) and not found.is_empty() {
      found[found.size - 1].1.add("{sent}\n")
    }
  }

  found
}

test "README.md's example runs as it's shown" {
  expect exchanges().any(((typed, _)) => typed.starts_with("MOVE "))
  with_table(() => {
    var terminal = ""
    for (typed, sent) in exchanges() {
      if typed.strip_prefix("HELLO (") is some(rest) {
        person = rest.trim_suffix("'s token)")
        terminal = "{person}'s terminal"
        expect send(terminal, "HELLO {token_of(person)}") == sent
      } else {
        expect send(terminal, typed) == sent
      }
    }
  })
}
