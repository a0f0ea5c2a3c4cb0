// The steps of a scene, which is a test that runs the real main on a simulated network, disk and
// clock.
import server/scenarios { write_bytes }
import ../main

pub const everyone: List<Text> = ["partner1", "partner2", "photographer"]

pub fn token_of(person: Str) -> Text { "the-secret-token-of-{person}" }

// Starts the server, and signs everyone in on a connection that has their name.
pub fn with_table(files: [(Str, [u8])] = [], scenario: fn()) {
  tokens = everyone.map(person => "{person}:{token_of(person)}").join(",")
  scenarios.run(
    main.main,
    settings: ["--listen", "127.0.0.1:8090", "TOKENS={tokens}"],
    files: files,
    () => {
      for person in everyone {
        expect send(person, "HELLO {token_of(person)}").ends_with("END\nOK {person}\n")
      }

      scenario()
    },
  )
}

// Sends a line on the named connection, which stays open, and returns what arrives.
pub fn send(connection: Str, line: Str) -> Text {
  write_bytes(connection, "{line}\n", 10s).bytes().utf8_lossy()
}

pub fn receive(connection: Str) -> Text { write_bytes(connection, "", 1s).bytes().utf8_lossy() }

// Empties everyone's connection, so that what arrives next is news.
pub fn skip_updates() {
  for person in everyone { _ = receive(person) }
}

// The first two words of the reply to a line, such as "OK 3" or "ERR exists".
pub fn outcome(connection: Str, line: Str) -> Text {
  reply = send(connection, line)
    .lines()
    .first_where(each => { each.starts_with("OK ") or each.starts_with("ERR ") })

  (reply else "").words().list().first_items(2).join(" ")
}

// Sends a line that has to be accepted, and returns just its update.
pub fn accepted(person: Str, line: Str) -> Text {
  _ = receive(person)
  update = send(person, line)
  expect update.contains("END\nOK ")
  update
}

// The whole album, as it's sent to someone who signs in on a new connection.
pub fn greeting(connection: Str) -> Text { send(connection, "HELLO {token_of("photographer")}") }
