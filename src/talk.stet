// Handles one connection. An edit is confirmed, and shown to the others, only once it's on disk.
import error
import net
import server/auth_throttle
import server/config
import server/listener
import server/rules
import server/saved_state
import ./album { Album, Command }
import ./people { Person, person_named }
import ./refusal { Refusal }
import ./request
import ./state { database, State }
import ./templates
import ./update

const max_line_size = 4_096

pub const options: listener.Options = listener.Options {
  read_timeout: 30s,
  request_read_timeout: 60s,
  shutdown_timeout: 4s,
  memory_per_connection: 8 << 20,  // Each keeps the album that it last showed.
}

pub fn handle_connection(edit connection: listener.Connection, tokens: config.Tokens) {
  // A stranger is sent nothing of the album, since it isn't even read.
  claim before saved_state.Database.state(_) { sign_in returned _ }
  claim before saved_state.Database.watch { sign_in returned _ }
  claim before saved_state.Database.change { sign_in returned _ }

  // A command acts only as the person who signed in on this connection.
  claim before State.apply(_, command) {
    any sign_in(_, _, _) returned person { command.may_come_from(person) }
  }

  // It only hangs up on a stranger. Anyone else stays until the connection or the store fails.
  claim if succeeds { sign_in never returned _ }

  connection.mark_idle()
  hello = connection.read_line(max_line_size)
  person = sign_in(connection.socket, hello, tokens) catch refusal {
    return connection.send(refusal_line(refusal))
  }

  connection.idle_timeout = forever  // Someone may only be watching.
  var shown = copy database.state().album
  connection.send("{update.between(Album(), shown)}OK {person.name()}\n")
  loop {
    line = next_line(edit connection, edit shown)
    reply = respond(line, person) catch e {
      match e {
        Refusal(refusal) => refusal_line(refusal)
        error.Error(failure) => {
          Log.line("can't save an edit: {failure}")
          refusal_line(if failure.had_no_effect() { :unsaved } else { :unsure })
        }
      }
    }

    // The update goes first, so a client that has its reply also has what the edit did.
    catch_up(edit connection, edit shown)
    connection.send(reply)
  }
}

fn sign_in(socket: net.Conn, hello: [u8], tokens: config.Tokens) -> Person {
  claim if succeeds {
    any auth_throttle.verify_token_text(_, token, known) returned :valid(name) {
      name == result.name() and request.parse_hello(hello) == token and identical(known, tokens)
    }
  }

  token = request.parse_hello(hello) else fail Refusal.token
  match auth_throttle.verify_token_text(socket, token, tokens) {
    :valid(name) => person_named(name) else panic("main has checked the tokens' names")
    :invalid => fail Refusal.token
    :try_later => fail Refusal.later
  }
}

// Waits for the client's next line, and sends it the others' edits in the meantime.
fn next_line(edit connection: listener.Connection, edit shown: Album) -> List<u8> {
  loop {
    catch_up(edit connection, edit shown)
    revision = shown.revision
    news = database.watch(state => state.album.revision != revision) catch failure {
      Log.line("can't watch the album: {failure}")
      fail listener.EndReason.aborted
    }

    connection.mark_idle()
    return connection.read_line_or(max_line_size, news.key, () => news.is_due()) else continue
  }
}

// A client that has fallen behind gets one update for all that it missed, so nothing queues up.
fn catch_up(edit connection: listener.Connection, edit shown: Album) {
  if database.state().album.revision == shown.revision { return }
  previous = replace(edit shown, database.state().album)
  connection.send(update.between(previous, shown))
}

fn respond(line: [u8], sender: Person) -> Text {
  match request.parse(line, sender) {
    :change(command) => carry_out(command)
    :fits(names) => list_fits(database.state().album, names)
  }
}

fn list_fits(album: Album, names: [Text]) -> Text {
  fitting = templates.holding(album.selection.pictures_named(names))
  "FITS{fitting.map(name => " {name}").join("")}\nOK {album.revision}\n"
}

fn carry_out(command: Command) -> Text {
  revision = database.change(rules.no_caller(), (state, _) => {
    state.apply(command)
    state.album.revision
  })

  "OK {revision}\n"
}

fn refusal_line(refusal: Refusal) -> Text { "ERR {refusal.name} {refusal.explanation}\n" }

pub fn send_goodbye(socket: net.Conn, reason: listener.EndReason) {
  match reason {
    :full => _ = Net.write(socket, "BYE the server is full\n")
    :too_long => _ = Net.write(socket, "BYE that line is too long\n")
    :draining => _ = Net.write(socket, "BYE the server is stopping\n")
    :idle | :stopped(_) | :closed | :aborted => {}
  }
}
