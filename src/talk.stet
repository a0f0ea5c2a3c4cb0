// Handles one connection. An edit is confirmed only once it's on disk.
import error
import net
import server/listener
import server/rules
import ./refusal { Refusal }
import ./request
import ./state { database }

const max_line_size = 4_096

pub const options: listener.Options = listener.Options { read_timeout: 30s, shutdown_timeout: 4s }

pub fn handle_connection(edit connection: listener.Connection) {
  loop {
    connection.mark_idle()
    line = connection.read_line(max_line_size)
    reply = respond(line) catch e {
      match e {
        // The client may be speaking another protocol, so its later lines mustn't run as commands.
        Refusal(:unknown) => return connection.send(refusal_line(:unknown))
        Refusal(refusal) => refusal_line(refusal)
        error.Error(failure) => {
          Log.line("can't save an edit: {failure}")
          refusal_line(if failure.had_no_effect() { :unsaved } else { :unsure })
        }
      }
    }

    connection.send(reply)
  }
}

fn respond(line: [u8]) -> Text {
  :add(picture) = request.parse(line)
  database.change(rules.no_caller(), (state, _) => state.selection.add(picture))
  "OK\n"
}

fn refusal_line(refusal: Refusal) -> Text { "ERR {refusal.name} {refusal.explanation}\n" }

pub fn send_goodbye(socket: net.Conn, reason: listener.EndReason) {
  match reason {
    :full => _ = Net.write(socket, "BYE the server is full\n")
    :too_long => _ = Net.write(socket, "BYE that line is too long\n")
    :draining => _ = Net.write(socket, "BYE the server is stopping\n")
    :idle | :stopped(_) | :closed | :aborted => {}
  }
}
