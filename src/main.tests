// Scenes of starting and stopping the server, and of its connections. src/scenes/ has the others.
import server/scenarios { checkpoint, run_command, send_sigterm, wait, write_bytes }
import ./scenes/books { choose_portraits }
import ./scenes/steps { everyone, outcome, receive, send, token_of, with_table }

with scenarios

const unknown_reply = "ERR unknown there's no such command\n"

type Printable = u8 where '!' <= it <= '~'

// Runs the server with these settings, until it exits.
fn expect_no_start(settings: [Str], complaint: Str) {
  scenarios.run(main, autostart: false, settings: settings, () => {
    ended = run_command("--listen 127.0.0.1:8090")
    expect ended.exit_code == 2 and ended.stdout == "" and ended.stderr.contains(complaint)
  })
}

test "the server doesn't start with a token for anyone but the three" {
  expect_no_start(
    ["TOKENS=bride:{"x".repeat(32)}"],
    "each name in TOKENS has to be partner1, partner2 or photographer",
  )
}

test "the server doesn't start without its data folder, once it's told that there is one" {
  expect_no_start(["TOKENS=partner1:{token_of("partner1")}", "DATA_THERE=1"], "DATA_THERE")
}

test "a stranger sees nothing and changes nothing" {
  with_table(() => {
    first_line = each("HELLO a-guess-at-a-long-token", "HELLO", "ADD gate 30x20 hanbok", "FAVOUR a")
    reply = write_bytes("stranger", "{first_line}\nADD gate 30x20 hanbok\n", 1s)
    expect reply.bytes() == "ERR token begin with HELLO and a valid token\n" and reply.is_closed()
    expect receive("partner1") == ""
  })
}

test "a typo or a second HELLO is refused, and the next line is run for the same person" {
  with_table(() => {
    expect outcome("partner1", "ADD a 6000x4000 o") == "OK 1"
    reply = write_bytes("partner1", "FAVOUR a\nHELLO {token_of("partner2")}\nFAVOR a\n", 1s)
    text = reply.bytes().utf8_lossy()
    expect text.starts_with(
      "{unknown_reply.repeat(2)}UPDATE 2\nPICTURE a 6000x4000 o favor neutral\n"
    )
    expect text.ends_with("END\nOK 2\n") and not reply.is_closed()
  })
}

test "no mistyped command word changes anything, or signs anyone out" (
  place: u8,
  stray: Printable,
) {
  with_table(() => {
    choose_portraits("a")
    for line in [
      "ADD b 30x20 o", "DROP a", "VETO a", "APPROVE 1 2", "PAGES 2", "FITS a", "HELLO x",
    ] {
      at = Int(place) % (line.find_or_end(' ') + 1)
      for person in everyone {
        expect send(person, "{line[..at]}{Char(stray)}{line[at..]}") == unknown_reply
      }
    }

    expect everyone.all(person => outcome(person, "FITS a") == "OK 2")
  })
}

test "a blank line or a bad argument is refused, and the connection stays open" {
  with_table(() => {
    expect outcome("partner1", each("", "MOVE a")) == "ERR syntax"
    expect outcome("partner1", "PAGES 40\r") == "OK 1"
  })
}

test "a line that isn't UTF-8 is refused, and the next may have tabs, lower case and END as a name" {
  with_table(() => {
    reply = write_bytes("partner1", concat(["ADD ", [0xff], " 60x40 o\n"]), 1s)
    expect reply.bytes().starts_with("ERR syntax ") and not reply.is_closed()
    expect send("partner1", "add\tEND\t60x40\to")
      == "UPDATE 1\nPICTURE END 60x40 o neutral neutral\nPAGES 0 200\nEND\nOK 1\n"
  })
}

test "a line may have 4,096 bytes, and a longer one closes just its own connection" {
  with_table(() => {
    longest = "CHOOSE {"x".repeat(4_089)}"
    expect outcome("partner1", longest) == "ERR missing"
    reply = write_bytes("partner1", "{longest}x\n", 1s)
    expect reply.bytes() == "BYE that line is too long\n" and reply.is_closed()
    expect outcome("partner2", "PAGES 40") == "OK 1"
  })
}

test "everyone is told when the server stops" {
  with_table(() => {
    since = checkpoint()
    send_sigterm()
    expect since.exit_codes() == [0]
    for person in everyone {
      reply = write_bytes(person, "", 1s)
      expect reply.bytes() == "BYE the server is stopping\n" and reply.is_closed()
    }
  })
}

test "someone who only watches stays connected, and doesn't delay a shutdown" {
  with_table(() => {
    wait(3h)
    expect outcome("photographer", "ADD gate 30x20 hanbok") == "OK 1"
    expect receive("partner1").starts_with("UPDATE 1\n")

    since = checkpoint()
    send_sigterm()
    expect since.exit_codes() == [0] and checkpoint().at - since.at < 1000
  })
}
