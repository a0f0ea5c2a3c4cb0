// Scenes of SORT.
import tasks
import server/scenarios { power_loss, start }
import ../client { client_after, lines_of, outline_of, spreads_in }
import ../samples { hanbok }
import ./books { with_earlier_album, with_outfits }
import ./steps { accepted, everyone, greeting, outcome, receive, send }

with scenarios

fn order_after(line: Str) -> Text { lines_of("ORDER", accepted("photographer", line)).join("\n") }

test "a sort is one edit, which everyone is sent, and which outlasts a restart" {
  with_outfits(() => {
    update = send("photographer", "SORT gown hanbok casual")
    expect update.starts_with("UPDATE 9\nORDER g1 g2 h1 h2 h3 c1 c2\n")
    expect update.ends_with("PAGES 6 200\nEND\nOK 9\n") and lines_of("UPDATE", update) == ["9"]
    expect spreads_in(update) == ["1 v9: g1 g2", "2 v9: h1 h2 h3", "3 v9: c1 c2"]
    for partner in everyone[..2] { expect "{receive(partner)}OK 9\n" == update }

    power_loss()
    start([])
    album = greeting("after")
    for word in ["ORDER", "SPREAD", "FRAME"] {
      expect lines_of(word, album) == lines_of(word, update)
    }
  })
}

test "the same sort again is an edit that changes nothing" {
  with_outfits(() => {
    update = send("partner2", "SORT casual")
    expect lines_of("ORDER", update) == ["c1 c2 h1 g1 h2 g2 h3"] and update.ends_with("OK 9\n")
    expect send("partner2", "SORT casual") == "UPDATE 10\nPAGES 12 200\nEND\nOK 10\n"
  })
}

test "a sort takes in a vetoed picture but not a dropped one, and isn't remembered" {
  with_outfits(() => {
    _ = accepted("partner1", "VETO g2")
    _ = accepted("photographer", "DROP h2")
    update = accepted("photographer", "SORT gown hanbok")
    expect lines_of("ORDER", update) == ["g1 g2 h1 h3 c1 c2"]
    expect lines_of("UNPLACED", update) == ["g2 vetoed"]
    expect spreads_in(accepted("partner1", "NEUTRAL g2")) == ["1 v12: g1 g2"]
    expect order_after("CHOOSE h2") == "g1 g2 h1 h3 c1 c2 h2"
  })
}

test "a sort spares the approved spread that stays on its pages" {
  with_outfits(() => {
    _ = accepted("photographer", "SORT gown hanbok casual")
    for n in 1..=3 { _ = accepted("partner1", "APPROVE {n} 9") }
    expect order_after("SORT casual hanbok gown") == "c1 c2 h1 h2 h3 g1 g2"
    expect spreads_in(greeting("later"))
      == ["1 v13: c1 c2", "2 v9 partner1: h1 h2 h3", "3 v13: g1 g2"]
  })
}

test "a sort takes two spellings as one outfit" {
  with_outfits(() => {
    for line in [
      "ADD k1 6000x4000 {hanbok.typed}",
      "ADD k2 6000x4000 {hanbok.from_mac}",
      "CHOOSE k2 k1",
    ] {
      _ = accepted("photographer", line)
    }

    expect order_after("SORT {each(hanbok.typed, hanbok.from_mac)}") == "k2 k1 h1 g1 c1 h2 g2 c2 h3"
    expect outcome("photographer", "SORT {hanbok.typed} {hanbok.from_mac}") == "ERR itself"
  })
}

test "a sort that's refused changes nothing" {
  with_outfits(() => {
    for (line, word) in [
      ("SORT", "syntax"),
      ("SORT gown hanbok gown", "itself"),
      ("SORT gown suit", "outfit"),
      ("SORT Gown", "outfit"),
    ] {
      expect send("photographer", line).starts_with("ERR {word} ")
    }

    expect everyone.all(person => receive(person) == "")
    expect outcome("photographer", "DROP c1") == "OK 9"
    expect outcome("photographer", "DROP c2") == "OK 10"
    expect outcome("photographer", "SORT casual") == "ERR outfit"
  })
}

test "a sort leaves a design that mixes outfits printed as it was made" {
  with_outfits(() => {
    _ = accepted("photographer", "DESIGN landscape+landscape c1 g1")
    update = accepted("photographer", "SORT gown hanbok casual")
    expect lines_of("ORDER", update) == ["g2 h1 h2 h3 c1 g1 c2"]
    expect lines_of("DESIGN", update) == ["landscape+landscape c1 g1"]
    expect outline_of(greeting("later")) == "g2|h1 h2 h3|c1 g1|c2"
  })
}

test "a locked spread stays through a sort, and follows it after a withdrawal" {
  with_outfits(() => {
    _ = accepted("photographer", "SORT gown hanbok casual")
    for partner in everyone[..2] { _ = accepted(partner, "APPROVE 1 9") }
    expect order_after("SORT casual hanbok gown") == "c1 c2 h1 h2 h3 g1 g2"
    expect spreads_in(greeting("first"))
      == ["1 v9 partner1 partner2: g1 g2", "2 v12: c1 c2", "3 v12: h1 h2 h3"]

    _ = accepted("partner2", "WITHDRAW 1")
    expect outline_of(greeting("later")) == "c1 c2|h1 h2 h3|g1 g2"
  })
}

test "when everyone sorts at once, the sorts are made one after another" {
  with_outfits(() => {
    outfits = [("hanbok", "h1 h2 h3"), ("gown", "g1 g2"), ("casual", "c1 c2")]
    replies = simulate(only: [], () => {
      tasks.map_index(3, at => outcome(everyone[at], "SORT {outfits[at].0}"))
    })

    latest_first = ["OK 11", "OK 10", "OK 9"][..].map(reply => {
      outfits[replies.find(reply) else panic("each has a revision of its own")].1
    })

    album = greeting("later")
    expect lines_of("ORDER", album) == [latest_first.join(" ")]
    client_after(album).check_rules()
  })
}

test "a saved album with a face for an outfit still opens, and can be sorted by it" {
  with_earlier_album("face-as-outfit", () => {
    expect greeting("first").contains(" 400X400+2800+1000 neutral neutral\nORDER gate palace\n")
    expect order_after("SORT 400X400+2800+1000") == "palace gate"
  })
}
