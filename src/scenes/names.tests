// Scenes of how names and outfits may be spelled.
import server/scenarios { power_loss, start }
import ../client { spreads_in }
import ../samples { hanbok, palace }
import ./steps { everyone, greeting, outcome, receive, send, with_table }

with scenarios

test "a typed name finds the picture that was added from a Mac's file name" {
  with_table(() => {
    expect outcome("photographer", "ADD {palace.from_mac} 6000x4000 hanbok") == "OK 1"
    expect outcome("photographer", "CHOOSE {palace.from_mac}") == "OK 2"
    update = send("partner1", "VETO {palace.typed}")
    expect update.ends_with("UNPLACED {palace.from_mac} vetoed\nEND\nOK 3\n")
    expect not update.contains(palace.typed)
    expect outcome("partner1", "MOVE {palace.typed} BEFORE {palace.from_mac}") == "ERR itself"
    expect outcome("partner1", "ADD {palace.typed} 6000x4000 hanbok") == "ERR exists"

    power_loss()
    start([])
    expect greeting("after").contains("PICTURE {palace.from_mac} 6000x4000 hanbok veto neutral\n")
    expect outcome("after", "ADD {palace.typed} 6000x4000 hanbok") == "ERR exists"
  })
}

test "the limit of 100 bytes is on a name as it's added" {
  with_table(() => {
    expect outcome("photographer", "ADD {palace.from_mac.repeat(33)} 30x20 suit") == "ERR syntax"
    expect outcome("photographer", "ADD {palace.typed.repeat(33)} 30x20 suit") == "OK 1"
    expect outcome("photographer", "CHOOSE {palace.from_mac.repeat(33)}") == "OK 2"
  })
}

test "two spellings of an outfit don't part two pictures" {
  with_table(() => {
    expect send("photographer", "ADD a 6000x4000 {hanbok.from_mac}")
      .contains(" a 6000x4000 {hanbok.from_mac} ")
    expect send("photographer", "ADD b 6000x4000 {hanbok.typed}")
      .contains(" b 6000x4000 {hanbok.typed} ")
    update = send("photographer", "CHOOSE a b")
    expect spreads_in(update) == ["1 v3: a b"] and update.contains(" landscape+landscape\n")
  })
}

test "a picture whose outfit was left out is refused, so that its first face isn't lost" {
  with_table(() => {
    expect outcome("photographer", "ADD palace 6000x4000 400x400+2800+1000") == "ERR syntax"
    expect receive("partner1") == ""
  })
}

test "a mistyped face can't pass for an outfit, though other words may have a plus sign" {
  with_table(() => {
    for outfit in [
      "hanbok400x400+2800+1000",
      "400X400+2800+1000",
      "400×400+2800+1000",
      "400x400+2800+1000,",
      "400x400+2800",
    ] {
      expect outcome("partner1", "ADD palace 6000x4000 {outfit}") == "ERR syntax"
    }

    expect everyone.all(person => receive(person) == "")
    expect outcome("partner1", "ADD 1+2 6000x4000 gown+veil") == "OK 1"
    expect outcome("partner1", "ADD b 6000x4000 look2+veil") == "OK 2"
    expect outcome("partner1", "ADD c 6000x4000 4x6") == "OK 3"
  })
}
