#!/usr/bin/env python3
"""Fills the built server with as many pictures and pages as it allows, over real sockets, and checks
that everyone ends up with the same album, even after a kill. The test runner sets PROGRAM and PORT."""
import os
import socket
import subprocess
import textwrap
import time

PORT = int(os.environ["PORT"])
PEOPLE = ["partner1", "partner2", "photographer"]

# One picture in this many has all the faces and the longest name that it may. slow/largest.sh sets
# it to 1.
CROWD_EVERY = int(os.environ.get("CROWD_EVERY", "20"))
NAMES = [str(at).rjust(100 if at % CROWD_EVERY == 0 else 5, "p") for at in range(2000)]


def token(person):
    return f"the-secret-token-of-{person}"


def start_server():
    tokens = ",".join(f"{person}:{token(person)}" for person in PEOPLE)
    server = subprocess.Popen(
        [os.environ["PROGRAM"], "--listen", f"127.0.0.1:{PORT}"],
        env={**os.environ, "TOKENS": tokens},
        stdout=subprocess.PIPE,
    )
    assert server.stdout.readline().startswith(b"listening on")
    return server


class Client:
    def __init__(self, person):
        self.socket = socket.create_connection(("127.0.0.1", PORT), timeout=60)
        self.lines = self.socket.makefile()
        self.greeting = self.send(f"HELLO {token(person)}")

    def send(self, line, expected="OK"):
        """Returns the words of each line that arrives ahead of the reply."""
        self.socket.sendall(f"{line}\n".encode())
        received = []
        for each in self.lines:
            if each.startswith(("OK", "ERR")):
                assert each.startswith(expected), f"{line[:20]} gave {each}"
                return received
            received.append(each.split())
        raise AssertionError("the server closed the connection")


def having(word, lines):
    return [line for line in lines if line[0] == word]


def fill(photographer):
    # A row of 50 faces with no gap for the fold, so every crop across it is tried and fails.
    row = [f"1000x1000+{18000 + 480 * at}+15000" for at in range(50)]
    for at, name in enumerate(NAMES):
        faces = " ".join(row if at % CROWD_EVERY == 0 else row[:2])
        photographer.send(f"ADD {name} 60000x40000 {NAMES[at // 50]} {faces}")
    photographer.send("ADD another 30x20 suit", "ERR full")
    for names in textwrap.wrap(" ".join(NAMES), 4080):
        photographer.send(f"CHOOSE {names}")


def arrange():
    first, second = Client("partner1"), Client("partner2")
    _, number, version, _ = having("SPREAD", first.greeting)[49]
    for partner in (first, second):
        partner.send(f"APPROVE {number} {version}")

    began = time.monotonic()
    first.send(f"FAVOR {NAMES[-1]}")
    update = first.send(f"MOVE {NAMES[-1]} BEFORE {NAMES[0]}")
    print(f"an edit takes {(time.monotonic() - began) / 2:.2f} s")
    assert number not in [line[1] for line in having("SPREAD", update)]
    assert having("FRAME", update)[0][1] == NAMES[-1]


def spare():
    first = Client("partner1")
    for _, number, version, *_ in having("SPREAD", first.greeting):
        first.send(f"APPROVE {number} {version}")

    # The book is full, so this favorite has to take another picture's place on one spread.
    name = having("UNPLACED", first.greeting)[0][1]
    began = time.monotonic()
    update = first.send(f"FAVOR {name}")
    print(f"an edit that spares approvals takes {time.monotonic() - began:.2f} s")
    assert len(having("SPREAD", update)) == 1
    assert name in [line[1] for line in having("FRAME", update)]


def mark_and_withdraw():
    first = Client("partner1")
    locked = [line[1] for line in having("SPREAD", first.greeting) if len(line) == 6]
    faces = {line[1]: line[6:] for line in having("PICTURE", first.greeting)}
    for line in first.greeting:
        if line[0] == "SPREAD":
            number = line[1]
        elif line[0] == "FRAME" and len(faces[line[1]]) == 50 and number not in locked:
            name = line[1]

    began = time.monotonic()
    update = first.send(f"MARK {name} {' '.join(reversed(faces[name]))}")
    assert having("PICTURE", update) == [] and having("SPREAD", update) == []

    number = [line[1] for line in having("SPREAD", first.greeting) if len(line) == 5][-1]
    update = first.send(f"WITHDRAW {number}")
    print(f"a mark or a withdrawal takes {(time.monotonic() - began) / 2:.2f} s")
    assert [line[1] for line in having("SPREAD", update)] == [number]


def design():
    photographer = Client("photographer")
    assert photographer.send(f"FITS {' '.join(NAMES[:8])}") == [["FITS", "grid+grid"]]
    assert photographer.send(f"FITS {textwrap.wrap(' '.join(NAMES), 4080)[0]}") == [["FITS"]]

    # Every picture goes into a design of eight. A short book makes those edits quick.
    Client("partner1").send("WITHDRAW 50")
    photographer.send("PAGES 2")
    designs = [NAMES[at : at + 8] for at in range(0, len(NAMES), 8)]
    for names in designs:
        photographer.send(f"DESIGN grid+grid {' '.join(names)}")
    photographer.send("PAGES 200")

    began = time.monotonic()
    update = photographer.send(f"MOVE {NAMES[-2]} BEFORE {NAMES[1]}")
    print(f"an edit among designs takes {time.monotonic() - began:.2f} s")
    assert having("DESIGN", update)[0][2:] == designs[-1]
    assert sorted(line[2:] for line in having("DESIGN", update)) == sorted(designs)

    printed = [line[1] for line in having("FRAME", Client("partner2").greeting)]
    assert all(printed[at : at + 8] in designs for at in range(0, len(printed), 8))


def sort(run_size):
    """Reverses the outfits and puts them back. Each `run_size` pictures in turn go together."""
    photographer = Client("photographer")
    order = having("ORDER", photographer.greeting)[0][1:]
    locked = [line for line in having("SPREAD", photographer.greeting) if len(line) == 6]
    outfit_of = {name: NAMES[(at - at % run_size) // 50] for at, name in enumerate(NAMES)}
    for outfits in (NAMES[:40][::-1], NAMES[:40]):
        began = time.monotonic()
        update = photographer.send(f"SORT {' '.join(outfits)}")
        print(f"a sort takes {time.monotonic() - began:.2f} s")
        order.sort(key=lambda name: outfits.index(outfit_of[name]))
        assert having("ORDER", update) == [["ORDER", *order]]

    assert all(line in Client("partner1").greeting for line in locked)


def check_full_and_restart():
    global server
    album = Client("partner2").greeting
    placed = [line[1] for line in having("FRAME", album)]
    assert len(placed) == 800 and having("PAGES", album) == [["PAGES", "200", "200"]]
    assert sorted(placed + [line[1] for line in having("UNPLACED", album)]) == sorted(NAMES)

    server.kill()
    server.wait()
    server = start_server()
    for person in PEOPLE:
        assert Client(person).greeting == album


server = start_server()
try:
    fill(Client("photographer"))
    arrange()
    spare()
    mark_and_withdraw()
    sort(1)
    check_full_and_restart()
    design()
    sort(8)
    check_full_and_restart()

    server.terminate()
    assert server.wait(10) == 0
finally:
    server.kill()
