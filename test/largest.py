#!/usr/bin/env python3
# Runs a large election through the built server, over real sockets, and checks its results.
# The program's path is in PROGRAM and a free port in PORT. VOTERS sets the size of the roll.
import collections
import concurrent.futures
import http.client
import json
import os
import pathlib
import random
import subprocess
import threading
import time

VOTERS = int(os.environ.get("VOTERS", 3_000))
SENDERS = 32

# The most races, candidates and groups that an election can have.
RACES = [f"race-{n}" for n in range(50)]
CANDIDATES = [f"Candidate {n}" for n in range(64)]
GROUPS = [f"Group {n}" for n in range(200)]
SEATS = 2
TIED_RACE = RACES[3]

local = threading.local()
token = None


def start():
    settings = {"DATA": "data", "ADMIN_NAME": "admin", "ADMIN_PASSWORD": "a long password"}
    server = subprocess.Popen([os.environ["PROGRAM"]], env={**os.environ, **settings},
                              stdout=subprocess.PIPE, stderr=open("log", "a"), text=True)
    assert server.stdout.readline().startswith("ready"), "the server didn't start"
    local.connection = None
    return server


def call(method, path, body=None, status=200):
    if not getattr(local, "connection", None):
        local.connection = http.client.HTTPConnection("127.0.0.1", int(os.environ["PORT"]), timeout=120)
    headers = {"Content-Type": "application/json"}
    if token:
        headers["Authorization"] = f"Bearer {token}"
    local.connection.request(method, path, body if body is None or type(body) is str else json.dumps(body), headers)
    reply = local.connection.getresponse()
    text = reply.read()
    assert reply.status == status, (method, path, reply.status, text)
    return json.loads(text) if text else None


def timed(method, path, body=None, status=200):
    local.connection = None
    began = time.monotonic()
    reply = call(method, path, body, status)
    print(f"{time.monotonic() - began:6.2f} s  {method} {path}", flush=True)
    return reply


def group_of(voter):
    return GROUPS[voter * 7 % 200]


def ballot_of(voter):
    """The first two candidates win the first race by far, and the last group votes alike in all but the
    first two races. Everyone marks just the first candidate in TIED_RACE. All the other marks are random."""
    dice = random.Random(voter)
    ballot = {race: dice.sample(CANDIDATES, SEATS) for race in RACES}
    if voter % 2 == 0:
        ballot[RACES[0]] = CANDIDATES[:SEATS]
    if group_of(voter) == GROUPS[-1]:
        ballot.update({race: CANDIDATES[:SEATS] for race in RACES[2:]})
    ballot[TIED_RACE] = CANDIDATES[:1]
    return ballot


def mail(voter):
    call("POST", "/elections/e/envelopes", {
        "serial": f"S{voter}", "voter_id": f"V{voter}", "packet": 1,
        "received_at": "2020-01-01T00:00:00Z",
        "missing": ["signature"] if voter == VOTERS - 1 else [],
        "ballot": ballot_of(voter),
    }, 201)


def enroll(election, size, group_of):
    for first in range(0, size, 1_000):
        voters = [{"id": f"V{n}", "name": f"Voter {n}", "group": group_of(n), "is_eligible": True}
                  for n in range(first, min(first + 1_000, size))]
        call("POST", f"/elections/{election}/voters", {"voters": voters}, 204)


def in_parallel(send, items):
    with concurrent.futures.ThreadPoolExecutor(SENDERS) as senders:
        return list(senders.map(send, items))


def log_on_paper(election, setup, size, group_of, pending=None):
    call("PUT", f"/elections/{election}", {**setup, "rules": {**setup["rules"], "paper": True}}, 201)
    enroll(election, size, group_of)
    in_parallel(lambda voter: call("POST", f"/elections/{election}/envelopes", {
        "serial": f"S{voter}", "voter_id": f"V{voter}", "packet": 1,
        "received_at": "2020-01-01T00:00:00Z", "missing": ["signature"] if voter == pending else [],
    }, 201), range(size))


def read_unread_lots(readers):
    global token
    lots, cursor = [], ""
    while cursor is not None:
        page = timed("GET", f"/elections/p/lots?status=unread&limit=1000&from={cursor}")
        lots += page["lots"]
        cursor = page.get("next")
    for token, status in zip(readers, ["read_once", "agreed"]):
        replies = in_parallel(lambda lot: call("POST", f"/elections/p/lots/{lot['number']}/readings", {
            "ballots": [ballot_of(int(serial[1:])) for serial in random.sample(lot["serials"], len(lot["serials"]))],
        }), lots)
        assert all(reply["status"] == status for reply in replies)


def draw_last_seat(election):
    path = f"/elections/{election}/results/{TIED_RACE}"
    assert call("GET", path)["race"]["tie"] == {"candidates": CANDIDATES[1:], "seats": 1}
    certificate = timed("POST", f"{path}/draw", {"drawn": CANDIDATES[-1:], "reason": "from a basket"}, 201)
    assert certificate["winners"] == [CANDIDATES[0], CANDIDATES[-1]]


def send_largest_draw(setup):
    """Draws 63 of 64 of the longest names, with the longest reason. JSON takes 6 bytes for each \\1."""
    names = [f"{n:02}".ljust(200, "\1") for n in range(64)]
    call("PUT", "/elections/d", {**setup, "races": [{"id": "r", "title": "r", "seats": 63, "candidates": names}]}, 201)
    call("POST", "/elections/d/close")
    draw = {"drawn": names[:0:-1], "reason": "r".ljust(2_000, "\1")}
    certificate = timed("POST", "/elections/d/results/r/draw", draw, 201)
    assert certificate["winners"] == names[1:] and certificate["draw"] == draw


def repeat_on_paper(setup, readers):
    """Runs the election "e" again, and has to get the same results."""
    log_on_paper("p", setup, VOTERS, group_of, pending=VOTERS - 1)
    assert timed("POST", "/elections/p/close") == {"counted": 0, "uncounted": VOTERS - 1, "pending_voters": 1}
    read_unread_lots(readers)
    assert timed("POST", "/elections/p/counts")["pending_voters"] == 1
    assert timed("POST", "/elections/p/results/race-0/certificate", status=201)["winners"] == CANDIDATES[:SEATS]
    call("POST", f"/elections/p/submissions/S{VOTERS - 1}/rulings", {"decision": "accept", "reason": "known to us"})
    timed("POST", "/elections/p/counts")
    read_unread_lots(readers)
    assert timed("POST", "/elections/p/counts") == {"counted": VOTERS, "uncounted": 0, "pending_voters": 0}
    for race in RACES[1:3] + RACES[-1:]:
        assert call("GET", f"/elections/p/results/{race}") == call("GET", f"/elections/e/results/{race}")
    draw_last_seat("p")


def times_stored(word):
    return sum(path.read_bytes().count(word) for path in pathlib.Path("data").rglob("*") if path.is_file())


def read_largest_lot(setup, readers):
    """Sends readings of just 16 MiB, for a lot of 2,000."""
    global token
    log_on_paper("l", {**setup, "rules": {**setup["rules"], "smallest_group": 1_000}}, 2_000, lambda _: GROUPS[0])
    call("POST", "/elections/l/close")
    path, limit = "/elections/l/lots/1/readings", 16 << 20
    too_many = '{"ballots":[' + "{}," * (limit // 3 - 6) + "{}]}"
    assert timed("POST", path, too_many, 409)["error"] == "wrong_number"

    # A race's marks are stored as 64 bits, so one ballot can spell a word to search the data folder for.
    bits = int.from_bytes(b"SPELLING", "little")
    ballots = [{race: CANDIDATES[-9:] for race in RACES} for _ in range(1_999)]
    ballots.append({RACES[0]: [name for at, name in enumerate(CANDIDATES) if bits >> at & 1]})
    for token in readers:
        timed("POST", path, json.dumps({"ballots": ballots}).ljust(limit))
    assert timed("POST", "/elections/l/counts") == {"counted": 2_000, "uncounted": 0, "pending_voters": 0}
    assert times_stored(b"SPELLING") == 1, "it isn't stored just for the recount"


def fill_one_file(setup):
    """Gives one voter the most submissions and challenges that a file can have, all of them pending."""
    call("PUT", "/elections/f", setup, 201)
    call("POST", "/elections/f/voters",
         {"voters": [{"id": "V", "name": "n" * 200, "group": GROUPS[0], "is_eligible": True}]}, 204)
    for n in range(101):
        is_over = n == 100
        call("POST", "/elections/f/envelopes", {
            "serial": f"{n:040}", "voter_id": "V", "packet": 1, "received_at": "2020-01-01T00:00:00Z",
            "ballot": {race: CANDIDATES for race in RACES},
        }, 409 if is_over else 201)
        call("POST", "/elections/f/voters/V/challenges",
             {"serial": f"{min(n, 99):040}", "challenger": "c" * 200, "reason": "r" * 2_000}, 409 if is_over else 200)
    assert timed("POST", "/elections/f/close")["pending_voters"] == 1
    ruled = timed("POST", "/elections/f/voters/V/challenges/1/rulings", {"decision": "dismiss", "reason": "no proof"})
    assert [it["status"] for it in ruled["submissions"]] == ["accepted"] + ["replaced"] * 99


def close_over_unknown_ids(setup):
    """Logs an envelope for each of VOTERS ids that aren't on the roll, with the longest serials."""
    call("PUT", "/elections/u", {**setup, "rules": {**setup["rules"], "paper": True}}, 201)
    in_parallel(lambda n: call("POST", "/elections/u/envelopes", {
        "serial": f"U{n:039}", "voter_id": f"V{n}", "packet": 1, "received_at": "2020-01-01T00:00:00Z",
    }, 201), range(VOTERS))
    refusal = timed("POST", "/elections/u/close", status=409)
    left, serials = refusal["message"].split(". ")[1].split(": ")
    assert refusal["error"] == "not_on_roll" and left == f"{VOTERS} are left, including"
    assert len({serial for serial in serials.split(", ") if len(serial) == 40}) == 20
    enroll("u", VOTERS, group_of)
    assert timed("POST", "/elections/u/close")["uncounted"] == VOTERS


server = start()
try:
    token = call("POST", "/login", {"name": "admin", "password": "a long password"})["token"]
    setup = timed("PUT", "/elections/e", {
        "name": "The largest election",
        "groups": GROUPS,
        "races": [{"id": race, "title": race, "seats": SEATS, "candidates": CANDIDATES} for race in RACES],
        "rules": {
            "envelopes_due": "2020-01-02T00:00:00Z", "polls_close": "2020-01-02T00:00:00Z",
            "corrections_due": "2020-01-09T00:00:00Z", "required_details": ["signature"],
            "late": "reject", "replacement": "newest_packet", "in_person": "in_person_counts",
            "smallest_group": 15,
        },
    }, 201)
    enroll("e", VOTERS, group_of)
    in_parallel(mail, range(VOTERS))

    if VOTERS == 200_000:
        one_more = {"id": "extra", "name": "Extra", "group": GROUPS[0], "is_eligible": True}
        assert call("POST", "/elections/e/voters", {"voters": [one_more]}, 409)["error"] == "election_full"

    assert timed("GET", "/elections/e")["accounting"]["envelopes"]["logged"] == VOTERS
    assert len(timed("GET", "/elections/e/voters?status=pending")["voters"]) == 1
    assert timed("POST", "/elections/e/close") == {"counted": VOTERS - 16, "uncounted": 15, "pending_voters": 1}
    assert timed("POST", "/elections/e/results/race-0/certificate", status=201)["winners"] == CANDIDATES[:SEATS]
    assert [race["total"] for race in timed("GET", "/elections/e/results")["races"]] == [None] * len(RACES)
    early = timed("GET", "/elections/e/results/race-0")
    assert early["race"]["total"] is None and early["by_group"] is None

    # What was held back and what's still sealed are really on the disk.
    server.kill()
    server.wait()
    server = start()
    timed("POST", f"/elections/e/submissions/S{VOTERS - 1}/rulings", {"decision": "accept", "reason": "known to us"})
    assert timed("POST", "/elections/e/counts") == {"counted": VOTERS, "uncounted": 0, "pending_voters": 0}

    expected = collections.Counter(
        (race, name) for voter in range(VOTERS) for race, names in ballot_of(voter).items() for name in names)
    for race in timed("GET", "/elections/e/results")["races"]:
        assert race["total"]["votes"] == {name: expected[race["id"], name] for name in CANDIDATES}
    entries = timed("GET", "/elections/e/results/race-1")["by_group"]
    assert sorted(group for entry in entries for group in entry["groups"]) == sorted(GROUPS)
    for entry in entries:
        own = [voter for voter in range(VOTERS) if group_of(voter) in entry["groups"]]
        votes = collections.Counter(name for voter in own for name in ballot_of(voter)["race-1"])
        assert entry["ballots"] == len(own) >= 15
        assert entry["tally"]["votes"] == {name: votes[name] for name in CANDIDATES}
    assert timed("GET", f"/elections/e/results/{RACES[-1]}")["by_group"] is None
    draw_last_seat("e")

    second = {"name": "second", "password": "another long password"}
    call("POST", "/staff", {**second, "role": "board"}, 201)
    readers = [token, call("POST", "/login", second)["token"]]
    repeat_on_paper(setup, readers)
    read_largest_lot(setup, readers)
    assert "Candidate" not in open("log").read(), "a choice is in the log"

    fill_one_file(setup)
    send_largest_draw(setup)
    close_over_unknown_ids(setup)

    server.terminate()
    assert server.wait(30) == 0, "the server didn't stop cleanly"
finally:
    server.kill()
