#!/usr/bin/env python3
"""Fills the largest circle with ten years of puzzles, through the built server, and reads it back.

The server starts with no data, and prints its mail, so the codes to join are read from its log.
"""
import datetime
import http.client
import json
import os
import re
import subprocess
import time
import uuid
from concurrent.futures import ThreadPoolExecutor

PORT = int(os.environ["PORT"])
FRIENDS = 12
DAYS = 3650
FIRST_DAY = datetime.date(2010, 1, 1)


class Person:
    def __init__(self, number):
        self.name = f"Friend {number:02}"
        self.email = f"friend{number}@example.com"
        self.minutes = 10 + number  # So each beats everyone who has a higher number.
        self.cookie = ""
        self.connection = http.client.HTTPConnection("127.0.0.1", PORT, timeout=60)

    def call(self, path, **arguments):
        headers = {
            "Content-Type": "application/json",
            "Origin": f"http://127.0.0.1:{PORT}",
            "Idempotency-Key": str(uuid.uuid4()),
            "Cookie": self.cookie,
        }
        self.connection.request("POST", f"/_calls/{path}", json.dumps(arguments), headers)
        reply = self.connection.getresponse()
        body = reply.read()
        assert reply.status < 300, (path, reply.status, body)
        self.cookie = (reply.getheader("Set-Cookie") or self.cookie).split(";")[0]
        return json.loads(body or "null")

    def join(self):
        details = {"name": self.name, "email": self.email, "password": "seven-letter-word"}
        self.call("account/join", **details, code=None)
        pattern = re.escape(self.email) + r'": "Your code.*\n.* ([\w-]+)\n'
        self.call("account/join", **details, code=wait_for_log(pattern).group(1))

    def ask_for_letters(self):
        choice = {"frequency": "daily", "zone": "UTC"}
        self.call("subscriptions/choose", change={"was": {"frequency": "off"}, "now": choice})

    def solve_everything(self):
        self.connection.close()  # The server may have dropped it while it was idle.
        circle_id = self.call("circles/mine")["id"]
        figures = {"minutes": self.minutes, "lookups": 0}
        for day in range(DAYS):
            date = str(FIRST_DAY + datetime.timedelta(day))
            self.call("puzzles/enter", circle_id=circle_id, date=date, figures=figures)


def wait_for_log(pattern):
    for _ in range(600):
        with open("server.log") as log:
            if found := re.search(pattern, log.read()):
                return found
        time.sleep(0.05)
    raise AssertionError(f"the log never had {pattern}")


def form_circle():
    host, *friends = people = [Person(number) for number in range(FRIENDS)]
    host.join()
    host.call("circles/start", details={"name": "The Inkblots", "paper": "The Courier"})
    circle_id = host.call("circles/mine")["id"]
    for friend in friends:
        friend.join()
        host.call("invitations/invite", circle_id=circle_id, name=friend.name, email=friend.email)
        [invitation] = friend.call("invitations/received")
        friend.call("invitations/accept", circle_id=invitation["circle_id"])
    return people


def timed(person, path, **arguments):
    start = time.monotonic()
    result = person.call(path, **arguments)
    print(f"{path}: {(time.monotonic() - start) * 1000:.0f} ms")
    return result


def check_scores(player):
    """The player is number 3, so has lost every set to three friends and won the rest."""
    player.connection.close()
    sets = DAYS // 5
    standings = timed(player, "matches/overview")["standings"]
    scores = [(standing["sets_won"], standing["sets_lost"]) for standing in standings]
    assert scores == [(0, sets)] * 3 + [(sets, 0)] * (FRIENDS - 4), scores
    rivalry = timed(player, "matches/one", friend_id=standings[0]["friend"]["id"])
    assert len(rivalry["played"]["finished"]) == sets
    for column, minutes in [("my_totals", 13), ("their_totals", 10)]:
        times = {"best_unaided": minutes, "usual_minutes": [minutes] * 7}
        assert rivalry[column] == {"solved": DAYS, "sealed": 0, "unaided": DAYS, **times}, column
    fifth_day = str(FIRST_DAY + datetime.timedelta(4))
    assert len(timed(player, "matches/sets_ended_by", date=fifth_day)) == FRIENDS - 1
    assert timed(player, "waiting/piles", limit=5)["waiting"]["total"] == 0
    assert timed(player, "record/totals")["solved"] == DAYS


def check_letter(reader, heading, more):
    reader.connection.close()
    lines = [line.get("words") for line in timed(reader, "morning_letter/preview")]
    assert heading in lines and f"And {more:,} more." in lines, lines


with open("server.log", "w") as log:
    settings = {**os.environ, "SMTP": "log"}
    server = subprocess.Popen([os.environ["PROGRAM"]], env=settings, stdout=log, stderr=log)
try:
    wait_for_log(str(PORT))
    people = form_circle()
    first, last = people[3], people[-1]
    first.ask_for_letters()
    last.ask_for_letters()
    first.solve_everything()
    with ThreadPoolExecutor(FRIENDS) as pool:
        list(pool.map(Person.solve_everything, [it for it in people if it not in (first, last)]))
    check_letter(last, "Waiting for you", more=DAYS - 20)
    last.solve_everything()
    check_letter(first, "Results", more=DAYS * (FRIENDS - 1) - 20)
    check_scores(first)
finally:
    server.terminate()
    server.wait()
