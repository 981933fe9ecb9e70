#!/usr/bin/env python3
"""Plays a large hunt on the built server, repairs a clue and hands the hunt over.

It checks the standings after a crash. The teams all play at once. The script prints how long the
heaviest calls then take.
"""
import http.client
import json
import os
import re
import subprocess
import time
from concurrent.futures import ThreadPoolExecutor
from contextlib import closing, contextmanager
from pathlib import Path

TEAMS, CLUES, WRONG_GUESSES, REQUESTS = 30, 60, 5, 20
LONGEST_TEXT = "🕯" * 1000
LOG = Path("server.log")
SETTINGS = {"ADMIN_EMAIL": "olga@example.com", "ADMIN_PASSWORD": "a-password", "SMTP": "log"}


def wait_for_log(pattern):
    deadline = time.monotonic() + 60
    while not (found := re.search(pattern, LOG.read_text())):
        assert time.monotonic() < deadline, f"the server never logged {pattern}"
        time.sleep(0.05)
    return found


@contextmanager
def running_server():
    with LOG.open("w") as log:
        server = subprocess.Popen(
            [os.environ["PROGRAM"]], env=os.environ | SETTINGS, stdout=log, stderr=log
        )
    try:
        wait_for_log(r"ready \d+")
        yield
    finally:
        server.kill()
        server.wait()


class Person:
    def __init__(self):
        self.headers = {"content-type": "application/json"}

    def call(self, export, **arguments):
        with closing(http.client.HTTPConnection("127.0.0.1", os.environ["PORT"], 60)) as connection:
            connection.request("POST", f"/_calls/{export}", json.dumps(arguments), self.headers)
            reply = connection.getresponse()
            body = reply.read()
        assert reply.status == 200, (export, reply.status, body)
        if cookie := reply.getheader("set-cookie"):
            self.headers["cookie"] = cookie.split(";")[0]
        return json.loads(body)

    def timed(self, export, **arguments):
        start = time.monotonic()
        result = self.call(export, **arguments)
        print(f"{export}: {(time.monotonic() - start) * 1000:.0f} ms")
        return result


def write_hunt(olga):
    """The clues come in fives, and any two of each five open the next."""
    details = {
        "title": "A Large Hunt",
        "introduction": "",
        "starts": "2100-01-01T00:00:00Z",
        "ends": "2100-02-01T00:00:00Z",
        "team_size": 4,
        "help_per_week": REQUESTS,
    }
    hunt_id, clue_ids = olga.call("hunts/create", details=details), []
    for number in range(CLUES):
        sources = clue_ids[: number - number % 5][-5:]
        form = {"title": f"Clue {number}", "text": "Hm? " * 2500, "sources": sources, "needed": 2}
        clue_ids.append(olga.call("writing/add", hunt_id=hunt_id, form=form, answer_lines="right"))
    olga.call("schedule/publish", hunt_id=hunt_id, seen=details)
    return hunt_id, clue_ids


def joined(name):
    person = Person()
    account = {"name": name, "email": f"{name.lower()}@example.com", "password": "a-password"}
    person.call("account/join", **account)
    code = wait_for_log(rf'(?s)to "{account["email"]}".*?mail: +(\w+-\w+-\w+)\n')[1]
    person.call("account/join", **account, code=code)
    return person


def start_team(hunt_id, number):
    captain = joined(f"P{number}")
    captain.call("teams/create", hunt_id=hunt_id, name=f"Team {number}")
    return captain


def guess(player, hunt_id, clue_id, text):
    return player.call("guessing/send", hunt_id=hunt_id, clue_id=clue_id, text=text)


def solve(player, number, hunt_id, clue_ids):
    for clue_id in clue_ids:
        for attempt in range(WRONG_GUESSES):
            assert guess(player, hunt_id, clue_id, f"team {number} try {attempt}") == "wrong"
        assert guess(player, hunt_id, clue_id, "Right!") == "right"


def use_up_help(olga, player, hunt_id, clue_id):
    """All but the last request are answered."""
    team_id = player.call("hunts/one", hunt_id=hunt_id)["team_id"]
    place = {"hunt_id": hunt_id, "clue_id": clue_id}
    for number in range(1, REQUESTS + 1):
        player.call("help/ask", **place, question=LONGEST_TEXT)
        shown = player.call("help/at_clue", **place)
        assert shown["left"] == REQUESTS - number
        if number < REQUESTS:
            request = {"team_id": team_id, "id": shown["requests"][-1]["id"]}
            olga.call("help_desk/reply", **place, **request, text=LONGEST_TEXT, is_free=False)


def main():
    olga = Person()
    with running_server():
        olga.call("account/sign_in", email="olga@example.com", password="a-password")
        hunt_id, (*clue_ids, last_id) = write_hunt(olga)
        players = [start_team(hunt_id, number) for number in range(TEAMS)]
        olga.timed("schedule/start_now", hunt_id=hunt_id)
        with ThreadPoolExecutor(TEAMS) as pool:
            list(pool.map(lambda n: solve(players[n], n, hunt_id, clue_ids), range(TEAMS)))

        # Each team comes close on the last clue, from the last team to the first. Only the first
        # gets it right, so it leads until the repair.
        for player in reversed(players):
            guess(player, hunt_id, last_id, "nearly")
            time.sleep(0.01)  # Guesses in the same millisecond would be level.
        with ThreadPoolExecutor(TEAMS) as pool:
            list(pool.map(lambda player: use_up_help(olga, player, hunt_id, last_id), players))
        assert olga.timed("help_desk/waiting_count", hunt_id=hunt_id) == TEAMS
        waiting = olga.timed("help_desk/list", hunt_id=hunt_id, tray="waiting", page=1)
        assert [len(case["earlier"]) for case in waiting["cases"]] == [REQUESTS - 1] * 10

        guess(players[0], hunt_id, last_id, "right")
        assert olga.timed("standings/list", hunt_id=hunt_id)[0]["team"] == "Team 0"

        wrong = olga.timed("review/list", hunt_id=hunt_id, pile="waiting", query={})
        assert wrong["total"] == TEAMS * (CLUES - 1) * WRONG_GUESSES + 1
        assert wrong["rows"][0]["text"] == "nearly"
        effects = olga.timed("repair/preview", hunt_id=hunt_id, clue_id=last_id, text="nearly")
        assert [it["given_back"] for it in effects] == [REQUESTS] * (TEAMS - 1) + [REQUESTS - 1]
        olga.timed("repair/accept", hunt_id=hunt_id, clue_id=last_id, text="nearly")

        pat = joined("Pat")
        pat_id = next(it["id"] for it in olga.call("people/list") if it["name"] == "Pat")
        olga.call("people/set_role", id=pat_id, role="organizer")
        olga.timed("handover/give", hunt_id=hunt_id, email="pat@example.com")

    with running_server():
        assert len(pat.timed("writing/list", hunt_id=hunt_id)) == CLUES
        assert "organized this hunt" in olga.call("hunts/one", hunt_id=hunt_id)["why_barred"]
        standings = [(it["team"], it["solved"]) for it in olga.call("standings/list", hunt_id=hunt_id)]
        assert standings == [(f"Team {number}", CLUES) for number in reversed(range(TEAMS))]
        assert len(players[1].timed("board/cards", hunt_id=hunt_id)) == CLUES
        assert len(players[1].timed("news/list", hunt_id=hunt_id)) == CLUES + REQUESTS - 1
        shown = players[1].timed("help/at_clue", hunt_id=hunt_id, clue_id=last_id)
        assert shown["left"] == REQUESTS


if __name__ == "__main__":
    main()
