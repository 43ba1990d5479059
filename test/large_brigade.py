#!/usr/bin/env python3
"""Runs the built server with the largest truck and 100 members, who each have 20 spells away,
and mark three whole weeks, first by a usual week and then by hand.

It checks the answers at that size, that they come quickly, and that the server's log has no marks.
"""
import json
import os
import re
import subprocess
import time
import urllib.request
import uuid
from concurrent.futures import ThreadPoolExecutor
from datetime import date, timedelta

URL = os.environ["URL"]
SEATS, PLACES, MEMBERS = 12, 8, 100
PASSWORD = "a-long-enough-password"


class Client:
    def __init__(self):
        self.browser = urllib.request.build_opener(
            urllib.request.ProxyHandler({}), urllib.request.HTTPCookieProcessor()
        )

    def call(self, route, **arguments):
        headers = {"Content-Type": "application/json", "Origin": URL, "Idempotency-Key": str(uuid.uuid4())}
        request = urllib.request.Request(f"{URL}/_calls/{route}", json.dumps(arguments).encode(), headers)
        with self.browser.open(request, timeout=60) as reply:
            return json.loads(reply.read() or "null")

    def timed(self, route, **arguments):
        start = time.monotonic()
        result = self.call(route, **arguments)
        seconds = time.monotonic() - start
        print(f"{route} took {seconds * 1000:.0f} ms")
        assert seconds < 2, "an open page asks again every two seconds"
        return result


def read_log():
    with open("server.log") as log:
        return log.read()


def wait_for(pattern, start=0):
    deadline = time.monotonic() + 30
    while not (found := re.search(pattern, read_log()[start:])):
        assert time.monotonic() < deadline, f"the log never had {pattern}"
        time.sleep(0.01)
    return found


def signed_in(email):
    client = Client()
    client.call("account/sign_in", email=email, password=PASSWORD)
    return client


def recruit(captain, number):
    email, start = f"member{number}@example.com", len(read_log())
    captain.call("people/invite", name=f"Member {number}", email=email, role="member")
    code = wait_for(r"/reset#([\w.-]+)", start)[1]
    Client().call("reset/set_password", code=code, password=PASSWORD)
    return signed_in(email)


def set_up_truck(captain):
    """Everyone may take any seat, which gives the matching the most to try."""
    for number in range(SEATS):
        captain.call("truck/add_seat", details={"name": f"Seat {number}", "places": PLACES})
    ticks = [
        {"seat_id": seat["id"], "member_id": person["id"]}
        for person in captain.call("people/list")
        for seat in captain.call("truck/list")
    ]
    with ThreadPoolExecutor(8) as pool:
        list(pool.map(lambda tick: captain.call("truck/set_qualified", which=tick, is_qualified=True), ticks))


def check_plans(captain, members, marks, monday):
    """Gives everyone a whole usual week, and the most spells that they can have."""
    today = date.fromisoformat(captain.call("marks/week", wanted=None)["current"]["date"])
    far = {"first": str(today + timedelta(days=60)), "last": str(today + timedelta(days=365)), "told": 0}

    def plan(member, mark):
        for slot in range(14):
            member.call("usual/set", slot=slot, mark=mark)
        for _ in range(19 if member is members[0] else 20):
            member.call("away/add", **far)

    with ThreadPoolExecutor(8) as pool:
        list(pool.map(plan, members, marks))

    def gaps():
        shifts = captain.timed("board/week", wanted=monday)["shifts"]
        return [sum(seat["empty"] for seat in shift["seats"]) for shift in shifts]

    assert gaps() == [1] * 14
    assert len(members[-3].timed("requests/inbox")["waiting"]) > 42
    members[0].timed("usual/renew")
    members[0].timed("away/add", **far | {"first": monday})
    assert gaps() == [2] * 14
    spells = members[0].timed("away/mine")
    assert len(spells) == 20
    members[0].timed("away/cancel", id=spells[0]["id"])
    assert [shift["source"] for shift in members[0].timed("marks/week", wanted=monday)["shifts"]] == ["usual"] * 14
    members[0].timed("usual/clear")
    assert gaps() == [2] * 14
    members[0].timed("usual/set", slot=0, mark="free")
    for member in members:
        member.call("usual/clear")


def check_appeals(captain, members, shifts):
    """Appeals for every short shift. The captain, who is qualified too, has left them all blank."""
    for shift in shifts[:-1]:
        captain.call("appeals/make", shift=shift)
    captain.timed("appeals/make", shift=shifts[-1])

    def cards(member):
        return [(card["shift"], card["reason"]) for card in member.timed("requests/inbox")["waiting"]]

    assert cards(captain) == [(shift, "appeal") for shift in shifts]
    assert cards(members[-3]) == [(shift, "both") for shift in shifts]
    assert cards(members[0]) == cards(members[-1]) == []
    captain.timed("requests/come", shift=shifts[-1])
    captain.timed("appeals/end", shift=shifts[-2])
    week = captain.timed("board/week", wanted=shifts[-1]["date"])["shifts"]
    assert [shift["standing"] for shift in week] == ["short"] * 13 + ["covered"]
    assert [shift["has_appeal"] for shift in week] == [True] * 12 + [False] * 2


def check_invitations(captain):
    """Another captain invites as many people again, and gives each of them every seat."""
    second = recruit(captain, MEMBERS)
    second_id = captain.call("people/list")[-1]["id"]
    captain.call("people/set_role", id=second_id, role="captain")
    everyone, seats = captain.call("people/list"), captain.call("truck/list")
    for number in range(MEMBERS):
        second.call("people/invite", name=f"Guest {number}", email=f"guest{number}@example.com", role="member")
    ids = [person["id"] for person in captain.timed("people/invited_by", id=second_id)]
    assert len(ids) == MEMBERS
    for member_id in ids:
        for seat in seats:
            second.call("truck/set_qualified", which={"seat_id": seat["id"], "member_id": member_id}, is_qualified=True)

    captain.timed("people/remove", id=second_id, told=ids)
    assert [person["id"] for person in captain.call("people/list")] == [person["id"] for person in everyone]
    assert captain.call("truck/list") == seats


def check(captain):
    members = [recruit(captain, number) for number in range(MEMBERS)]
    set_up_truck(captain)

    # One too few are free. This week is left out, in case it ends while the script runs.
    this_monday = date.fromisoformat(captain.call("marks/week", wanted=None)["monday"])
    mondays = [str(this_monday + timedelta(weeks=ahead)) for ahead in (1, 2, 3)]
    marks = ["free"] * (SEATS * PLACES - 1) + ["pinch"] * 3 + ["impossible"] * 2
    check_plans(captain, members, marks, mondays[0])
    for member, mark in zip(members, marks):
        for monday in mondays:
            member.call("marks/set_the_rest", monday=monday, mark=mark)

    shifts = captain.timed("board/week", wanted=mondays[0])["shifts"]
    assert all([seat["empty"] for seat in shift["seats"]] == [0] * (SEATS - 1) + [1] for shift in shifts)
    assert members[-1].call("requests/inbox")["waiting"] == []
    waiting = members[-3].timed("requests/inbox")["waiting"]
    assert len(waiting) == 42

    members[-4].call("requests/reply", shift=waiting[0]["shift"], choice="decline")
    members[-3].timed("requests/reply", shift=waiting[0]["shift"], choice="accept")
    shifts = captain.call("board/week", wanted=mondays[0])["shifts"]
    assert [shift["standing"] for shift in shifts] == ["covered"] + ["short"] * 13
    check_appeals(captain, members, [request["shift"] for request in waiting[1:]])

    # Once the spare members are captains, the rest make up just one crew.
    spare = MEMBERS - SEATS * PLACES
    ids = [person["id"] for person in captain.call("people/list")][1:]
    last_ids = ids[-spare:]
    notices = [member.call("notices/count") for member in members]
    for member_id in last_ids:
        assert not any(seat["gives_me_away"] for seat in members[0].timed("privacy/my_seats"))
        captain.timed("people/set_role", id=member_id, role="captain")
    assert [seat["gives_me_away"] for seat in members[0].timed("privacy/my_seats")] == [True] * SEATS
    gained = [member.call("notices/count") - had for member, had in zip(members, notices)]
    assert gained == [SEATS] * (MEMBERS - spare) + [0] * spare
    newest = members[0].timed("notices/mine")[:SEATS]
    assert {notice["seat"] for notice in newest} == {f"Seat {number}" for number in range(SEATS)}
    members[0].timed("notices/dismiss", id=newest[0]["id"])
    assert members[0].timed("notices/count") == notices[0] + SEATS - 1

    # The Truck screen counts captains, until they leave.
    for member_id in last_ids:
        captain.timed("people/remove", id=member_id)
    assert captain.timed("truck/with_nobody_to_spare") == []
    captain.call("people/remove", id=ids[0])
    assert len(captain.timed("truck/with_nobody_to_spare")) == SEATS
    assert len(members[1].timed("privacy/people")) == 1 + MEMBERS - spare - 1

    captain.timed("people/bring_back", id=ids[0])
    week = signed_in("member0@example.com").call("marks/week", wanted=mondays[0])
    assert [shift.get("mark") for shift in week["shifts"]] == [None] * 14

    check_invitations(captain)

    # Each captain's warnings take a matching of their own, so a change is slowest with many of both.
    for member_id in ids[1 : MEMBERS // 2]:
        captain.call("people/set_role", id=member_id, role="captain")
    tick = {"seat_id": captain.call("truck/list")[0]["id"], "member_id": ids[0]}
    captain.timed("truck/set_qualified", which=tick, is_qualified=True)


def main():
    settings = {
        "ADMIN_EMAIL": "captain@example.com",
        "ADMIN_PASSWORD": PASSWORD,
        "SMTP": "log",
        "SITE_URL": URL,
    }
    with open("server.log", "w") as log:
        server = subprocess.Popen([os.environ["PROGRAM"]], env=os.environ | settings, stdout=log, stderr=log)
    try:
        wait_for(r"ready \d+")
        check(signed_in("captain@example.com"))
    finally:
        server.terminate()
        server.wait()
    assert not re.search(r"\b(pinch|impossible|decline)", read_log())


main()
