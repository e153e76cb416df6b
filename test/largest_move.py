#!/usr/bin/env python3
"""Fills the built server with the largest move that it allows, and restarts it."""
import datetime
import http.client
import json
import os
import re
import subprocess
import time
import uuid

BOXES, THINGS = 300, 3000
MOVING_DAY = datetime.date.today() + datetime.timedelta(days=30)


def day(offset):
    return str(MOVING_DAY + datetime.timedelta(days=offset))


def eventually(attempt):
    for _ in range(300):
        try:
            if result := attempt():
                return result
        except OSError:
            pass
        time.sleep(0.1)
    raise TimeoutError(open("log").read()[-2000:])


class Client:
    cookie = ""

    def request(self, method, path, body=None):
        connection = http.client.HTTPConnection("127.0.0.1", os.environ["PORT"], timeout=60)
        connection.request(method, path, body, {
            "Content-Type": "application/json",
            "Cookie": self.cookie,
            "Idempotency-Key": str(uuid.uuid4()),
            "Origin": os.environ["URL"].rstrip("/"),
        })
        reply = connection.getresponse()
        if cookies := reply.headers.get_all("Set-Cookie"):
            self.cookie = "; ".join(cookie.split(";")[0] for cookie in cookies)
        return reply.status, reply.read().decode()

    def call(self, export, status=200, **arguments):
        body = json.dumps(arguments, ensure_ascii=False, separators=(",", ":")).encode()
        got, text = self.request("POST", f"/_calls/{export}", body)
        assert got == status, (export, got, text)
        return json.loads(text)


def join(client):
    """With SMTP=log, the server prints the code that it would have sent."""
    details = dict(name="Ann", email="ann@example.com", password="a long enough password")
    client.call("account/join", **details)
    mail = eventually(lambda: re.search(r"mail: +(\w{4}-\w{4}-\w{4})", open("log").read()))
    client.call("account/join", code=mail[1], **details)


def fill(client):
    join(client)
    client.call("moves/start", device_zone="UTC", details=dict(name="Big", moving_day=day(0)))
    for _ in range(BOXES):
        client.call("boxes/add", details=dict(name="b" * 60, room="r" * 40))
    boxes = client.call("overview/current")["boxes"]
    for n in range(THINGS + 1):
        dates = dict(last_needed=day(-(n % 29)), first_wanted=day(n % 31))
        client.call(
            "things/add",
            status=200 if n < THINGS else 400,
            box_id=boxes[n % BOXES]["id"],
            moving_day=day(0),
            new_thing=dict(name=f"{n:060}", dates=dates),
        )


def read_and_delete(client):
    plan = client.call("overview/current")
    assert sum(len(box["things"]) for box in plan["boxes"]) == THINGS

    # A plan this large is left for the browser to draw, so the document has none of it.
    assert client.request("GET", "/")[0] == 200
    client.call("needs/review", moving_day=day(0), choice="shift")
    client.call("moves/delete", move_id=plan["move_id"])


def pack_one_box(client):
    """Being done with a box, sealing it, marking it and reopening it each send its whole list, so
    this makes that as long as it can be."""
    client.call("moves/start", device_zone="UTC", details=dict(name="Full", moving_day=day(0)))
    for _ in range(2):
        client.call("boxes/add", details=dict(name="Crate", room=""), size="unmeasured")
    full, spare = (box["id"] for box in client.call("overview/current")["boxes"])
    name, dates = "\N{PACKAGE}" * 60, dict(last_needed=day(0), first_wanted=day(1))
    for _ in range(THINGS):
        new_thing = dict(name=name, dates=dates)
        client.call("things/add", box_id=full, moving_day=day(0), new_thing=new_thing)

    things = client.call("overview/current")["boxes"][0]["things"]
    contents = [dict(thing_id=thing["id"], name=name) for thing in things]
    listed = [dict(packed, last_needed=day(0)) for packed in contents]
    client.call("finishing/finish_box", status=400, id=full, listed=listed[:-1])
    client.call("finishing/finish_box", id=full, listed=listed)

    # The seal is refused unless every thing now has the first one's last day, and that has come.
    [need] = client.call("overview/current")["boxes"][0]["things"][0]["needs"]
    lines = [dict(packed, last_needed=need["dates"]["last_needed"]) for packed in contents]
    on_time, put_off = (dict(name="Full", moving_day=day(offset)) for offset in (0, 7))
    client.call("moves/update", change=dict(was=on_time, now=put_off))
    refusal = client.call("sealing/seal", 400, id=full, seen=dict(lines=lines, moving_day=day(7)))
    assert refusal["message"] == "Box 1 is waiting for Ann to check their dates.", refusal
    client.call("moves/update", change=dict(was=put_off, now=on_time))
    client.call("sealing/seal", id=full, seen=dict(lines=lines, moving_day=day(0)))
    seal = client.call("overview/current")["boxes"][0]["seal"]
    seen = dict(sealer_id=seal["sealer"]["id"], day=seal["day"], is_unpacked=False)
    marking = dict(id=full, is_unpacked=False)
    outdated = dict(seen, contents=contents[:-1])
    late = client.call("sealing/set_unpacked", 400, seen=outdated, **marking)
    assert late["code"] == "changed_elsewhere", late
    client.call("sealing/set_unpacked", seen=dict(seen, contents=contents), **marking)
    client.call("sealing/reopen", id=full, seen=dict(seen, contents=contents))
    client.call("things/rename", id=things[0]["id"], change=dict(was=name, now="Kettle"))
    redating = dict(moving_day=day(0), change=dict(was=need["dates"], now=need["dates"]))
    late = client.call("needs/set", 400, thing_id=things[0]["id"], name=name, **redating)
    assert late["code"] == "changed_elsewhere", late
    client.call("needs/set", thing_id=things[0]["id"], name="Kettle", **redating)
    for source, target in [(full, spare), (spare, full)]:
        client.call("things/move", id=things[0]["id"], source_id=source, box_id=target)


def move_everything(client):
    """Moving them all, or undoing that, lists every thing, and each is checked against its box."""
    full, spare = client.call("overview/current")["boxes"]
    ids = [thing["id"] for thing in full["things"]]

    def move_all(thing_ids, source, target, status=200):
        trip = dict(source_id=source["id"], box_id=target["id"], max_delay=0, max_sooner=0)
        asked = [dict(trip, thing_id=thing_id) for thing_id in thing_ids]
        return client.call("together/move_all", status=status, asked=asked)

    move_all(ids[:THINGS // 2], full, spare)
    move_all(ids[THINGS // 2:], full, spare)
    move_all(ids, spare, full)
    client.call("things/resize", id=ids[0], change=dict(was="small", now="large"))
    measuring = dict(was="unmeasured", now="large")
    too_small = client.call("boxes/resize", status=400, id=full["id"], change=measuring)
    client.call("boxes/resize", id=spare["id"], change=measuring)
    for refusal in [too_small, move_all(ids, full, spare, status=400)]:
        assert "for lack of 2,969 spaces" in refusal["message"], refusal
    assert [len(box["things"]) for box in client.call("overview/current")["boxes"]] == [THINGS, 0]


os.environ["SMTP"] = "log"
ann = Client()
for step in [fill, read_and_delete, pack_one_box, move_everything]:
    with open("log", "w") as log:
        server = subprocess.Popen([os.environ["PROGRAM"]], stdout=log, stderr=log)
        try:
            eventually(lambda: ann.request("GET", "/healthz")[0] == 200)
            step(ann)
        finally:
            server.kill()
            server.wait()
