#!/usr/bin/env python3
"""Runs two copies of the built server on one database. It races them, and then sends the largest
requests that the limits allow, and a gift of 10,000 parts, through each route."""
import json
import os
import subprocess
import time
import urllib.error
import urllib.parse
import urllib.request
from concurrent.futures import ThreadPoolExecutor

TOKEN = "a token that's only for this script"
PORTS = [int(os.environ["PORT"]), int(os.environ["PORT"]) + 1]


def call(path, body=None, copy=0):
    request = urllib.request.Request(
        f"http://127.0.0.1:{PORTS[copy % 2]}{path}",
        data=None if body is None else json.dumps(body).encode(),
        headers={"authorization": f"Bearer {TOKEN}", "content-type": "application/json"},
    )
    began = time.monotonic()
    try:
        reply = urllib.request.urlopen(request, timeout=60)
    except urllib.error.HTTPError as refusal:
        reply = refusal
    text = reply.read()
    if time.monotonic() - began > 0.3:
        print(f"{path}: {reply.status} in {time.monotonic() - began:.1f} s, {len(text)} bytes")
    return reply.status, json.loads(text)


def expect(status, path, body=None, copy=0):
    got, reply = call(path, body, copy)
    assert got == status, (path, got, str(reply)[:500])
    return reply


def wait_until_up(port):
    for _ in range(300):
        try:
            return urllib.request.urlopen(f"http://127.0.0.1:{port}/healthz", timeout=5)
        except OSError:
            time.sleep(0.1)
    raise SystemExit("the server didn't start")


def gift(**more):
    return {"donor": "Ada", "credit_line": "Gift of Ada", "received_on": "2020-05-01", **more}


def loan(numbers):
    return {"borrower": "County Hall", "due_on": "9999-12-31", "numbers": numbers}


def correction(**more):
    return {"reason": "🏺" * 1000, **more}


def race():
    number = expect(201, "/gifts", gift())["number"]
    with ThreadPoolExecutor(8) as pool:
        def record(i):
            return expect(201, f"/gifts/{number}/objects", {"title": "Cup"}, i)["number"]

        objects = list(pool.map(record, range(80)))
        assert sorted(objects) == sorted(f"{number}.{n}" for n in range(1, 81))

        for one, other in zip(objects[:10], objects[10:20]):
            rivals = [
                ("/loans", loan([one])),
                ("/exhibits", {"title": "Tea", "numbers": [one]}),
                ("/disposals", {"reason": "Chipped", "numbers": [one]}),
                ("/sets", {"title": "Pair", "numbers": [one, other]}),
            ]
            statuses = pool.map(lambda i: call(*rivals[i // 2], copy=i)[0], range(8))
            assert sorted(statuses) == [201] + [409] * 7

        # Each part comes back once, though both copies are told of it, and the last ends the loan.
        lent = expect(201, "/loans", loan(objects[20:40]))
        path = f"/loans/{lent['id']}"
        replies = pool.map(lambda i: call(f"{path}/return", {"numbers": [objects[20 + i // 2]]}, i), range(40))
        assert sorted(status for status, _ in replies) == [200] * 20 + [409] * 20
        ended = expect(200, path)
        assert ended["state"] == "returned" and ended["still_out"] == []
        assert sorted(made["parts"] for made in ended["returns"]) == sorted([part] for part in lent["parts"])

        # Every correction gets in, and each starts from what the one before it left.
        def rename(i):
            return expect(201, f"/numbers/{number}/corrections", correction(donor=f"Ada {i}"), i)

        entries = sorted(pool.map(rename, range(40)), key=lambda entry: entry["id"])
        assert expect(200, "/changes")["items"] == entries
        changes = [entry["changes"][0] for entry in entries]
        assert [c["from"] for c in changes] == ["Ada"] + [c["to"] for c in changes[:-1]]

        ban = {"kind": "no_loan", "wording": "Stays in town", "covers": [number]}
        path = f"/conditions/{expect(201, f'/gifts/{number}/conditions', ban)['id']}/release"
        statuses = pool.map(lambda i: call(path, correction(numbers=[number]), i)[0], range(8))
        assert sorted(statuses) == [201] + [409] * 7


def largest_fields():
    name, wording, description = "🏺" * 200, "🏺" * 1000, "🏺" * 4000
    terms = [{"kind": "keep_together", "wording": wording}] * 50
    body = gift(donor=name, credit_line=wording, description=description, conditions=terms)
    number = expect(201, "/gifts", body)["number"]
    body = {"title": name, "description": description, "parts": [name] * 1000}
    parts = expect(201, f"/gifts/{number}/objects", body)["leads_to"]
    expect(201, f"/gifts/{number}/conditions", {**terms[0], "covers": parts})
    assert len(expect(409, "/loans", loan(parts[:1]))["details"]) == 51
    lent = expect(201, "/loans", loan(parts))
    assert lent["parts"] == parts
    expect(400, "/loans", loan(parts + parts[:1]))
    back = f"/loans/{lent['id']}/return"
    assert len(expect(409, back, {"numbers": parts[1:]})["details"]) == 51
    expect(400, back, {"numbers": parts + parts[:1]})

    name, wording, description = "🫖" * 200, "🫖" * 1000, "🫖" * 4000
    body = correction(donor=name, credit_line=wording, description=description)
    assert len(expect(201, f"/numbers/{number}/corrections", body)["changes"]) == 3
    body = correction(title=name, description=description)
    assert len(expect(201, f"/numbers/{number}.1/corrections", body)["changes"]) == 1002
    for condition in expect(200, f"/numbers/{parts[0]}")["conditions"][:10]:
        path = f"/conditions/{condition['id']}/release"
        assert expect(201, path, correction(numbers=parts))["parts"] == parts
    expect(400, path, correction(numbers=parts + parts[:1]))
    assert len(expect(200, f"/changes?number={number}")["items"]) == 12
    for path in ["/gifts?donor=", "/objects?word="]:
        assert len(expect(200, path + urllib.parse.quote(name))["items"]) == 1
        assert not expect(200, path + urllib.parse.quote("ộ" * 200))["items"]
    assert [made["parts"] for made in expect(200, back, {"numbers": parts[::-1]})["returns"]] == [parts]


def long_chain():
    number = expect(201, "/gifts", gift())["number"]
    necklace = expect(201, f"/gifts/{number}/objects", {"title": "Necklace"})
    beads = necklace["leads_to"]
    for _ in range(30):
        bead = {"name": "bead", "belongs_with": beads[-1]}
        beads.append(expect(201, f"/objects/{necklace['number']}/parts", bead)["number"])
    expect(201, f"/gifts/{number}/conditions", {"kind": "no_loan", "wording": "Stays", "covers": beads[1:2]})
    assert expect(409, "/loans", loan(beads))["details"][0]["parts"] == beads[1:]


def large_gift():
    terms = [{"kind": "keep_together", "wording": "As one collection"}]
    number = expect(201, "/gifts", gift(conditions=terms))["number"]
    for _ in range(10):
        album = expect(201, f"/gifts/{number}/objects", {"title": "Album", "parts": ["stamp"] * 1000})
        on_album = {"kind": "other", "wording": "Flat", "covers": [album["number"]]}
        expect(201, f"/gifts/{number}/conditions", on_album)
    expect(201, f"/gifts/{number}/conditions", {"kind": "other", "wording": "Dry", "covers": [number]})
    assert len(expect(409, "/loans", loan([album["number"]]))["details"][0]["parts"]) == 9000

    whole = expect(201, "/sets", {"title": "Stamps", "numbers": [number]})["number"]
    expect(201, f"/objects/{whole}/split", {"title": "Album", "numbers": album["leads_to"]})
    assert expect(409, f"/objects/{whole}/parts", {"name": "hinge"})["code"] == "unclear_conditions"
    expect(201, f"/objects/{whole}/parts", {"name": "hinge", "belongs_with": f"{whole}.1"})
    expect(201, f"/numbers/{whole}/corrections", correction(title="stamp"))
    assert len(expect(201, f"/numbers/{whole}/corrections", correction(title="Stamp"))["changes"]) == 9001

    # The rest runs under two more conditions, which have been released.
    for kind in ["no_loan", "keep_together"]:
        terms = {"kind": kind, "wording": "In error", "covers": [number]}
        path = f"/conditions/{expect(201, f'/gifts/{number}/conditions', terms)['id']}/release"
        assert len(expect(201, path, correction(numbers=[number]))["parts"]) == 10_001
    expect(201, path, correction())
    assert len(expect(200, f"/changes?number={whole}")["items"]) == 4
    expect(200, f"/loans/{expect(201, '/loans', loan([number]))['id']}/return", {})

    # It comes back in three returns, once the gift's first condition lets it.
    back = f"/loans/{expect(201, '/loans', loan([number]))['id']}/return"
    [obstacle] = expect(409, back, {"numbers": [whole]})["details"]
    assert len(obstacle["parts"]) == 1000
    expect(201, f"/conditions/{obstacle['condition_id']}/release", correction(numbers=[whole]))
    expect(200, back, {"numbers": [f"{whole}.{n}" for n in range(1, 1001)]})
    assert expect(200, back, {"numbers": [whole]})["still_out"] == obstacle["parts"]
    assert [len(made["parts"]) for made in expect(200, back, {"numbers": [number]})["returns"]] == [1000, 8001, 1000]

    shown = expect(201, "/exhibits", {"title": "Post", "numbers": [number]})
    expect(200, f"/exhibits/{shown['id']}/close", {})
    proposal = {"reason": "Damp", "numbers": [number]}
    expect(200, f"/disposals/{expect(201, '/disposals', proposal)['id']}/withdraw", {})
    disposal = f"/disposals/{expect(201, '/disposals', proposal)['id']}"
    needed = [condition["id"] for condition in expect(200, disposal)["to_confirm"]]
    assert len(needed) == 11 and expect(409, f"{disposal}/complete", {})["details"] == needed
    # This many ids nearly fill a body.
    completed = expect(200, f"{disposal}/complete", {"confirmed": list(range(380_000))})
    assert completed["confirmed"] == needed

    assert len(expect(200, f"/numbers/{number}")["leads_to"]) == 10_001
    assert expect(200, f"/numbers/{album['leads_to'][0]}")["gifts"][0]["donor"] == "Ada"
    for path in ["/gifts", "/objects?word=hinge", "/loans", "/exhibits", "/disposals", "/accounts", "/changes"]:
        assert expect(200, path)["items"]


servers = []
try:
    for port in PORTS:
        settings = {**os.environ, "PORT": str(port), "ADMIN_TOKEN": TOKEN}
        servers.append(subprocess.Popen([os.environ["PROGRAM"]], env=settings))
    for port in PORTS:
        wait_until_up(port)
    race()
    largest_fields()
    long_chain()
    large_gift()
finally:
    for server in servers:
        server.kill()
        server.wait()
