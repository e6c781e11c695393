#!/usr/bin/env python3
"""Keeps requests quick, with no clock, by counting what they ask Postgres to plan.

Postgres usually plans a statement that takes a list again at every call, and that's most of a small
request's time. It grows with the statement's `select`s: one for each table or subquery, and two
more for each query that's nested in it as `sql.Rows`. Each request has a budget of those. The count
only stands in for time, so compare the builds by hand before you raise a budget.
"""
import os
import re
import socket
import threading
import urllib.parse

from register import correction, expect, gift, loan, running

statements = []  # Those that the server has run since this was last cleared.


def relay_replies(database, server):
    while received := database.recv(65536):
        server.sendall(received)


def relay_statements(server, database):
    stream, prepared = server.makefile("rb"), {}
    size = stream.read(4)  # Only the first message has no kind.
    database.sendall(size + stream.read(int.from_bytes(size, "big") - 4))
    while header := stream.read(5):
        body = stream.read(int.from_bytes(header[1:], "big") - 4)
        fields = body.split(b"\0", 2)
        if header.startswith(b"P"):  # Parse: a name, and its statement.
            prepared[fields[0]] = fields[1].decode()
        elif header.startswith(b"B"):  # Bind: a portal, and the name of the statement to run.
            statements.append(prepared[fields[1]])
        database.sendall(header + body)


def watch_database():
    """Puts a relay between the server and its database."""
    url = urllib.parse.urlsplit(os.environ["DATABASE_URL"])
    listener = socket.create_server(("127.0.0.1", 0))
    netloc = f"{url.netloc.rpartition('@')[0]}@127.0.0.1:{listener.getsockname()[1]}"
    os.environ["DATABASE_URL"] = url._replace(netloc=netloc, query="sslmode=disable").geturl()

    def accept():
        while True:
            server, _ = listener.accept()
            database = socket.create_connection((url.hostname, url.port or 5432))
            for end in [server, database]:
                end.setsockopt(socket.IPPROTO_TCP, socket.TCP_NODELAY, 1)
            threading.Thread(target=relay_statements, args=(server, database), daemon=True).start()
            threading.Thread(target=relay_replies, args=(database, server), daemon=True).start()

    threading.Thread(target=accept, daemon=True).start()


over_budget = []


def within(budget, status, path, body=None):
    statements.clear()
    reply = expect(status, path, body)
    selects = sum(len(re.findall(r"\bselect\b", text)) for text in statements if "any($" in text)
    assert statements and (selects > 0 or budget == 0), f"{path} wasn't counted"
    if selects > budget:
        over_budget.append(f"{path} has {selects} selects to plan, and a budget of {budget}")
    return reply


def release(*numbers):
    return {"reason": "Her letter", "numbers": numbers}


def record_gifts():
    terms = [{"kind": kind, "wording": "As the deed says"} for kind in ["other", "no_exhibit"]]
    for n in range(1, 21):
        expect(201, "/gifts", gift(received_on="2026-05-01", conditions=terms))
        for _ in range(5):
            expect(201, f"/gifts/2026.{n}/objects", {"title": "Box", "parts": list("abcde")})
        expect(201, f"/conditions/{2 * n}/release", release(f"2026.{n}.1.1"))


def look_up_and_be_refused():
    [box] = within(47, 200, "/numbers/2026.3.1.1")["objects"]
    shown = [(part["status"], part["condition_ids"], part["released_ids"]) for part in box["parts"]]
    assert shown == [("in_store", [5, 6], [6])] + [("in_store", [5, 6], [])] * 4

    lookup = within(47, 200, "/numbers/2026.3")
    assert len(lookup["leads_to"]) == 25 and len(lookup["objects"]) == 5

    [entry] = within(37, 200, "/changes?number=2026.3.1.1")["items"]
    assert (entry["id"], entry["action"], entry["condition_id"]) == (3, "released", 6)
    assert entry["parts"] == ["2026.3.1.1"]

    refusal = within(38, 409, "/exhibits", {"title": "Boxes", "numbers": ["2026.3.1"]})
    banned = [f"2026.3.1.{n}" for n in range(2, 6)]
    assert refusal["code"] == "blocked"
    assert refusal["details"] == [{"reason": "no_exhibit", "condition_id": 6, "parts": banned}]

    assert within(16, 409, "/conditions/6/release", release("2026.3.1.1"))["code"] == "unchanged"


def use_every_other_route():
    number = within(47, 201, "/gifts", gift())["number"]
    tea = within(47, 201, f"/gifts/{number}/objects", {"title": "Tea", "parts": list("abcde")})["number"]
    within(66, 201, f"/objects/{tea}/parts", {"name": "lid"})
    within(66, 201, f"/objects/{tea}/parts", {"name": "knob", "belongs_with": f"{tea}.6"})
    terms = {"kind": "keep_together", "wording": "A pair", "covers": [f"{tea}.1", f"{tea}.2"]}
    pair = within(14, 201, f"/gifts/{number}/conditions", terms)["id"]

    within(38, 409, "/loans", loan([f"{tea}.1"]))
    lent = f"/loans/{within(33, 201, '/loans', loan([tea]))['id']}"
    within(38, 409, "/loans", loan([tea]))
    within(38, 409, f"{lent}/return", {"numbers": [f"{tea}.1"]})
    within(33, 200, f"{lent}/return", {"numbers": [f"{tea}.3"]})
    within(0, 200, f"{lent}/return", {})
    shown = f"/exhibits/{within(33, 201, '/exhibits', {'title': 'Tea', 'numbers': [number]})['id']}"
    within(0, 200, f"{shown}/close", {})

    within(99, 201, f"/objects/{tea}/split", {"title": "Jug", "numbers": [f"{tea}.3"]})
    within(83, 201, "/sets", {"title": "Tray", "numbers": [f"{tea}.4", "2026.1.1"]})
    within(47, 200, f"/numbers/{tea}")
    proposal = {"reason": "Damp", "numbers": [f"{tea}.5"]}
    within(0, 200, f"/disposals/{expect(201, '/disposals', proposal)['id']}/withdraw", {})
    disposal = f"/disposals/{within(33, 201, '/disposals', proposal)['id']}"
    within(23, 200, f"{disposal}/complete", {})

    within(0, 201, f"/numbers/{tea}/corrections", correction(title="Tea things"))
    within(16, 201, f"/conditions/{pair}/release", release(f"{tea}.1"))
    within(0, 201, f"/conditions/{pair}/release", correction())
    account = within(0, 201, "/accounts", {"name": "Cy", "role": "volunteer"})
    within(0, 201, f"/accounts/{account['id']}/token", {})
    for path in ["/gifts", "/objects", "/loans", "/exhibits", "/disposals", "/accounts", "/changes"]:
        within(0, 200, path)
    for path in [lent, shown, disposal]:
        within(0, 200, path)


watch_database()
with running():
    record_gifts()
    look_up_and_be_refused()
    use_every_other_route()
assert not over_budget, "\n".join(over_budget)
