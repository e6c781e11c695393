#!/usr/bin/env python3
"""Races two copies of the built server on one database."""
from concurrent.futures import ThreadPoolExecutor

from register import call, correction, expect, gift, loan, running

with running(copies=2):
    number = expect(201, "/gifts", gift())["number"]
    with ThreadPoolExecutor(8) as pool:
        def record(i):
            return expect(201, f"/gifts/{number}/objects", {"title": "Cup"}, i)["number"]

        objects = list(pool.map(record, range(80)))
        assert sorted(objects) == sorted(f"{number}.{n}" for n in range(1, 81))

        for one, other in zip(objects[:10], objects[10:20]):
            rivals = [
                ("/loans", loan([one])),
                ("/exhibits", {"title": "Tea", "numbers": [one]}),
                ("/disposals", {"reason": "Chipped", "numbers": [one]}),
                ("/sets", {"title": "Pair", "numbers": [one, other]}),
            ]
            statuses = pool.map(lambda i: call(*rivals[i // 2], copy=i)[0], range(8))
            assert sorted(statuses) == [201] + [409] * 7

        # Each part comes back once, though both copies are told of it, and the last ends the loan.
        lent = expect(201, "/loans", loan(objects[20:40]))
        path = f"/loans/{lent['id']}"
        replies = pool.map(lambda i: call(f"{path}/return", {"numbers": [objects[20 + i // 2]]}, i), range(40))
        assert sorted(status for status, _ in replies) == [200] * 20 + [409] * 20
        ended = expect(200, path)
        assert ended["state"] == "returned" and ended["still_out"] == []
        assert sorted(made["parts"] for made in ended["returns"]) == sorted([part] for part in lent["parts"])

        # Every correction gets in, and each starts from what the one before it left.
        def rename(i):
            return expect(201, f"/numbers/{number}/corrections", correction(donor=f"Ada {i}"), i)

        entries = sorted(pool.map(rename, range(40)), key=lambda entry: entry["id"])
        assert expect(200, "/changes")["items"] == entries
        changes = [entry["changes"][0] for entry in entries]
        assert [c["from"] for c in changes] == ["Ada"] + [c["to"] for c in changes[:-1]]

        ban = {"kind": "no_loan", "wording": "Stays in town", "covers": [number]}
        path = f"/conditions/{expect(201, f'/gifts/{number}/conditions', ban)['id']}/release"
        statuses = pool.map(lambda i: call(path, correction(numbers=[number]), i)[0], range(8))
        assert sorted(statuses) == [201] + [409] * 7
