#!/usr/bin/env python3
"""Takes a gift of 10,000 parts through each route."""
from register import correction, expect, gift, loan, running

with running():
    terms = [{"kind": "keep_together", "wording": "As one collection"}]
    number = expect(201, "/gifts", gift(conditions=terms))["number"]
    for _ in range(10):
        album = expect(201, f"/gifts/{number}/objects", {"title": "Album", "parts": ["stamp"] * 1000})
        on_album = {"kind": "other", "wording": "Flat", "covers": [album["number"]]}
        expect(201, f"/gifts/{number}/conditions", on_album)
    expect(201, f"/gifts/{number}/conditions", {"kind": "other", "wording": "Dry", "covers": [number]})
    assert len(expect(409, "/loans", loan([album["number"]]))["details"][0]["parts"]) == 9000

    whole = expect(201, "/sets", {"title": "Stamps", "numbers": [number]})["number"]
    expect(201, f"/objects/{whole}/split", {"title": "Album", "numbers": album["leads_to"]})
    assert expect(409, f"/objects/{whole}/parts", {"name": "hinge"})["code"] == "unclear_conditions"
    expect(201, f"/objects/{whole}/parts", {"name": "hinge", "belongs_with": f"{whole}.1"})
    expect(201, f"/numbers/{whole}/corrections", correction(title="stamp"))
    assert len(expect(201, f"/numbers/{whole}/corrections", correction(title="Stamp"))["changes"]) == 9001

    # The rest runs under two more conditions, which have been released.
    for kind in ["no_loan", "keep_together"]:
        terms = {"kind": kind, "wording": "In error", "covers": [number]}
        path = f"/conditions/{expect(201, f'/gifts/{number}/conditions', terms)['id']}/release"
        assert len(expect(201, path, correction(numbers=[number]))["parts"]) == 10_001
    expect(201, path, correction())
    assert len(expect(200, f"/changes?number={whole}")["items"]) == 4
    expect(200, f"/loans/{expect(201, '/loans', loan([number]))['id']}/return", {})

    # It comes back in three returns, once the gift's first condition lets it.
    back = f"/loans/{expect(201, '/loans', loan([number]))['id']}/return"
    [obstacle] = expect(409, back, {"numbers": [whole]})["details"]
    assert len(obstacle["parts"]) == 1000
    expect(201, f"/conditions/{obstacle['condition_id']}/release", correction(numbers=[whole]))
    expect(200, back, {"numbers": [f"{whole}.{n}" for n in range(1, 1001)]})
    assert expect(200, back, {"numbers": [whole]})["still_out"] == obstacle["parts"]
    assert [len(made["parts"]) for made in expect(200, back, {"numbers": [number]})["returns"]] == [1000, 8001, 1000]

    shown = expect(201, "/exhibits", {"title": "Post", "numbers": [number]})
    expect(200, f"/exhibits/{shown['id']}/close", {})
    proposal = {"reason": "Damp", "numbers": [number]}
    expect(200, f"/disposals/{expect(201, '/disposals', proposal)['id']}/withdraw", {})
    disposal = f"/disposals/{expect(201, '/disposals', proposal)['id']}"
    needed = [condition["id"] for condition in expect(200, disposal)["to_confirm"]]
    assert len(needed) == 11 and expect(409, f"{disposal}/complete", {})["details"] == needed
    # This many ids nearly fill a body.
    completed = expect(200, f"{disposal}/complete", {"confirmed": list(range(380_000))})
    assert completed["confirmed"] == needed

    assert len(expect(200, f"/numbers/{number}")["leads_to"]) == 10_001
    assert expect(200, f"/numbers/{album['leads_to'][0]}")["gifts"][0]["donor"] == "Ada"
    for path in ["/gifts", "/objects?word=hinge", "/loans", "/exhibits", "/disposals", "/accounts", "/changes"]:
        assert expect(200, path)["items"]
