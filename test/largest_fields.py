#!/usr/bin/env python3
"""Sends the largest requests that the limits allow."""
import urllib.parse

from register import correction, expect, gift, loan, running

with running():
    name, wording, description = "🏺" * 200, "🏺" * 1000, "🏺" * 4000
    terms = [{"kind": "keep_together", "wording": wording}] * 50
    body = gift(donor=name, credit_line=wording, description=description, conditions=terms)
    number = expect(201, "/gifts", body)["number"]
    body = {"title": name, "description": description, "parts": [name] * 1000}
    parts = expect(201, f"/gifts/{number}/objects", body)["leads_to"]
    expect(201, f"/gifts/{number}/conditions", {**terms[0], "covers": parts})
    assert len(expect(409, "/loans", loan(parts[:1]))["details"]) == 51
    lent = expect(201, "/loans", loan(parts))
    assert lent["parts"] == parts
    expect(400, "/loans", loan(parts + parts[:1]))
    back = f"/loans/{lent['id']}/return"
    assert len(expect(409, back, {"numbers": parts[1:]})["details"]) == 51
    expect(400, back, {"numbers": parts + parts[:1]})

    name, wording, description = "🫖" * 200, "🫖" * 1000, "🫖" * 4000
    body = correction(donor=name, credit_line=wording, description=description)
    assert len(expect(201, f"/numbers/{number}/corrections", body)["changes"]) == 3
    body = correction(title=name, description=description)
    assert len(expect(201, f"/numbers/{number}.1/corrections", body)["changes"]) == 1002
    for condition in expect(200, f"/numbers/{parts[0]}")["conditions"][:10]:
        path = f"/conditions/{condition['id']}/release"
        assert expect(201, path, correction(numbers=parts))["parts"] == parts
    expect(400, path, correction(numbers=parts + parts[:1]))
    assert len(expect(200, f"/changes?number={number}")["items"]) == 12
    for path in ["/gifts?donor=", "/objects?word="]:
        assert len(expect(200, path + urllib.parse.quote(name))["items"]) == 1
        assert not expect(200, path + urllib.parse.quote("ộ" * 200))["items"]
    assert [made["parts"] for made in expect(200, back, {"numbers": parts[::-1]})["returns"]] == [parts]
