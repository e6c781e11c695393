#!/usr/bin/env python3
"""Has a later condition follow a long chain of found parts."""
from register import expect, gift, loan, running

with running():
    number = expect(201, "/gifts", gift())["number"]
    necklace = expect(201, f"/gifts/{number}/objects", {"title": "Necklace"})
    beads = necklace["leads_to"]
    for _ in range(30):
        bead = {"name": "bead", "belongs_with": beads[-1]}
        beads.append(expect(201, f"/objects/{necklace['number']}/parts", bead)["number"])
    expect(201, f"/gifts/{number}/conditions", {"kind": "no_loan", "wording": "Stays", "covers": beads[1:2]})
    assert expect(409, "/loans", loan(beads))["details"][0]["parts"] == beads[1:]
