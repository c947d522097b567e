#!/usr/bin/env python3
"""Runs the largest test through the built server: 5,000 prospects and 1,000 price lists.

The report is checked against a brute-force search, and has to be the same after a kill.
"""
import itertools
import random
import time
from collections import Counter
from concurrent.futures import ThreadPoolExecutor
from functools import partial

from helpers.client import answer_request, call, create_test, invite, ok, sign_up
from helpers.samples import PLANS
from helpers.server import Server

PROSPECTS = 5_000
TOP = 100_000_000  # The highest price, in cents.

# The plans' prices don't overlap, so every list is in order. The limits are close enough to them
# that prospects often switch plans, which is the slow case.
GRID = [[TOP - 30_000 * (2 - tier) - 1_999 * step for step in range(10)] for tier in range(3)]
rng = random.Random(1)
ANSWERS = [[rng.randint(min(tier), max(tier)) for tier in GRID] for _ in range(PROSPECTS)]


def choice(limits, prices):
    value, _, tier = min((prices[t] - limits[t], prices[t], t) for t in range(3))
    return tier if value <= 0 else None


def revenue(prices):
    return sum(prices[t] for limits in ANSWERS if (t := choice(limits, prices)) is not None)


def invite_and_answer(founder, path, number):
    token = invite(founder, path, f"prospect {number}")["token"]
    ok(*answer_request(token, *(cents / 100 for cents in ANSWERS[number])))


with Server() as server:
    founder = sign_up("ann")
    grid = {plan: [cents / 100 for cents in tier] for plan, tier in zip(PLANS, GRID)}
    new_test = {"title": "€" * 200, "description": "𝄞" * 4_000, "grid": grid}
    path = create_test(founder, new_test)
    with ThreadPoolExecutor(16) as pool:
        list(pool.map(partial(invite_and_answer, founder, path), range(PROSPECTS)))
    assert call("POST", f"{path}/invitations", founder, {"prospect": "one too many"})[0] == 409

    # A full test still knows its names, and gives them new tokens.
    status, refusal = call("POST", f"{path}/invitations", founder, {"prospect": "prospect 0"})
    assert (status, refusal["error"]) == (409, "already_invited")
    ok("POST", f"{path}/invitations", founder, {"prospect": "prospect 0", "new_token": True})

    ok("POST", f"{path}/close", founder)
    began = time.monotonic()
    report = ok("GET", f"{path}/report", founder)
    print(f"the report took {time.monotonic() - began:.2f} s")

    earned = {prices: revenue(prices) for prices in itertools.product(*GRID)}
    best = min(earned, key=lambda prices: (-earned[prices], prices))
    buyers = Counter(choice(limits, best) for limits in ANSWERS)
    assert report["answers"] == PROSPECTS
    assert [report["best"]["prices"][plan] * 100 for plan in PLANS] == list(best)
    assert [report["best"]["buyers"][plan] for plan in PLANS] == [buyers[t] for t in range(3)]
    assert report["best"]["revenue"] * 100 == revenue(best)
    for tier, plan in enumerate(PLANS):
        tied = {prices[tier] for prices in earned if earned[prices] == earned[best]} - {best[tier]}
        assert [price * 100 for price in report["best"]["undecided"][plan]] == sorted(tied)

    # At that list they all buy one plan, so every resample of 5,000 earns the same.
    assert len(buyers) == 1
    stability = report["best"]["stability"]
    assert stability["revenue_low"] == stability["revenue_high"] == report["best"]["revenue"]

    server.restart()
    assert ok("GET", f"{path}/report", founder) == report
    ok("DELETE", path, founder)

    assert server.stop() == 0, "the server didn't stop cleanly"
