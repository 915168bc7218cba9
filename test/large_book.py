#!/usr/bin/env python3
"""Starts the built server with no data, and fills a very large formula book.

It checks eight bowls of the deepest recipes against 28-digit arithmetic, for their maker and for a
reader, and likewise a reader's copy of eight that are as deep. Then it checks that people's lists
still load, and can be searched, once someone else has crowded them with the largest visits.
"""
import http.cookiejar
import json
import os
import random
import re
import subprocess
import time
import urllib.request
import uuid
from collections import Counter
from concurrent.futures import ThreadPoolExecutor
from decimal import Decimal

BLENDS, VISITS, BOWLS, LINES = 200, 1000, 8, 40
CROWD = 4000  # more visits with the largest bowl than a request has the memory to list
FULL = 60  # how many more have eight such bowls, and come first in the lists
LOG = "server.log"


def wait_for(what, find):
    for _ in range(300):
        try:
            if found := find():
                return found
        except OSError:
            pass
        time.sleep(0.1)
    raise SystemExit(f"gave up waiting for {what}")


class Person:
    def __init__(self, name):
        self.opener = urllib.request.build_opener(
            urllib.request.HTTPCookieProcessor(http.cookiejar.CookieJar()))
        account = dict(name=name, email=f"{name}@example.com", password="a-long-password")
        self.call("account/join", **account, code=None)
        pattern = re.escape(account["email"]) + r'": "Your code to join"\n.*mail: +(\S+)'
        code = wait_for("a code", lambda: re.search(pattern, open(LOG).read()))[1]
        self.call("account/join", **account, code=code)
        self.id = self.call("account/me")["id"]

    def call(self, export, **arguments):
        headers = {"Content-Type": "application/json", "Idempotency-Key": uuid.uuid4().hex}
        request = urllib.request.Request(
            f"{os.environ['URL']}/_calls/{export}", json.dumps(arguments, default=float).encode(), headers)
        with self.opener.open(request, timeout=60) as reply:
            return json.loads(reply.read() or "null", parse_float=Decimal)


def random_formula(versions, prefix):
    """The longest formula that's allowed, with the latest blends in it."""
    ingredients = [{"blend": id} for id in versions[-LINES // 2:]]
    for number in random.sample(range(500), LINES - len(ingredients)):
        ingredients.append({"product": {"name": f"{prefix} {number}"}})
    return [{"ingredient": it, "parts": random.randint(1, 50_000) / 10} for it in ingredients]


def true_shares(formula, shares_by_version):
    """Each product's or premix's share of a formula, by name."""
    parts = [Decimal(str(line["parts"])) for line in formula]
    shares, whole = Counter(), sum(parts)
    for line, part in zip(formula, parts):
        (kind, value), = line["ingredient"].items()
        inside = shares_by_version[value] if kind == "blend" else {value["name"]: 1}
        for name, share in inside.items():
            shares[name] += share * part / whole
    return shares


def visit_of(formulas, weight, date="2020-01-01"):
    bowls = [{"id": id, "name": chr(0x1F600 + id) + "💇" * 39, "weight": weight, "formula": formula}
             for id, formula in enumerate(formulas)]
    return {"date": date, "service": "Gloss", "bowls": bowls}


def check_recipe(person, visit, shares_by_bowl):
    for turn in range(3):
        weights = [["0.1", "77.7", "5000"][(id + turn) % 3] for id in range(BOWLS)]
        entered = [f"{id}:{weight}" for id, weight in enumerate(weights)]
        reply, used = person.call("visits/recipe", id=visit, weights=entered, as_outsider=False), Counter()
        for bowl, shares, weight in zip(reply["bowls"], shares_by_bowl, weights, strict=True):
            grams = {step["label"]["name"]: step["grams"] for step in bowl["recipe"]["steps"]}
            assert sum(grams.values()) == Decimal(weight) and grams.keys() == shares.keys()
            for name, share in shares.items():
                assert abs(grams[name] - share * Decimal(weight)) < Decimal("0.1"), name
            used.update(grams)
        assert sorted((need["label"]["name"], need["grams"]) for need in reply["needs"]) == sorted(used.items())


def search(person, scope, sought):
    return person.call("search/by_ingredient", scope=scope, sought=sought)


def fill_and_check():
    ana, bea, cleo = Person("ana"), Person("bea"), Person("cleo")
    for colorist in [ana, bea]:
        colorist.call("colorists/set_salon", change={"was": None, "now": "Studio"})
    cleo.call("clients/choose", colorist_id=ana.id, was_told=True)

    versions, for_maker, for_reader = [], {}, {}
    for number in range(BLENDS):
        name, is_closed = f"Blend {number}", number % 7 == 3
        formula = random_formula(versions, "Secret" if is_closed else "Shade")
        ana.call("blends/add", details={"name": name, "formula": formula}, is_closed=is_closed)
        version = ana.call("pantry/contents")["offered"][-1]["ingredient"]["blend"]
        versions.append(version)
        for_maker[version] = true_shares(formula, for_maker)
        for_reader[version] = {name: 1} if is_closed else true_shares(formula, for_reader)

    for number in range(1, VISITS + 1):
        formulas = [random_formula(versions, "Shade") for _ in range(BOWLS if number == VISITS else 1)]
        visit = ana.call("visits/record", client_id=cleo.id, details=visit_of(formulas, 60))
    cleo.call("sharing/share", visit_id=visit, time_zone="UTC", reader_id=bea.id, last_day="9000-01-01")

    check_recipe(ana, visit, [true_shares(formula, for_maker) for formula in formulas])
    check_recipe(bea, visit, [true_shares(formula, for_reader) for formula in formulas])
    assert "Secret" not in str(bea.call("visits/recipe", id=visit, weights=[], as_outsider=False))
    assert ana.call("clients/list")[0]["visit_count"] == cleo.call("visits/mine")["total"] == VISITS

    # Every bowl has the latest blends, and so all that's in the first, and in the first closed one.
    shade, secret = (next(name for name in for_maker[versions[at]] if name.startswith(prefix))
                     for at, prefix in [(0, "Shade"), (3, "Secret")])
    for sought, for_outsiders in [(shade, 1), ("Blend 3", 1), (secret, 0)]:
        assert search(ana, "book", sought)["listing"]["total"] == VISITS
        assert search(cleo, "my_color", sought)["listing"]["total"] == VISITS * for_outsiders
        assert len(search(bea, "book", sought)["marks"]) == BOWLS * for_outsiders


def copy_and_check():
    """Every blend has a trace of its own, and the least weight was mixed."""
    flo, gia, hal = Person("flo"), Person("gia"), Person("hal")
    for colorist in [flo, gia]:
        colorist.call("colorists/set_salon", change={"was": None, "now": "Studio"})
    hal.call("clients/choose", colorist_id=flo.id, was_told=True)

    versions, shares = [], {}
    for number in range(BLENDS):
        formula = [{"ingredient": {"blend": id}, "parts": 5000} for id in versions[-LINES // 2:]]
        for name, parts in [(f"Shade {it}", 100 + it) for it in range(19)] + [(f"Trace {number}", 0.1)]:
            formula.append({"ingredient": {"product": {"name": name}}, "parts": parts})
        flo.call("blends/add", details={"name": f"Blend {number}", "formula": formula}, is_closed=False)
        versions.append(flo.call("pantry/contents")["offered"][-1]["ingredient"]["blend"])
        shares[versions[-1]] = true_shares(formula, shares)

    visit = flo.call("visits/record", client_id=hal.id, details=visit_of([formula] * BOWLS, 0.1))
    hal.call("sharing/share", visit_id=visit, time_zone="UTC", reader_id=gia.id, last_day="9000-01-01")
    start = gia.call("repeats/start_from", visit_id=visit)
    assert len(start["lacks"]) == BOWLS
    for bowl, lack in zip(start["details"]["bowls"], start["lacks"], strict=True):
        parts = {line["ingredient"]["product"]["name"]: line["parts"] for line in bowl["formula"]}
        parts |= {label["name"]: 0 for label in lack["left_out"]}
        assert sum(parts.values()) == 5000 and parts.keys() == shares[versions[-1]].keys()
        for name, share in shares[versions[-1]].items():
            assert abs(parts[name] - share * 5000) < Decimal("0.1"), name


def crowd_and_check():
    """Mal records visits for Eve, who shares them all with Di. Di has no say in that."""
    mal, eve, di = Person("mal"), Person("eve"), Person("di")
    for colorist in [mal, di]:
        colorist.call("colorists/set_salon", change={"was": None, "now": "Studio"})
    eve.call("clients/choose", colorist_id=mal.id, was_told=True)
    products = [{"name": chr(0x1F600 + number) * 60, "brand": "💇" * 60} for number in range(LINES)]
    formula = [{"ingredient": {"product": product}, "parts": 1} for product in products]
    largest = visit_of([formula] * BOWLS, 60, date="2020-01-02")

    def record_and_share(details):
        visit = mal.call("visits/record", client_id=eve.id, details=details)
        eve.call("sharing/share", visit_id=visit, time_zone="UTC", reader_id=di.id, last_day="9000-01-01")
        return visit

    with ThreadPoolExecutor(4) as pool:
        *_, visit = pool.map(record_and_share, [visit_of([formula], 60)] * CROWD + [largest] * FULL)

    # A correction is the largest request, since it sends the visit twice.
    saved = mal.call("visits/one", id=visit)["details"]
    corrected = mal.call("visits/correct", id=visit, change={"was": saved, "now": largest | {"notes": "💇" * 2000}})
    assert len(corrected["notes"]) == 2000

    for reply in [di.call("sharing/with_me"), di.call("clients/page", id=eve.id), eve.call("visits/mine")]:
        assert "💇" in str(reply) and len(str(reply)) < 1_000_000
    assert len(eve.call("sharing/current_readers")) == mal.call("clients/list")[0]["visit_count"] == CROWD + FULL
    for person, scope in [(di, "book"), (eve, "my_color")]:
        found = search(person, scope, "{brand} {name}".format(**products[-1]))
        assert found["listing"]["total"] == CROWD + FULL and len(found["marks"]) == 30 * BOWLS


random.seed(1)
with open(LOG, "w") as log:
    server = subprocess.Popen(
        [os.environ["PROGRAM"]], env={**os.environ, "SMTP": "log"}, stdout=log, stderr=log)
try:
    wait_for("the server", lambda: urllib.request.urlopen(f"{os.environ['URL']}/healthz"))
    fill_and_check()
    copy_and_check()
    crowd_and_check()
finally:
    server.terminate()
    server.wait()
