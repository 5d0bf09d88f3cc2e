#!/usr/bin/env python3
"""Writes the largest tune allowed into the built server, with the longest names and notes, and has
a leader rate much of it. With no limit and with one of 15:00, the best total has to match one that's
worked out here, and the standings have to come within a fifth of a second. Another leader then
rates a run-through of its best way."""
import http.cookiejar
import json
import math
import os
import random
import re
import subprocess
import tempfile
import time
import urllib.request

SECTIONS, VERSIONS = 30, 6
URL = os.environ["URL"]
PASSWORD = "a-long-password"
PAUSE = 0.01  # An account may make 100 calls a second.


class Person:
    def __init__(self):
        cookies = urllib.request.HTTPCookieProcessor(http.cookiejar.CookieJar())
        self.opener = urllib.request.build_opener(urllib.request.ProxyHandler({}), cookies)

    def call(self, route, **arguments):
        headers = {"content-type": "application/json", "origin": URL}
        body = json.dumps(arguments).encode()
        request = urllib.request.Request(f"{URL}/_calls/{route}", body, headers)
        time.sleep(PAUSE)
        with self.opener.open(request, timeout=60) as reply:
            return json.load(reply)


def find_in_log(log, pattern):
    for _ in range(600):
        with open(log) as lines:
            if found := re.search(pattern, lines.read()):
                return found[1]
        time.sleep(0.1)
    raise TimeoutError(f"the server never logged {pattern}")


def new_leader(arranger, log, name):
    leader, email = Person(), f"{name}@example.com"
    arranger.call("people/invite", name=name, email=email, role="leader")
    code = find_in_log(log, rf"(?s){email}.*?/reset#(\w+)\W")  # not half of a line
    leader.call("reset/set_password", code=code, password=PASSWORD)
    leader.call("account/sign_in", email=email, password=PASSWORD)
    return leader


def write_section(arranger, tune, number, lengths):
    """Returns the ids of its versions, and adds their lengths to `lengths`."""
    section = arranger.call("arranging/add_section", tune_id=tune, name=f"{number:♪<60}")
    place = {"tune_id": tune, "section_id": section, "notes": "♪" * 2000}
    versions = []
    for version in range(VERSIONS):
        # The first versions fit together, and most other mixes run over.
        seconds = random.randint(1, 30) if version == 0 else random.randint(20, 59)
        name, length = f"{version:♪<60}", f"0:{seconds:02}"
        versions.append(arranger.call("arranging/add_version", **place, name=name, length=length))
        lengths[versions[-1]] = seconds
    return versions


def random_stars(sections):
    """Rates every version and two joins into each. A version is a join from itself to itself."""
    stars = {(it, it): random.randint(1, 5) for versions in sections for it in versions}
    for earlier, versions in zip(sections, sections[1:]):
        for version in versions:
            stars |= {(it, version): random.randint(1, 5) for it in random.sample(earlier, 2)}
    return stars


def slowest_stars(sections):
    """No join or pair can beat the first versions, so all are tried before a longer way is."""
    stars = {(it, it): 3 if it == versions[0] else 5 for versions in sections for it in versions}
    stars |= {(it, it): 1 for it in sections[0][1:] + sections[-1][1:]}
    for earlier, versions in zip(sections, sections[1:]):
        stars |= {(earlier[0], it): 1 for it in versions} | {(it, versions[0]): 1 for it in earlier}
        stars[earlier[0], versions[0]] = 5
    return stars


def best_total(sections, stars, lengths, limit):
    best_to = {(it, lengths[it]): stars[it, it] for it in sections[0]}  # by version and time
    for versions in sections[1:]:
        earlier, best_to = best_to, {}
        for (before, spent), total in earlier.items():
            for it in versions:
                key = (it, spent + lengths[it])
                if (before, it) in stars and key[1] <= limit:
                    longer = total + stars[before, it] + stars[it, it]
                    best_to[key] = max(best_to.get(key, 0), longer)
    return 10 * max(best_to.values())


def timed_standings(arranger, tune):
    """Takes the quickest of five calls, since other tests share the machine."""
    times = []
    for _ in range(5):
        start = time.monotonic()
        standings = arranger.call("standings/of_tune", id=tune)
        times.append(time.monotonic() - start - PAUSE)
    print(f"The largest tune's standings took {min(times):.3f} s.")
    assert min(times) < 0.2
    assert len(standings["best"]["picks"]) == SECTIONS
    return standings


def check_tune(arranger, leader, choose_stars):
    """Returns its standings with a limit of 15:00."""
    tune, lengths = arranger.call("arranging/add_tune", name="Largest"), {}
    sections = [write_section(arranger, tune, at, lengths) for at in range(SECTIONS)]
    stars = choose_stars(sections)
    for (first, last), given in stars.items():
        subject = {"first": {"id": first, "revision": 1}, "last": {"id": last, "revision": 1}}
        leader.call("ratings/rate", subject=subject, stars=given)

    best = timed_standings(arranger, tune)["best"]
    assert best["total"] == best_total(sections, stars, lengths, math.inf), best

    arranger.call("arranging/set_limit", id=tune, change={"was": None, "now": "15:00"})
    standings = timed_standings(arranger, tune)
    best = standings["best"]
    assert best["total"] == best_total(sections, stars, lengths, 900), best
    picked = [versions[pick] for versions, pick in zip(sections, best["picks"])]
    assert standings["best_length"] == sum(lengths[it] for it in picked) <= 900
    return standings


def best_way_tallies(standings, picks):
    tallies = []
    for at, section in enumerate(standings["sections"]):
        version = section["versions"][picks[at]]
        tallies += [version["joins"][picks[at - 1]], version["tally"]] if at else [version["tally"]]
    return tallies


def check_run_through(leader, standings):
    """This leader has rated nothing, and one other has rated all of the best way."""
    picks = standings["best"]["picks"]
    before = best_way_tallies(standings, picks)
    listed = [tally["subject"] for tally in before]
    assert leader.call("ratings/rate_run_through", listed=listed, stars=4) == 2 * SECTIONS - 1
    assert leader.call("ratings/rate_run_through", listed=listed, stars=1) == 0
    after = best_way_tallies(leader.call("standings/of_tune", id=standings["id"]), picks)
    assert [it["score"] for it in after] == [(it["score"] + 40) // 2 for it in before]


def check(log):
    find_in_log(log, r"(ready) \d+")
    arranger = Person()
    arranger.call("account/sign_in", email="arranger@example.com", password=PASSWORD)
    leader = new_leader(arranger, log, "ann")
    standings = check_tune(arranger, leader, random_stars)
    assert "overrun" in standings
    check_run_through(new_leader(arranger, log, "bo"), standings)
    [longer_way] = check_tune(arranger, leader, slowest_stars)["leads"]
    assert len(longer_way["joins"]) > 2


def main():
    random.seed(1963)
    with tempfile.TemporaryDirectory() as folder:
        log = os.path.join(folder, "log")
        settings = {
            "DATA": os.path.join(folder, "data"),
            "SMTP": "log",
            "ADMIN_EMAIL": "arranger@example.com",
            "ADMIN_PASSWORD": PASSWORD,
        }
        with open(log, "w") as output:
            server = subprocess.Popen(
                [os.environ["PROGRAM"]], env=os.environ | settings, stdout=output, stderr=output
            )
        try:
            check(log)
        finally:
            server.terminate()
            server.wait()


main()
