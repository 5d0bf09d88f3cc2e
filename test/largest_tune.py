#!/usr/bin/env python3
"""Writes the largest tune allowed into the built server, with the longest names and notes, and has
a leader rate much of it. The best total has to match one that's worked out here."""
import http.cookiejar
import json
import os
import random
import re
import subprocess
import tempfile
import time
import urllib.request

SECTIONS, VERSIONS = 30, 6
URL = os.environ["URL"]
PASSWORD = "a-long-password"


class Person:
    def __init__(self):
        cookies = urllib.request.HTTPCookieProcessor(http.cookiejar.CookieJar())
        self.opener = urllib.request.build_opener(urllib.request.ProxyHandler({}), cookies)

    def call(self, route, **arguments):
        headers = {"content-type": "application/json", "origin": URL}
        body = json.dumps(arguments).encode()
        request = urllib.request.Request(f"{URL}/_calls/{route}", body, headers)
        time.sleep(0.01)  # An account may make 100 calls a second.
        with self.opener.open(request, timeout=60) as reply:
            return json.load(reply)


def find_in_log(log, pattern):
    for _ in range(600):
        with open(log) as lines:
            if found := re.search(pattern, lines.read()):
                return found[1]
        time.sleep(0.1)
    raise TimeoutError(f"the server never logged {pattern}")


def sign_in_both(log):
    arranger, leader = Person(), Person()
    arranger.call("account/sign_in", email="arranger@example.com", password=PASSWORD)
    arranger.call("people/invite", name="Ann", email="ann@example.com", role="leader")
    leader.call("reset/set_password", code=find_in_log(log, r"/reset#(\w+)"), password=PASSWORD)
    leader.call("account/sign_in", email="ann@example.com", password=PASSWORD)
    return arranger, leader


def write_section(arranger, tune, number):
    """Returns the ids of its versions."""
    section = arranger.call("arranging/add_section", tune_id=tune, name=f"{number:♪<60}")
    place = {"tune_id": tune, "section_id": section}
    return [
        arranger.call("arranging/add_version", **place, name=f"{version:♪<60}", notes="♪" * 2000)
        for version in range(VERSIONS)
    ]


def rate(leader, first, last):
    """Gives random stars, and returns their score."""
    stars = random.randint(1, 5)
    subject = {"first": {"id": first, "revision": 1}, "last": {"id": last, "revision": 1}}
    leader.call("ratings/rate", subject=subject, stars=stars)
    return stars * 10


def rate_tune(leader, sections):
    """Rates every version and two joins into each, and returns the best total."""
    best_to = {version: rate(leader, version, version) for version in sections[0]}
    for earlier, versions in zip(sections, sections[1:]):
        for version in versions:
            ways_in = [best_to[it] + rate(leader, it, version) for it in random.sample(earlier, 2)]
            best_to[version] = max(ways_in) + rate(leader, version, version)
    return max(best_to[version] for version in sections[-1])


def check(log):
    find_in_log(log, r"(ready) \d+")
    arranger, leader = sign_in_both(log)
    tune = arranger.call("arranging/add_tune", name="Largest")
    expected = rate_tune(leader, [write_section(arranger, tune, at) for at in range(SECTIONS)])

    start = time.monotonic()
    standings = arranger.call("standings/of_tune", id=tune)
    print(f"The largest tune's standings took {time.monotonic() - start:.3f} s.")
    assert len(standings["best"]["picks"]) == SECTIONS
    assert standings["best"]["total"] == expected, (standings["best"], expected)


def main():
    random.seed(1963)
    with tempfile.TemporaryDirectory() as folder:
        log = os.path.join(folder, "log")
        settings = {
            "DATA": os.path.join(folder, "data"),
            "SMTP": "log",
            "ADMIN_EMAIL": "arranger@example.com",
            "ADMIN_PASSWORD": PASSWORD,
        }
        with open(log, "w") as output:
            server = subprocess.Popen(
                [os.environ["PROGRAM"]], env=os.environ | settings, stdout=output, stderr=output
            )
        try:
            check(log)
        finally:
            server.terminate()
            server.wait()


main()
