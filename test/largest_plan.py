#!/usr/bin/env python3
"""Fills the built server with 250 countries that share few of their 12 languages, and 100 tasks with
long notes. It finishes some jobs at random, and compares the server's figures with those of a plain
model that has a set of jobs for each country."""
import http.cookiejar
import itertools
import json
import os
import random
import subprocess
import tempfile
import time
import urllib.error
import urllib.request
import uuid

URL = os.environ["URL"].rstrip("/")
LEAD = {"email": "lead@example.com", "password": "a-long-password"}
LANGUAGES = [f"Language {number}" for number in range(3000)]
CURRENCIES = ["".join(code) for code in itertools.product("ABCDEF", repeat=3)]

dice = random.Random(1)
browser = urllib.request.build_opener(
    urllib.request.ProxyHandler({}), urllib.request.HTTPCookieProcessor(http.cookiejar.CookieJar())
)


def call(export, **arguments):
    headers = {"content-type": "application/json", "origin": URL, "idempotency-key": str(uuid.uuid4())}
    request = urllib.request.Request(f"{URL}/_calls/{export}", json.dumps(arguments).encode(), headers)
    with browser.open(request, timeout=60) as reply:
        return json.loads(reply.read() or "null")


def expect_refusal(reason, attempt):
    try:
        attempt()
    except urllib.error.HTTPError as refusal:
        assert reason in refusal.read().decode()
    else:
        raise AssertionError(f"expected: {reason}")


def wait_for_server():
    for _ in range(300):
        try:
            return browser.open(f"{URL}/healthz").close()
        except OSError:
            time.sleep(0.1)
    raise AssertionError("the server didn't start")


def add_task(number):
    scope = "language" if number < 90 else ["currency", "country"][number % 2]
    days = dice.randint(1, 365)
    details = {"title": f"Task {number}", "days": days, "notes": "n" * 500}
    return {"id": call("task_list/add", scope=scope, details=details), "scope": scope, **details}


def add_country(name, tasks):
    """Returns the jobs that it needs."""
    languages, currencies = dice.sample(LANGUAGES, 12), dice.sample(CURRENCIES, 4)
    details = {"name": name, "languages": languages, "currencies": currencies}
    subjects = {"language": languages, "currency": currencies, "country": [call("countries/add", details=details)]}
    return {(task["id"], subject) for task in tasks.values() for subject in subjects[task["scope"]]}


def finish(job, title):
    call("work/claim_job", seen={"id": job, "title": title, "revision": 0})
    call("work/finish", seen={"id": job, "title": title, "revision": 1})


def expected_turns(needs, days):
    waiting, turns = {name: set(jobs) for name, jobs in needs.items()}, []
    while waiting:
        name = min(waiting, key=lambda it: (days(waiting[it]), it))
        done = waiting.pop(name)
        turns.append((name, days(needs[name]), days(done)))
        for jobs in waiting.values():
            jobs -= done
    return turns


def timed(export, **arguments):
    start = time.monotonic()
    answer = call(export, **arguments)
    print(f"{export} took {time.monotonic() - start:.2f} s")
    return answer


def check():
    call("account/sign_in", **LEAD)
    tasks = {task["id"]: task for task in map(add_task, range(100))}
    needs = {name: add_country(name, tasks) for name in (f"Country {n:03}" for n in range(250))}
    expect_refusal("up to 100 tasks", lambda: add_task(100))
    expect_refusal("up to 250 countries", lambda: add_country("One more", tasks))

    finished = set(dice.sample(sorted(set().union(*needs.values())), 100))
    for job in finished:
        finish(job, tasks[job[0]]["title"])
    needs = {name: jobs - finished for name, jobs in needs.items()}

    def days(jobs):
        return sum(tasks[task_id]["days"] for task_id, _ in jobs)

    unfinished = set().union(*needs.values())
    roadmap = timed("roadmap/suggested")
    turns = [(it["country"]["name"], it["days_today"], it["days"]) for it in roadmap["turns"]]
    assert turns == expected_turns(needs, days)
    assert roadmap["total"]["days"] == days(unfinished)
    assert timed("job_lists/search", query={})["total"] == len(unfinished) + len(finished)
    assert len(timed("job_lists/agenda")["finished"]) == len(finished)
    checklist = timed("outlook/for_country", id=roadmap["turns"][0]["country"]["id"])
    assert sum(len(it["jobs"]) for it in checklist["bundles"]) == 12 * 90 + 4 * 5 + 5
    for standing in timed("outlook/for_all"):
        name = standing["country"]["details"]["name"]
        shared = {other: days(needs[name] & jobs) for other, jobs in needs.items() if other != name}
        savings = {it["country"]["name"]: it["days"] for it in standing["savings"]}
        assert savings == {other: count for other, count in shared.items() if count > 0}


with tempfile.TemporaryDirectory() as folder:
    settings = {"DATA": f"{folder}/data", "ADMIN_EMAIL": LEAD["email"], "ADMIN_PASSWORD": LEAD["password"]}
    with subprocess.Popen([os.environ["PROGRAM"]], env=os.environ | settings, stderr=subprocess.DEVNULL) as server:
        try:
            wait_for_server()
            check()
        finally:
            server.terminate()
