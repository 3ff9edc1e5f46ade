"""A plan that's kept twice: by the built server, and by a plain model that has a set of jobs for
each country. Each method changes both, and `compare` checks that every screen agrees."""
import collections
import contextlib
import dataclasses
import http.cookiejar
import json
import os
import subprocess
import tempfile
import time
import urllib.error
import urllib.request
import uuid

URL = os.environ["URL"].rstrip("/")
LEAD = {"email": "lead@example.com", "password": "a-long-password"}

browser = urllib.request.build_opener(
    urllib.request.ProxyHandler({}), urllib.request.HTTPCookieProcessor(http.cookiejar.CookieJar())
)
slowest = {}  # seconds, by export


def call(export, has_key=True, **arguments):
    """The page sends a key with each call, and the server takes 100,000 of them from one person in a day."""
    headers = {"content-type": "application/json", "origin": URL}
    if has_key:
        headers["idempotency-key"] = str(uuid.uuid4())
    request = urllib.request.Request(f"{URL}/_calls/{export}", json.dumps(arguments).encode(), headers)
    start = time.monotonic()
    with browser.open(request, timeout=60) as reply:
        slowest[export] = max(slowest.get(export, 0), time.monotonic() - start)
        return json.loads(reply.read() or "null")


def expect_refusal(reason, attempt):
    try:
        attempt()
    except urllib.error.HTTPError as refusal:
        assert reason in refusal.read().decode()
    else:
        raise AssertionError(f"expected: {reason}")


def longest(start, limit):
    return start.ljust(limit, "\U00020000")  # This letter takes four bytes.


def wait_for_server():
    for _ in range(300):
        try:
            return browser.open(f"{URL}/healthz").close()
        except OSError:
            time.sleep(0.1)
    raise AssertionError("the server didn't start")


@contextlib.contextmanager
def new_plan():
    with tempfile.TemporaryDirectory() as folder:
        settings = {"DATA": f"{folder}/data", "ADMIN_EMAIL": LEAD["email"], "ADMIN_PASSWORD": LEAD["password"]}
        settings["SMTP"] = "log"  # so that the lead can invite people
        with subprocess.Popen([os.environ["PROGRAM"]], env=os.environ | settings, stderr=subprocess.DEVNULL) as server:
            try:
                wait_for_server()
                call("account/sign_in", **LEAD)
                yield Plan()
            finally:
                server.terminate()


@dataclasses.dataclass
class Job:
    is_owned: bool = False  # The lead is the only one on the team.
    progress: str = "to_do"
    estimate: int = None
    revision: int = 0

    def status(self):
        return self.progress if self.progress != "to_do" else "claimed" if self.is_owned else "unclaimed"


UNTOUCHED = Job()
EVERYWHERE = None


class Plan:
    """A job's key is its task's id, and its language's name, currency's code or country's id. Names
    have to sort as plain strings do."""

    def __init__(self):
        self.tasks, self.scopes, self.countries, self.launched, self.jobs = {}, {}, {}, set(), {}
        self.rename_count = 0
        self.language_ids = {}  # What the server has said, by name.
        self.waivers = collections.defaultdict(set)  # By job: countries' ids, and EVERYWHERE.
        self.waiver_revisions = collections.Counter()  # By the server's id for the job.

    # What the brief says

    def has(self, country):
        details = self.countries[country]
        subjects = {"language": details["languages"], "currency": details["currencies"], "country": [country]}
        return {(task, subject) for task, scope in self.scopes.items() for subject in subjects[scope]}

    def waivers_for(self, key, country):
        return self.waivers.get(key, set()) & {country, EVERYWHERE}

    def needs(self, country):
        return {key for key in self.has(country) if key not in self.waivers or not self.waivers_for(key, country)}

    def is_needed(self, key):
        return any(key in self.needs(country) for country in self.countries)

    def place(self, key, country):
        """A country's own job has just the one kind of waiver."""
        return key[1] if self.scopes[key[0]] == "country" else country

    def job(self, key):
        return self.jobs.get(key, UNTOUCHED)

    def days(self, key):
        return self.job(key).estimate or self.tasks[key[0]]["days"]

    def stage(self, country):
        statuses = {self.job(key).status() for key in self.needs(country)}
        if country in self.launched:
            return "launched" if statuses <= {"finished"} else "follow_up"
        if statuses <= {"finished"}:
            return "ready"
        return "held_up" if "reopened" in statuses else "not_started" if statuses == {"unclaimed"} else "under_way"

    def languages(self):
        listed = {name for details in self.countries.values() for name in details["languages"]}
        kept = [*self.jobs, *(key for key, places in self.waivers.items() if places)]
        return listed | {subject for task, subject in kept if self.scopes.get(task) == "language"}

    # The server's own ids

    def language_id(self, name):
        if name not in self.language_ids:
            country = next(it for it, details in self.countries.items() if name in details["languages"])
            bundles = call("outlook/for_country", id=country)["bundles"]
            self.language_ids |= {it["name"]: it["subject"]["id"] for it in bundles if it["subject"]["scope"] == "language"}
        return self.language_ids[name]

    def job_id(self, key):
        return (key[0], self.language_id(key[1])) if self.scopes[key[0]] == "language" else key

    def key_of(self, job):
        task, subject = job["shown"]["id"]
        return task, job["subject_name"] if self.scopes[task] == "language" else subject

    def form(self, details):
        """What a page that's up to date sends, once these details have been typed into it."""
        origin = {"entered": self.rename_count}
        return details | {"languages": [{"name": name, "origin": origin} for name in details["languages"]]}

    def shown(self, country):
        return next(it for it in call("countries/list") if it["id"] == country)

    # Changes

    def add_task(self, scope, **details):
        task = call("task_list/add", scope=scope, details=details)
        self.tasks[task], self.scopes[task] = details, scope

    def edit_task(self, task, **changes):
        edited = self.tasks[task] | changes
        call("task_list/update", id=task, change={"was": self.tasks[task], "now": edited})
        self.tasks[task] = edited

    def remove_task(self, task):
        call("task_list/remove", seen={"id": task, "scope": self.scopes[task], "details": self.tasks[task]})
        del self.tasks[task], self.scopes[task]
        for key in [it for it in self.waivers if it[0] == task]:
            del self.waivers[key]

    def add_country(self, **details):
        self.countries[call("countries/add", details=self.form(details))] = details
        self.language_ids.clear()

    def add_country_like(self, original, **details):
        """Returns the new country, and the jobs whose waivers were left out for being reopened."""
        earlier = call("activity/latest")
        country = call("countries/add_like", original_id=original, details=self.form(details))
        self.countries[country] = details
        self.language_ids.clear()
        waived = {
            (task, subject)
            for task, subject in self.has(country)
            if original in self.waivers.get((task, original if subject == country else subject), ())
        }
        reopened = {key for key in waived if self.job(key).progress == "reopened"}
        for key in waived - reopened:
            self.begin_waiver(key, country)

        news, count = [it["deed"] for it in call("activity/latest") if it not in earlier], len(waived - reopened)
        deed = f"added {details['name']} like {self.countries[original]['name']}, and copied {count:,} waiver"
        assert news == ([] if count == 0 else [deed] if count == 1 else [deed + "s"]), news
        return country, reopened

    def edit_country(self, country, form=None, **changes):
        """A `form` that was filled in earlier has to come to the same as these changes."""
        edited = self.countries[country] | changes
        waived = self.waived_just_for(country)
        call("countries/update", id=country, change={"was": self.shown(country)["details"], "now": form or self.form(edited)})
        self.countries[country] = edited
        for key in waived.keys() - self.has(country):
            self.end_waiver(key, waived[key], country)
        self.language_ids.clear()

    def rename_language(self, was, now):
        call("languages/rename", language_id=self.language_id(was), change={"was": was, "now": now})
        self.rename_count += was != now
        for details in self.countries.values():
            details["languages"] = [now if it == was else it for it in details["languages"]]
        self.jobs = {(task, now if subject == was else subject): job for (task, subject), job in self.jobs.items()}
        for task in self.tasks:
            if places := self.waivers.pop((task, was), None):
                self.waivers[task, now] = places
        self.language_ids.clear()

    def decide(self, export, country):
        call(export, seen=self.shown(country))

    def remove_country(self, country):
        waived = self.waived_just_for(country)
        self.decide("countries/remove", country)
        del self.countries[country]
        for key, job_id in waived.items():
            self.end_waiver(key, job_id, country)

    def launch(self, country):
        self.decide("launches/mark", country)
        self.launched.add(country)

    def undo_launch(self, country):
        self.decide("launches/undo", country)
        self.launched.remove(country)

    def work(self, export, key, changes, **arguments):
        job = self.job(key)
        seen = {"id": self.job_id(key), "title": self.tasks[key[0]]["title"], "revision": job.revision}
        call(export, seen=seen, **arguments)
        self.jobs[key] = dataclasses.replace(job, revision=job.revision + 1, **changes)

    def claim(self, key):
        self.work("work/claim_job", key, {"is_owned": True})

    def hand_back(self, key):
        self.work("work/hand_back", key, {"is_owned": False})

    def finish(self, key):
        if not self.job(key).is_owned:
            self.claim(key)
        self.work("work/finish", key, {"progress": "finished"})

    def reopen(self, key, reason="It has mistakes"):
        self.work("work/reopen", key, {"progress": "reopened"}, reason=reason)

    def estimate(self, key, days):
        call("work/estimate", key=self.job_id(key), change={"was": self.days(key), "now": days})
        estimate = None if days == self.tasks[key[0]]["days"] else days
        self.jobs[key] = dataclasses.replace(self.job(key), estimate=estimate)

    def version(self, key):
        job_id = self.job_id(key)
        return {"id": list(job_id), "revision": self.job(key).revision, "waiver_revision": self.waiver_revisions[job_id]}

    def waive(self, key, country, reason="Not needed", has_key=True):
        call("waivers/waive", has_key, seen=self.version(key), country_id=country, reason=reason)
        self.begin_waiver(key, country)

    def waive_batch(self, keys, reason="Not needed"):
        call("waivers/waive_batch", ticked=[self.version(key) for key in keys], reason=reason)
        for key in keys:
            self.begin_waiver(key, EVERYWHERE)

    def restore(self, key, country):
        call("waivers/restore", seen=self.version(key), country_id=country)
        self.end_waiver(key, self.job_id(key), self.place(key, country))

    def begin_waiver(self, key, country):
        self.waivers[key].add(self.place(key, country))
        self.waiver_revisions[self.job_id(key)] += 1

    def end_waiver(self, key, job_id, place):
        self.waivers[key].remove(place)
        self.waiver_revisions[job_id] += 1

    def waived_just_for(self, country):
        """Returns the server's id for each such job, by its key."""
        return {key: self.job_id(key) for key in self.has(country) if country in self.waivers_for(key, country)}

    # Comparing

    def compare(self, dice):
        """`dice` picks which checklist, combined total and order of jobs to look at."""
        needs = {country: self.needs(country) for country in self.countries}
        needed = set().union(*needs.values())
        every_job = set().union(*map(self.has, self.countries))
        unfinished = {key: self.days(key) for key in every_job if self.job(key).progress != "finished"}

        # Unfinished jobs that just the same countries need go together, which is far faster.
        waiting_on = collections.defaultdict(list)
        for country, jobs in needs.items():
            for key in jobs & unfinished.keys():
                waiting_on[key].append(country)
        groups = collections.Counter()
        for key, countries in waiting_on.items():
            groups[tuple(countries)] += unfinished[key]
        left, days_by_group = {country: set() for country in needs}, list(groups.values())
        for group, countries in enumerate(groups):
            for country in countries:
                left[country].add(group)

        def days(groups):
            return sum(map(days_by_group.__getitem__, groups))

        def total(countries):
            together = days(set().union(*(left[it] for it in countries)))
            return {"days": together, "days_saved": sum(days(left[it]) for it in countries) - together}

        waiting = sorted(self.countries.keys() - self.launched, key=lambda it: self.countries[it]["name"])
        roadmap = call("roadmap/suggested")
        turns = [(it["country"]["id"], it["days_today"], it["days"]) for it in roadmap["turns"]]
        assert turns == expected_turns(waiting, left, days)
        assert roadmap["total"] == total(waiting)
        assert {it["country"]["id"] for it in roadmap["launched"]} == self.launched

        ticked = dice.sample(list(self.countries), dice.randint(0, len(self.countries)))
        assert call("outlook/combined", ids=ticked) == total(ticked)

        standings = call("outlook/for_all")
        assert sorted(it["country"]["id"] for it in standings) == sorted(self.countries)
        days_left = {country: sum(unfinished.get(key, 0) for key in jobs) for country, jobs in needs.items()}
        for standing in standings:
            country = standing["country"]["id"]
            shared = {other: left[country] & left[other] for other in waiting if other != country}
            savings = [(other, days(both), days_left[other]) for other, both in shared.items() if both]
            details = standing["country"]["details"]
            assert details | {"languages": [it["name"] for it in details["languages"]]} == self.countries[country]
            assert standing["stage"] == self.stage(country)
            assert standing["days_left"] == days_left[country]
            assert standing["days_done"] == sum(self.days(key) for key in needs[country] if key not in unfinished)
            assert standing["shared_days"] == days(set().union(*shared.values()))
            shown = [(it["country"]["id"], it["days"], it["days_left"]) for it in standing["savings"]]
            assert shown == sorted(savings, key=lambda it: -it[1])

        if standings:
            standing = dice.choice(standings)
            checklist = call("outlook/for_country", id=standing["country"]["id"])
            assert checklist["standing"] == standing
            rows = [{"job": job} for it in checklist["bundles"] for job in it["jobs"]]
            country = standing["country"]["id"]
            assert self.checked_keys(rows) == self.has(country)
            for bundle in checklist["bundles"]:
                assert {it["id"] for it in bundle["countries"]} == self.countries_with(bundle)
            for job in (row["job"] for row in rows):
                assert {it.get("country_id") for it in job["waivers"]} == self.waivers_for(self.key_of(job), country)

        sort = dice.choice(["", "-"]) + dice.choice(["title", "owner", "scope", "countries", "days", "status"])
        page = call("job_lists/search", query={"sort": sort, "page_size": 100})
        assert page["total"] == len(every_job)
        assert len(self.checked_keys(page["rows"], needs)) == min(100, len(every_job))
        assert call("job_lists/search", query={"filter": "status:waived"})["total"] == len(every_job - needed)

        own = {key for key in every_job if self.job(key).is_owned}
        agenda = call("job_lists/agenda")
        to_do = own & unfinished.keys()
        for name, jobs in ("to_do", to_do & needed), ("waived", to_do - needed), ("finished", own - to_do):
            excerpt = agenda[name]
            listed = self.checked_keys(excerpt["jobs"], needs)
            assert listed <= jobs and len(listed) == min(200, len(jobs))
            assert (excerpt["count"], excerpt["days"]) == (len(jobs), sum(map(self.days, jobs)))
        assert len(self.checked_keys(agenda["suggested"], needs) & needed - own) == min(6, len(needed - own))

    def countries_with(self, bundle):
        field = {"language": "languages", "currency": "currencies"}.get(bundle["subject"]["scope"])
        return {it for it, details in self.countries.items() if bundle["name"] in details[field]} if field else {bundle["subject"]["id"]}

    def checked_keys(self, rows, needs=None):
        """Checks that each job is listed once, with its days and its status. With `needs`, it also
        checks its countries, and that it has a waiver to show just if there are none."""
        keys = [self.key_of(row["job"]) for row in rows]
        assert len(set(keys)) == len(keys)
        for key, row in zip(keys, rows):
            assert (row["job"]["days"], row["job"]["status"]) == (self.days(key), self.job(key).status())
            assert row["job"]["version"]["waiver_revision"] == self.waiver_revisions[tuple(row["job"]["shown"]["id"])]
            if needs is not None:
                countries = sorted(country for country, jobs in needs.items() if key in jobs)
                assert sorted(it["id"] for it in row["countries"]) == countries
                assert len(row["job"]["waivers"]) == (not countries) and (countries or self.waivers[key])
        return set(keys)


def expected_turns(waiting, left, days):
    """`min` takes the first of those that tie, and `waiting` is in order of name."""
    remaining, turns = {country: set(left[country]) for country in waiting}, []
    while remaining:
        country = min(remaining, key=lambda it: days(remaining[it]))
        done = remaining.pop(country)
        turns.append((country, days(left[country]), days(done)))
        for groups in remaining.values():
            groups -= done
    return turns
