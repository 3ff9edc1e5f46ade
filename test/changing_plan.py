#!/usr/bin/env python3
"""Makes every kind of change to a small, crowded plan at random, and compares the built server with
a plain model after each. Few languages and few days make sharing, ties and launches common."""
import collections
import itertools
import random

from plan_model import EVERYWHERE, call, expect_refusal, new_plan

dice = random.Random(1)
numbers = itertools.count()

LANGUAGES = ["Czech", "Dutch", "French", "German"]


def random_country():
    return {
        "name": f"Country {dice.randint(10, 99)} {next(numbers):04}",
        "languages": dice.sample(LANGUAGES, dice.randint(1, 2)),
        "currencies": dice.sample(["CHF", "CZK", "EUR"], dice.randint(1, 2)),
    }


def random_task():
    return {"title": f"Task {next(numbers)}", "days": dice.randint(1, 3), "notes": ""}


def add_like(plan, original):
    details = random_country()
    details |= {field: plan.countries[original][field] for field in ("languages", "currencies") if dice.random() < 0.6}
    country, reopened = plan.add_country_like(original, **details)
    if reopened:
        return "add one like it, without a reopened job's waiver"
    return "add one like it, with copies" if plan.waived_just_for(country) else "add one like it"


def change_list(plan):
    if len(plan.countries) < 5 and dice.random() < 0.6:
        if plan.countries and dice.random() < 0.6:
            return add_like(plan, dice.choice(list(plan.countries)))
        plan.add_country(**random_country())
        return "add a country"
    if len(plan.tasks) < 4:
        plan.add_task(dice.choice(["language", "currency", "country"]), **random_task())
        return "add a task"
    task = dice.choice(list(plan.tasks))
    if dice.random() < 0.3:
        plan.remove_task(task)
        return "remove a task"
    plan.edit_task(task, **random_task())
    return "edit a task"


def change_country(plan, country):
    roll = dice.random()
    if country in plan.launched:
        if roll < 0.5:
            expect_refusal("Undo its launch", lambda: plan.remove_country(country))
            return "refuse a removal"
        for _ in range(2):
            details = plan.countries[country]
            plan.edit_country(country, languages=details["languages"][::-1], currencies=details["currencies"][::-1])
            plan.compare(random.Random(1))
        plan.undo_launch(country)
        return "undo a launch"
    if roll < 0.1:
        plan.remove_country(country)
        return "remove a country"
    if roll < 0.3:
        plan.edit_country(country, **random_country())
        return "edit a country"
    stage = plan.stage(country)
    if stage == "ready":
        plan.launch(country)
        return "launch"
    reason = "has been reopened" if stage == "held_up" else "still unfinished"
    expect_refusal(reason, lambda: plan.launch(country))
    return f"refuse a launch: {reason}"


def change_language(plan, country):
    was = dice.choice(plan.countries[country]["languages"])
    now = dice.choice(LANGUAGES + [f"Language {next(numbers)}"])
    if now in plan.languages() - {was}:
        expect_refusal(f"{now} is already another language", lambda: plan.rename_language(was, now))
        return "refuse a rename"
    open_forms = [plan.shown(country)["details"], plan.form(plan.countries[country])]
    plan.rename_language(was, now)
    for form in open_forms:
        plan.edit_country(country, form)
    return "rename"


def change_job(plan, key):
    job, roll = plan.job(key), dice.random()
    if not plan.is_needed(key):
        if job.is_owned and job.progress != "finished" and roll < 0.5:
            plan.hand_back(key)
            return "hand back"
        attempt = plan.reopen if job.progress == "finished" else plan.finish
        expect_refusal("has been waived", lambda: attempt(key))
        return "refuse work on a waived job"
    if job.progress == "finished":
        if roll < 0.9 and not plan.waivers.get(key):  # A reopened job with a waiver is otherwise rare.
            return None
        plan.reopen(key)
        return "reopen"
    if roll < 0.2:
        plan.estimate(key, dice.randint(1, 4))
        return "estimate"
    if roll < 0.4:
        (plan.hand_back if job.is_owned else plan.claim)(key)
        return "hand back" if job.is_owned else "claim"
    plan.finish(key)
    return "finish"


def change_waiver(plan, key, country):
    place = dice.choice([country, country, EVERYWHERE])
    if plan.waivers_for(key, country) and dice.random() < 0.8:
        place = dice.choice(sorted(plan.waivers_for(key, country), key=str))
    if plan.place(key, place) in plan.waivers[key]:
        plan.restore(key, place)
        return "restore"
    if plan.job(key).progress == "reopened":
        expect_refusal("has been reopened", lambda: plan.waive(key, place))
        return "refuse a waiver"
    plan.waive(key, place)
    return "waive everywhere" if place is EVERYWHERE else "waive for a country"


def waive_batch(plan, task):
    jobs = sorted({key for country in plan.countries for key in plan.has(country) if key[0] == task})
    offered = [key for key in jobs if plan.place(key, EVERYWHERE) not in plan.waivers[key]]
    found = call("waivers/candidates", task_id=task)
    assert sorted(it["version"]["id"] for it in found["jobs"]) == sorted(list(plan.job_id(key)) for key in offered)
    assert found["already_waived"] == len(jobs) - len(offered)

    ticked = dice.sample(jobs, min(2, len(jobs)))
    if any(key not in offered or plan.job(key).progress == "reopened" for key in ticked):
        expect_refusal(plan.tasks[task]["title"], lambda: plan.waive_batch(ticked))
        return "refuse a batch"
    plan.waive_batch(ticked)
    return "waive a batch"


def change(plan):
    """Returns the kind of change that it made, if any."""
    roll = dice.random()
    if roll < 0.1 or not plan.countries:
        return change_list(plan)
    country = dice.choice(list(plan.countries))
    if roll < 0.3 or not plan.tasks:
        return change_country(plan, country)
    if roll < 0.34:
        return change_language(plan, country)
    key = dice.choice(sorted(plan.has(country)))
    if plan.job(key).progress == "reopened" and plan.waivers_for(key, country) and len(plan.countries) < 6:
        return add_like(plan, country)
    if roll < 0.35:
        return waive_batch(plan, key[0])
    return change_waiver(plan, key, country) if roll < 0.46 else change_job(plan, key)


with new_plan() as plan:
    kinds = collections.Counter()
    plan.compare(dice)
    while sum(kinds.values()) < 2000:
        if kind := change(plan):
            kinds[kind] += 1
            plan.compare(dice)

print(dict(kinds))
assert len(kinds) == 28 and min(kinds.values()) >= 5, "some kind of change was hardly tried"
