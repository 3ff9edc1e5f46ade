#!/usr/bin/env python3
"""Makes every kind of change to a small, crowded plan at random, and compares the built server with
a plain model after each. Few languages and few days make sharing, ties and launches common."""
import collections
import itertools
import random

from plan_model import expect_refusal, new_plan

dice = random.Random(1)
numbers = itertools.count()

LANGUAGES = ["Czech", "Dutch", "French", "German"]


def random_country():
    return {
        "name": f"Country {dice.randint(10, 99)} {next(numbers):04}",
        "languages": dice.sample(LANGUAGES, dice.randint(1, 2)),
        "currencies": dice.sample(["CHF", "CZK", "EUR"], dice.randint(1, 2)),
    }


def random_task():
    return {"title": f"Task {next(numbers)}", "days": dice.randint(1, 3), "notes": ""}


def change_list(plan):
    if len(plan.countries) < 5 and dice.random() < 0.6:
        plan.add_country(**random_country())
        return "add a country"
    if len(plan.tasks) < 4:
        plan.add_task(dice.choice(["language", "currency", "country"]), **random_task())
        return "add a task"
    task = dice.choice(list(plan.tasks))
    if dice.random() < 0.3:
        plan.remove_task(task)
        return "remove a task"
    plan.edit_task(task, **random_task())
    return "edit a task"


def change_country(plan, country):
    roll = dice.random()
    if country in plan.launched:
        if roll < 0.5:
            expect_refusal("Undo its launch", lambda: plan.remove_country(country))
            return "refuse a removal"
        plan.undo_launch(country)
        return "undo a launch"
    if roll < 0.1:
        plan.remove_country(country)
        return "remove a country"
    if roll < 0.3:
        plan.edit_country(country, **random_country())
        return "edit a country"
    stage = plan.stage(country)
    if stage == "ready":
        plan.launch(country)
        return "launch"
    reason = "has been reopened" if stage == "held_up" else "still unfinished"
    expect_refusal(reason, lambda: plan.launch(country))
    return f"refuse a launch: {reason}"


def change_language(plan, was):
    now = dice.choice(LANGUAGES + [f"Language {next(numbers)}"])
    if now in plan.languages() - {was}:
        expect_refusal(f"{now} is already another language", lambda: plan.rename_language(was, now))
        return "refuse a rename"
    plan.rename_language(was, now)
    return "rename"


def change_job(plan, key):
    job, roll = plan.job(key), dice.random()
    if job.progress == "finished":
        if roll < 0.9:
            return None
        plan.reopen(key)
        return "reopen"
    if roll < 0.2:
        plan.estimate(key, dice.randint(1, 4))
        return "estimate"
    if roll < 0.4:
        (plan.hand_back if job.is_owned else plan.claim)(key)
        return "hand back" if job.is_owned else "claim"
    plan.finish(key)
    return "finish"


def change(plan):
    """Returns the kind of change that it made, if any."""
    roll = dice.random()
    if roll < 0.1 or not plan.countries:
        return change_list(plan)
    country = dice.choice(list(plan.countries))
    if roll < 0.3 or not plan.tasks:
        return change_country(plan, country)
    if roll < 0.34:
        return change_language(plan, dice.choice(plan.countries[country]["languages"]))
    return change_job(plan, dice.choice(sorted(plan.needs(country))))


with new_plan() as plan:
    kinds = collections.Counter()
    plan.compare(dice)
    while sum(kinds.values()) < 1200:
        if kind := change(plan):
            kinds[kind] += 1
            plan.compare(dice)

print(dict(kinds))
assert len(kinds) == 18 and min(kinds.values()) >= 5, "some kind of change was hardly tried"
