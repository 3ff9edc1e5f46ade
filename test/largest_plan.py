#!/usr/bin/env python3
"""Fills the built server to its limits of 250 countries and 100 tasks, with every text at its
longest, edits it and works on it, and compares every screen with a plain model."""
from large_plans import SHAPES, dice, fill
from plan_model import call, expect_refusal, longest, new_plan, slowest


def work(plan):
    launched, held_up = dice.sample(list(plan.countries), 2)
    for key in sorted(plan.needs(launched)):
        if plan.job(key).progress != "finished":
            plan.finish(key)
    plan.launch(launched)
    for key in dice.sample(sorted(plan.needs(launched)), 600):
        plan.reopen(key, longest("", 200))
    unfinished = sorted(key for key in plan.needs(held_up) if plan.job(key).progress != "finished")
    for key in dice.sample(unfinished, 20):
        plan.estimate(key, dice.randint(1, 365))
    plan.rename_language(plan.countries[launched]["languages"][0], longest("Renamed", 40))
    expect_refusal("can't launch", lambda: plan.launch(held_up))


for shape, (scopes, subjects_of) in SHAPES.items():
    with new_plan() as plan:
        slowest.clear()
        fill(plan, scopes, subjects_of)
        work(plan)
        plan.compare(dice)

        first = next(iter(plan.tasks))
        jobs = {key for country in plan.countries for key in plan.needs(country) if key[0] == first}
        found = call("job_lists/search", query={"search": "country first", "sort": "title"})
        assert found["total"] == len(jobs)
        print(shape, {export: round(seconds, 2) for export, seconds in slowest.items() if seconds > 0.1})
