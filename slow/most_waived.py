#!/usr/bin/env python3
"""Gives the largest plans up to 600,000 waivers, one call at a time, and compares every screen with
a plain model. Waiving at random leaves few jobs that just the same countries need. After `stet build`:

    PROGRAM=tmp/main PORT=8090 URL=http://127.0.0.1:8090 slow/most_waived.py
"""
import concurrent.futures
import pathlib
import sys

sys.path.insert(0, str(pathlib.Path(__file__).parent.parent / "test"))
from large_plans import CURRENCIES, LANGUAGES, SHAPES, dice, fill
from plan_model import call, longest, new_plan, slowest

REASON = longest("", 200)


def waive_share(plan, share):
    """Waives this share of each country's jobs for it, unless they already are."""
    by_task = {task: [] for task in plan.tasks}
    for country in plan.countries:
        for key in sorted(plan.needs(country)):
            if dice.random() < share:
                plan.job_id(key)  # so that the threads needn't ask for it
                by_task[key[0]].append((key, country))

    def waive_all(chosen):
        for key, country in chosen:
            plan.waive(key, country, REASON, has_key=False)

    with concurrent.futures.ThreadPoolExecutor(8) as pool:
        list(pool.map(waive_all, by_task.values()))


def compare(plan, title):
    plan.compare(dice)
    count = sum(map(len, plan.waivers.values()))
    print(title, count, {export: round(seconds, 2) for export, seconds in slowest.items() if seconds > 0.1}, flush=True)
    slowest.clear()


def take_apart(plan):
    removed, edited = dice.sample(list(plan.countries), 2)
    plan.remove_country(removed)
    plan.add_country_like(edited, **plan.countries[edited] | {"name": longest("Alike", 60)})
    plan.edit_country(edited, languages=["Other"])
    plan.remove_task(next(iter(plan.tasks)))


with new_plan() as plan:
    fill(plan, *SHAPES["the most sharing"])
    for share in 0.01, 0.5, 1:
        waive_share(plan, share)
        compare(plan, "the most sharing")
    take_apart(plan)
    compare(plan, "taken apart")

with new_plan() as plan:
    fill(plan, ["language"] * 100, lambda _: (dice.sample(LANGUAGES[:400], 12), CURRENCIES[:4]))
    waive_share(plan, 0.4)
    compare(plan, "about seven countries to a language")

with new_plan() as plan:
    fill(plan, *SHAPES["the most jobs, which is 300,000"])
    waive_share(plan, 1)
    for task in plan.tasks:
        plan.waive_batch([(task, language) for language in plan.language_ids], REASON)
    assert call("waivers/candidates", task_id=next(iter(plan.tasks)))["already_waived"] == 3000
    take_apart(plan)
    plan.launch(next(it for it in plan.countries if not plan.needs(it)))
    compare(plan, "the most jobs, each waived twice")
