#!/usr/bin/env python3
"""Waives ten of the largest batches in the largest plan, with the longest reason, and then compares
every screen with a plain model. slow/most_waived.py waives all of that plan."""
from large_plans import SHAPES, dice, fill
from plan_model import EVERYWHERE, call, longest, new_plan, slowest

with new_plan() as plan:
    fill(plan, *SHAPES["the most jobs, which is 300,000"])
    tasks = sorted(plan.tasks)[:10]
    candidates = call("waivers/candidates", task_id=tasks[0])["jobs"]
    assert len(candidates) == 3000
    plan.language_ids = {it["subject_name"]: it["version"]["id"][1] for it in candidates}
    removed, kept = dice.sample(list(plan.countries), 2)
    for key in sorted(plan.has(kept))[:250]:
        plan.claim(key)
    for task in tasks:
        plan.waive_batch([(task, language) for language in plan.language_ids], longest("", 200))

    plan.restore(min(plan.has(kept)), EVERYWHERE)
    plan.rename_language(plan.countries[kept]["languages"][0], longest("Renamed", 40))
    details = plan.countries[removed]
    plan.remove_country(removed)
    plan.add_country(**details)
    plan.remove_task(tasks[1])
    plan.compare(dice)
    print({export: round(seconds, 2) for export, seconds in slowest.items() if seconds > 0.1})
