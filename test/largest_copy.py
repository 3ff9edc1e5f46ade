#!/usr/bin/env python3
"""Waives all 1,200 of a country's jobs in the largest plan, with the longest reason, adds a country
like it, and then compares every screen with a plain model."""
from large_plans import SHAPES, dice, fill
from plan_model import call, expect_refusal, longest, new_plan, slowest

REASON = longest("", 200)

with new_plan() as plan:
    fill(plan, *SHAPES["the most jobs, which is 300,000"])
    removed, *_, original = plan.countries
    for key in sorted(plan.has(original)):
        plan.waive(key, original, REASON)

    details = plan.countries[original] | {"name": longest("Alike", 60)}
    expect_refusal("up to 250 countries", lambda: plan.add_country_like(original, **details))
    plan.remove_country(removed)
    country, _ = plan.add_country_like(original, **details)

    checklist = call("outlook/for_country", id=country)
    reasons = [it["reason"] for bundle in checklist["bundles"] for job in bundle["jobs"] for it in job["waivers"]]
    assert reasons == [REASON] * 1200 and checklist["standing"]["stage"] == "ready"
    plan.compare(dice)
    plan.launch(country)
    print({export: round(seconds, 2) for export, seconds in slowest.items() if seconds > 0.1})
