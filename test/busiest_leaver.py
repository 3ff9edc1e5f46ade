#!/usr/bin/env python3
"""Gives one person as many of the largest plan's jobs as the built server allows, and then disables
them. That frees all of their jobs in one change, which has to fit in a request's memory."""
import concurrent.futures
import urllib.error

from plan_model import call, longest, new_plan

LANGUAGES = [longest(f"Language {number:04}", 40) for number in range(3000)]


def assign_all(task, title, owner_id):
    """Returns how many of the task's jobs it could give them."""
    for count, language in enumerate(LANGUAGES):
        seen = {"id": [task, language], "title": title, "revision": 0}
        try:
            call("work/assign", has_key=False, seen=seen, owner_id=owner_id)
        except urllib.error.HTTPError as refusal:
            assert "unfinished jobs" in refusal.read().decode()
            return count
    return len(LANGUAGES)


def count_jobs(status):
    return call("job_lists/search", query={"filter": f"status:{status}"})["total"]


with new_plan() as plan:
    for number in range(100):
        plan.add_task("language", title=f"Task {number}", days=1, notes="")
    for number in range(250):
        plan.add_country(name=f"Country {number}", languages=LANGUAGES[number * 12 :][:12], currencies=["EUR"])
    call("people/invite", name="Ann", email="ann@example.com", role="member")
    ann = call("people/list")[1]["id"]

    with concurrent.futures.ThreadPoolExecutor(8) as pool:
        given = sum(pool.map(lambda task: assign_all(task, plan.tasks[task]["title"], ann), plan.tasks))
    print(f"Ann has {given} jobs", flush=True)
    assert count_jobs("claimed") == given >= 10_000

    assert call("people/count_unfinished_jobs", id=ann) == given
    call("people/set_disabled", id=ann, is_disabled=True, jobs_agreed=given)
    assert call("people/list")[1]["is_disabled"] and count_jobs("unclaimed") == 300_000
