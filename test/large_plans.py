"""Plans of 250 countries and 100 tasks, with every text at its longest."""
import itertools
import random
import string

from plan_model import expect_refusal, longest

dice = random.Random(1)

LANGUAGES = [longest(f"Language {number:04}", 40) for number in range(3000)]
CURRENCIES = ["".join(code) for code in itertools.product(string.ascii_uppercase[:10], repeat=3)]

# Each shape has its tasks' scopes, and gives a country's languages and currencies by its number.
SHAPES = {
    "the most jobs, which is 300,000": (
        ["language"] * 100,
        lambda number: (LANGUAGES[number * 12 :][:12], CURRENCIES[number * 4 :][:4]),
    ),
    "some sharing": (
        ["language"] * 90 + ["currency", "country"] * 5,
        lambda _: (dice.sample(LANGUAGES, 12), dice.sample(CURRENCIES, 4)),
    ),
    "the most sharing": (
        ["language"] * 98 + ["currency", "country"],
        lambda _: (LANGUAGES[:12], CURRENCIES[:4]),
    ),
}


def fill(plan, scopes, subjects_of):
    def add_task(number, scope):
        plan.add_task(scope, title=longest(f"Task {number:03}", 80), days=dice.randint(1, 365), notes=longest("", 500))

    def add_country(number):
        languages, currencies = subjects_of(number % 250)
        plan.add_country(name=longest(f"Country {number:03}", 60), languages=languages, currencies=currencies)

    for number, scope in enumerate(scopes):
        add_task(number, scope)
    for number in range(250):
        add_country(number)
    expect_refusal("up to 100 tasks", lambda: add_task(100, "language"))
    expect_refusal("up to 250 countries", lambda: add_country(250))

    plan.edit_task(next(iter(plan.tasks)), title=longest("First", 80), days=7)
    removed, edited = dice.sample(list(plan.countries), 2)
    details = plan.countries[removed]
    plan.finish(min(plan.needs(removed)))
    plan.remove_country(removed)
    plan.add_country(**details)
    plan.edit_country(edited, languages=plan.countries[edited]["languages"][::-1])
