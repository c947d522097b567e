"""The data that the scripts send."""
PLANS = ["basic", "standard", "premium"]
ONE_LIST_TEST = {"title": "Acme", "grid": {"basic": [10], "standard": [30], "premium": [50]}}

# A prospect's name that takes the most memory, with room for a number after it. Each of these
# notes takes 12 bytes in the index of names.
COSTLY_NAME = "\U0001d160" * 190

CLEF = "\U0001d11e"  # Python's JSON writes this in 12 bytes.

# A new test's fields, each at its limit.
LONGEST_TEXTS = {
    "title": CLEF * 200,
    "description": CLEF * 4_000,
    "unit": CLEF * 40,
    "plans": {plan: {"name": CLEF * 59 + plan[0], "description": CLEF * 1_000} for plan in PLANS},
}
LONGEST_GRID = {plan: [999_990.99 + step for step in range(-1, 9)] for plan in PLANS}
LONGEST_TEST = LONGEST_TEXTS | {"grid": LONGEST_GRID}
