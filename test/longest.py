"""A new test's fields, each at its limit, for the scripts beside this file."""
PLANS = ["basic", "standard", "premium"]
CLEF = "\U0001d11e"  # Python's JSON writes this in 12 bytes.

TEXTS = {
    "title": CLEF * 200,
    "description": CLEF * 4_000,
    "unit": CLEF * 40,
    "plans": {plan: {"name": CLEF * 59 + plan[0], "description": CLEF * 1_000} for plan in PLANS},
}
GRID = {plan: [999_990.99 + step for step in range(-1, 9)] for plan in PLANS}
