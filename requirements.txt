# The old module needs only Python's standard library.
# files: legacy/express_plan.py
