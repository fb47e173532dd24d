# The older module needs no packages.
# files: legacy/billing.py
