"""What the scripts in test/ share, to audit the files that the built program writes.

It has to stay independent of the program, so every rule is worked out again from SPEC.md, NOTES.md,
README.md, the design and the files alone. Start with trial.audit.
"""
