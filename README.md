# Graduate Offer Rounds
A command that issues a bank's graduate job offers from ranked lists. SPEC.md says what it's for,
and NOTES.md has its rules.
