# Notes

## Open questions
SPEC.md is a short brief, so these were decided without the owner.
- Who gives "the waiver": a policy's issuer, or the journal? Either may.
- Should every compliant combination be listed? They multiply with each repository, so there's one plan for each of the journal's publishing options.

## Rules that must always hold
1. A plan that I'm offered satisfies every coauthor's funder and university, all at once.
2. A plan never asks me to do anything that the journal's terms don't allow.
3. Permission to deposit one version of my manuscript is never used for another.
4. My deposit is never scheduled to become public before its embargo ends.
5. I'm never told that a publishing option is blocked when there's a way to comply.
6. If I get the waivers that I'm told to ask for, I have a compliant plan.
7. I'm never quoted more than the journal's fee, or a discount that I'm not entitled to.
