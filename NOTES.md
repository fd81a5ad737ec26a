# Notes

## Open questions
None.

## Rules that must always hold
1. A plan that I'm offered satisfies every coauthor's funder and university, all at once.
2. A plan never asks me to do anything that the journal's terms don't allow.
3. Permission to deposit one version of my manuscript is never used for another.
4. My deposit is never scheduled to become public before its embargo ends.
5. I'm never told that a publishing option is blocked when there's a way to comply.
6. If I get the waivers that I'm told to ask for, that option has a compliant plan on the day that I was told. It also has one on each of the next 30 days, unless a deadline that they didn't move has passed in the meantime, or a release date that I was told to change has arrived.
7. I'm never quoted more than the journal's fee, or a discount that I'm not entitled to.
8. A permission from one journal is never used for a paper at another.
9. A copy that I've already deposited counts toward a policy only as far as the journal allows it.
10. If I follow a plan and record what I do, and nothing else changes, that option has a plan on every later day, which never asks me to repeat a deposit.
11. Avoiding weekends never makes a deadline later, or more than two days earlier.
12. Avoiding weekends never changes which options have a plan, or what I pay.
13. The plan that a blocked option shows is the one that I get, on that day, once its waivers are granted.
14. I'm never told that an option is blocked when a preprint that the journal allows before submission would make it comply.

## Other rules that a user would notice
- A deposit may open on the day that its embargo ends, and a deadline includes its own day.
- Months are calendar months. Six months after August 31 is the last day of February.
- To keep dates inside the calendar, a count of days or months is at most 9,999, and a paper is published by the year 9000.
- A paper has to name its option from the day after it's published, even during the 30 days of rule 6.
- There's one plan for each of the journal's options that can comply. None of its new deposits can be spared, but another plan might have fewer.
- One version may be deposited under two licenses, even in one repository, if two policies need that and the journal permits both.
- Each permission stands by itself. If two cover the same deposit, the longer embargo doesn't bind.
- A policy that needs two separate copies is entered as two policies.
- A policy whose place is any institutional repository can be met in another coauthor's. One that means its own has to name it.
- Names are compared exactly, so two that only look alike are different.
- A plan doesn't say which of the paper's waivers it relies on.
- A ban on a license binds every copy in a plan, including the journal's and those made for other policies. An exemption doesn't lift it.
- A waiver whose names are all declared is accepted even if it changes nothing, as when it lifts a ban that the policy doesn't have.
- An agreement needs a corresponding author at its university, and has to be running on the day of acceptance. Only the best one is used, and its share is rounded down to a cent.
- Blocked options are explained even when another option has a plan.
- If a blocked option's waivers would leave nothing to do or to list, no line follows "Only if all of those are granted:".
- Either a policy's issuer or the journal may give a waiver. The issuer is asked first, unless the catalog says that it grants none.
- Waivers are preferred in this order: another license or date, another version or place, lifting a ban, an exemption, an addendum from the journal, and last anything from an issuer that grants none.
- No waiver is asked for if milder ones could take its place, while the others stand. A wholly different set might still be milder, and the order of the catalog's lists can decide which is found.
- A waiver may be for another copy than the one that its clash shows.
- An issuer is asked for the later of two dates: the earliest that would do, given the other waivers, and the 30th day after the advice. It stops at 9999-12-31.
- Those 30 days add no waiver, so a deadline that can still be met stays as it is. They aren't added to an addendum's embargo, or to the first possible days in a clash.
- If another copy becomes possible within those 30 days, a waiver that it makes needless is left out, or gives way to milder ones.
- A waiver on the paper is good through its own date and no longer. If the paper's dates move, it may need a later one.

### Deposits that were already made
- Each option judges each recorded deposit, after the paper's waivers. Its upload always counts from `uploaded`, whatever its repository takes, and from whom.
- An open copy needs one permission whose embargo ends by the day of the advice, or by submission if that's later. It counts as public from `public` or the earliest such embargo's end, whichever is later.
- Without that permission, it serves no policy and blocks the option. The waiver is an addendum for just that copy, whose embargo ends on `public`.
- An open copy under a banned license also blocks the option, and serves no policy, until the ban is lifted.
- A closed copy blocks nothing. Whatever its `public` says, it can be opened on any day from the day of the advice that a permission allows. If none covers it, or its license is banned, it must stay closed and serves no policy.
- A plan asks for no new deposit for a policy that a recorded one can serve.
- A closed copy only has a deadline for a policy that neither the journal's copy nor another recorded one meets. If several closed copies would do, the one that's set to open first gets it, and then the lowest number.
- A clash never suggests a second deposit with a recorded one's repository, version and license, as it couldn't be recorded.
- Every option warns of a closed copy whose `public` is set, if it must stay closed or would open inside its embargo. A plan also warns if `public` is after that copy's deadline. Which copies a blocked option warns of doesn't depend on the waivers that it asks for.

### Avoiding weekends
- A plan's deadline on a Saturday or a Sunday is brought forward to the Friday before, unless that's before its "no earlier than" day. Then the real deadline stands, with no remark, even if another deposit would have avoided it.
- The deadlines to upload and to open are moved separately, so a copy may be due for upload on Friday and open on Saturday, when its embargo ends.
- Policies, routes, clashes and waivers go by the real deadlines. Only a plan's warning about a release date goes by the Friday.
