# Notes

## Rules that must always hold
1. A plan that I'm offered satisfies every coauthor's funder and university, all at once.
2. A plan never asks me to do anything that my journal's terms don't allow. Permission for one version of my manuscript is never used for another, and permission from one journal is never used for a paper at another.
3. My deposit is never scheduled to become public before its embargo ends.
4. I'm never told that a publishing option is blocked when there's a way to comply, even if that's a preprint that the journal allows before submission.
5. If I get the waivers that I'm told to ask for, that option has a compliant plan on the day that I was told, and it's the one that I was shown. It also has a plan on each of the next 30 days, unless a deadline that they didn't move has passed in the meantime, or a release date that I was told to change has arrived.
6. I'm never quoted more than the journal's fee, or a discount that I'm not entitled to.
7. A copy that I've already deposited counts toward a policy only as far as the journal allows it.
8. If I follow a plan and record what I do, and nothing else changes, that option has a plan on every later day, which never asks me to repeat a deposit.
9. Avoiding weekends never makes a deadline later, or more than two days earlier, and never changes which options have a plan or what I pay.

## Other rules that a user would notice
These are the ones that neither SPEC.md nor README.md gives.

### Dates
- A deposit may open on the day that its embargo ends, and a deadline includes its own day.
- Months are calendar months. Six months after August 31 is the last day of February.
- To keep dates inside the calendar, a count of days or months is at most 9,999, and a paper is published by the year 9000.
- A paper needn't name its option until the day after it's published.

### Plans
- Another plan might have fewer new deposits than the one that's given, or open a copy sooner. Of the copies that serve as many policies, the later version is chosen, and then the one that opens first.
- One version may be deposited under two licenses, even in one repository, if two policies need that and the journal permits both.
- A policy that needs two separate copies is entered as two policies.
- A ban on a license binds every copy in a plan, including the journal's and those made for other policies.
- An agreement needs a corresponding author at its university, and has to be running on the day of acceptance.

### Waivers
- Waivers are preferred in this order: another license or date, another version or place, lifting a ban, an exemption, an addendum from the journal, and last anything from an issuer that grants none.
- Each waiver is as mild as it can be while the others stand. A wholly different set might still be milder, and the order of the catalog's lists can decide which is found.
- A waiver may be for another copy than the one that its clash shows.
- The 30 days that are left for an issuer's answer aren't added to the first possible days in a clash.
- If a blocked option's waivers would leave nothing to do or to list, no line follows "Only if all of those are granted:".
- A waiver on the paper is good through its own date and no longer. If the paper's dates move, it may need a later one.
- A waiver whose names are all declared is accepted even if it changes nothing, as when it lifts a ban that the policy doesn't have.

### Deposits that were already made
- A recorded deposit counts whatever its repository takes, and from whom. It serves no policy while its license is banned.
- A closed copy can be opened on any day that the journal and the bans allow, from the day of the advice, whatever its `public` says.
- A policy relies on a closed copy if neither the journal's copy nor another recorded one meets it. If several closed copies would do, the one that's set to open first gets the deadline, and then the lowest number.
- A clash never suggests a second deposit with a recorded one's repository, version and license, as it couldn't be recorded.
- Which copies a blocked option warns of doesn't depend on the waivers that it asks for.

### Avoiding weekends
- A deadline that has to stay on its weekend does so with no remark, even if another deposit would have avoided it.
- The deadlines to upload and to open are moved separately, so a copy may be due for upload on Friday and open on Saturday, when its embargo ends.
