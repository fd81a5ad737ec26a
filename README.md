# Open Access Route Finder

This program finds a way to publish a paper that satisfies every coauthor's funder and university. It's a library written in Stet, with a small command that drives it.

A librarian supplies a *catalog* of policies, journals and repositories, and a *paper* with its authors and grants. For each way to publish in the paper's journal, you get either a plan with its cost and deadlines, or the conditions that clash and the waivers that would resolve them.

## The words that it uses

- A *policy* says what a paper must do to be open, and may ban some licenses or kinds of publishing. Its *issuer* is the funder or university that made it.
- A *route* is one way to satisfy a policy. It says which version of the paper has to be open, where, under which license and by when. Any one of a policy's routes will do.
- An *option* is one way to publish in a journal, such as by subscription or for a fee. An *agreement* with a university may cover part of that fee.
- A *copy* is one version of the paper in one place, under one license. A *deposit* is a copy that the authors upload to a repository.
- A *permission* is a journal's leave to deposit one version. Its *embargo* is the time for which that copy has to stay closed.
- A *plan* says which deposits to make, and when, so that an option satisfies every policy. An option that has no plan is *blocked*, and each reason is a *clash*.
- A *waiver* is an exception for one paper. An issuer can give a *concession*, by which a route accepts one more thing, or *lift a ban*, or give an *exemption* from needing an open copy. A journal can give an *addendum*, which is one more permission.

## Running the command

Run these two lines in the project's folder. The example's funders and universities are made up.

    stet build
    tmp/main examples/catalog.json examples/paper.json --today 2027-01-07

The report begins with the policies that apply and the plans, with the cheapest plan first:

    Kelp recovery after marine heatwaves
    Coastal Ecology, as of 2027-01-07
    This assumes publication on 2027-09-01. If any of the paper's dates moves, run it again before you upload or open a copy.

    Policies that apply
      Harbor open access (Harbor Trust), through grant HT-2291
      Council public access (Science Council), through grant SC-88410
      Northfield faculty policy (Northfield University), through Ada Okafor

    Plan 1: Open Choice
      Cost: 850.00 USD (Northfield read and publish covers 2,550.00 of 3,400.00)
      The journal opens the published version under CC-BY on 2027-09-01.
      Deposit the published version in Marine Central under CC-BY:
        upload it by 2028-09-01, and no earlier than 2027-09-01
        make it public by 2028-09-01, and no earlier than 2027-09-01
      Deposit the accepted manuscript in Northfield Commons under CC-BY:
        upload it by 2027-07-09, and no earlier than 2027-04-10
        make it public by 2029-09-01, and no earlier than 2027-09-01
      Harbor open access (route "journal") is met by the published version in the journal under CC-BY.
      Council public access (route "repository") is met by the published version in Marine Central under CC-BY.
      Northfield faculty policy (route "repository") is met by the accepted manuscript in Northfield Commons under CC-BY.

It ends with the options that are blocked:

    Blocked: Subscription
      Cost: 0.00 USD
      Harbor open access (route "journal") has no copy to use:
        it needs the published version to be open in the journal
      Harbor open access (route "repository") can't use the accepted manuscript in Marine Central:
        it needs CC-BY, but the copy would be under CC-BY-NC
        it needs public access by 2027-09-01, but the first possible day is 2028-03-01
      To unblock it:
        ask Harbor Trust to accept the license CC-BY-NC for Harbor open access (route "repository")
        ask Harbor Trust to accept public access by 2028-03-01 for Harbor open access (route "repository")
      Only if all of those are granted:
        Deposit the accepted manuscript in Marine Central under CC-BY-NC:
          upload it by 2028-03-01, and no earlier than 2027-04-10
          make it public on 2028-03-01, and no earlier
        Deposit the accepted manuscript in Northfield Commons under CC-BY-NC-ND:
          upload it by 2027-07-09, and no earlier than 2027-04-10
          make it public by 2029-09-01, and no earlier than 2029-03-01
        Harbor open access (route "repository") is met by the accepted manuscript in Marine Central under CC-BY-NC.
        Council public access (route "repository") is met by the accepted manuscript in Marine Central under CC-BY-NC.
        Northfield faculty policy (route "repository") is met by the accepted manuscript in Northfield Commons under CC-BY-NC-ND.

Add `--json` to get the same advice as JSON. Without `--today`, the command plans as of today in UTC. It exits with 0 if there's a plan, 1 if there's none, 2 if the input is wrong, and 3 if the advice couldn't be written.

The days are counted from the paper's dates, so run it again if one of those moves. Until the day of publication, the report's third line says so, and the JSON has that day as `expected_publication`.

## Using the library

In another Stet project, run `stet add DIR library/oa_route`, where DIR is this folder. If you copy the example's catalog.json and paper.json into that project's src/, this src/main.stet prints the report above:

    import json
    import library/oa_route { Catalog, Paper }
    import time { Date }

    const catalog_json: [u8] = embed "catalog.json"
    const paper_json: [u8] = embed "paper.json"

    fn main() {
      today = Date.of(2027, 1, 7) else panic("that's a date")
      catalog = json.decode_strict<Catalog>(catalog_json)
      paper = json.decode_strict<Paper>(paper_json)
      advice = oa_route.find(catalog, paper, today)
      Console.print(oa_route.describe(advice))
    }

[oa_route.stet](oa_route.stet) lists all that you can use. `find` reads no file or clock. It fails if a name is unknown or ambiguous, if an addendum is from another journal, if a recorded deposit can't be true, or if a published paper doesn't say which option it took. `describe` puts the advice into words.

## The input

Start from the files in [examples/](examples). A field marked `?` may be left out. Unknown fields and undeclared names are refused, so a misspelling can't hide a policy.

| Record | Fields |
|-|-|
| catalog | `licenses`, `funders` and `universities`, which list names; `repositories`, `policies`, `journals`, `avoid_weekends?` (false by default) |
| repository | `name`, `kind`, `versions`, `licenses?`, `university?` (if only its authors may use it), `holds_embargoed` (whether it can keep a file closed) |
| policy | `name`, `issuer`, `papers?` (periods for `submitted?`, `accepted?` and `published?`), `routes`, `banned_licenses?`, `banned_models?`, `grants_waivers?` (true by default) |
| issuer | `{"funder": …}` with `name`, `grants_awarded?` (a period); or `{"university": …}` with `name`, `roles?`, `corresponding_only?` |
| route | `name`, `places`, `versions`, `licenses?`, `deposit_by?`, `public_by?`. One copy has to meet them all, and any one route satisfies its policy |
| journal | `name`, `currency`, `options` |
| option | `name`, `model`, `fee`, `agreements?`, `permissions?`, and `open_access` with `license` and `from?`, which a subscription may leave out |
| permission | `version`, `places`, `licenses`, `embargo_ends`, `funder?` (if it's only for that funder's papers) |
| agreement | `name`, `university`, `percent`, `up_to?`, `accepted?` (a period), `articles_left?` |
| paper | `title`, `journal`, `option?` (once it's chosen), `dates` (`submitted`, `accepted` and `published`, real or expected), `authors`, `grants`, `waivers?`, `deposits?` |
| author | `name`, `affiliations` (each a `university` and a `role`), `corresponding?` (true for at least one) |
| grant | `funder`, `number`, `awarded` |
| deposit | `repository`, `version`, `license`, `uploaded`, `public?` (the day that it opened, or is set to open) |

- A **version** is `submitted`, `accepted` or `published`, and a **model** is `subscription`, `hybrid` or `open`.
- A **kind** is `institutional`, `subject`, `preprint` or `general`.
- A **role** is `faculty`, `staff`, `postdoc`, `graduate_student` or `undergraduate`.
- A **place** is `"journal"`, `"any_repository"`, `{"kind": "subject"}` or `{"repository": "Marine Central"}`.
- A **deadline or an embargo** is written like `"at publication"`, `"6 months after submission"`, `"90 days after acceptance"` or `"2027-09-30"`.
- A **period** has the dates `from?` and `until?`, and includes both.

The submitted manuscript may be uploaded as a preprint from the day of the advice, even before submission. The other versions wait for acceptance or publication. No copy is opened before its embargo ends, or goes before then to a repository that can't keep it closed. So if a journal allows preprints at any time, give that permission a past date as its `embargo_ends`, and not `"at submission"`.

## Blocked options and waivers

A blocked option ends with the plan that you'd get on the same day by adding just its waivers, in order, after the paper's own. So you can see the deadlines that keep running while you wait for an answer. In the JSON and the library, it's the option's `if_granted`, in a plan's form. It isn't one of the plans, and doesn't change the exit code.

A date that you're told to ask an issuer for is at least 30 days off, to leave time for the answer. When waivers are granted, copy them from the `--json` advice into the paper, and run it again to get the plan. These unblock the example's subscription:

    "waivers": [
      {"concession": {"policy": "Harbor open access", "route": "repository", "accepts": {"license": "CC-BY-NC"}}},
      {"concession": {"policy": "Harbor open access", "route": "repository", "accepts": {"public_by": "2028-03-01"}}}
    ]

A waiver can also be a `lifted_ban`, an `exemption`, or an `addendum` from the journal ([src/waivers.stet](src/waivers.stet)). An addendum has a `journal`, an `option` and a `permission`, and is refused unless its journal is the paper's. The other kinds are good at any journal.

## Deposits that were already made

Add each deposit to the end of the paper's list once it's uploaded, so that it still counts after its deadline:

    "deposits": [
      {"repository": "Northfield Commons", "version": "accepted", "license": "CC-BY", "uploaded": "2027-05-01", "public": "2027-09-01"}
    ]

These *recorded* deposits are numbered from 1, and the ones that a plan still asks for are *new*. A recorded deposit is *open* if its `public` is on or before the day of the advice, and otherwise *closed*. A plan lists the recorded ones before its new deposits, and says of each that it's public, that it must be kept closed, or when to open it. If the example's publication slips to 2027-11-01, its plan has these lines:

    Change the release date of deposit 1, now 2027-09-01.
    Deposit 1, the accepted manuscript in Northfield Commons under CC-BY, was uploaded on 2027-05-01:
      make it public by 2029-11-01, and no earlier than 2027-11-01

If a blocked option warns of a release date and its `if_granted` plan doesn't, the warning ends ", unless the waivers below are granted first."

An open copy can't be taken back, so it blocks any option that doesn't permit it, and every option if its license is banned. A closed one blocks nothing. [NOTES.md](NOTES.md) has the finer rules.

In JSON, a plan's `recorded` has each one's `number` and `state` (`open`, `keep_closed`, or `to_open` with a `public` window), and its `deposits` are only the new ones. An option's `change_release` lists the numbers that it warns of, and the advice's own `deposits` repeats the paper's. `recorded`, `change_release` and that last list are left out when they're empty.

A deposit is refused, by its number, if:
- its repository or license is undeclared;
- it repeats another's repository, version and license;
- it's uploaded after the day of the advice, or after its `public`;
- it's an accepted or published version that's uploaded before that existed;
- its repository can't keep a file closed, and its `public` isn't its `uploaded`.

## Avoiding weekends

If the catalog has `"avoid_weekends": true`, a plan's deadline on a Saturday or a Sunday is brought forward to the Friday before. That goes for uploading a new deposit, for making it public, and for making a recorded closed copy public. In the example, Saturday 2029-09-01 becomes:

    make it public by 2029-08-31, and no earlier than 2027-09-01

A plan warns of a release date that's after the deadline that it gives. Public holidays don't count.

A deadline stays on its weekend if the Friday is before its "no earlier than" day, as when the embargo ends on that Saturday, or you ask once the Friday has passed.

The policies are no stricter, so a copy that was uploaded or opened on the weekend, by the real deadline, is still in time. A blocked option's `if_granted` avoids weekends as any plan does. The rest of the advice is the same, including the dates in a blocked option's clashes and waivers.

## Limits

- The paper's dates are taken as real from the day of publication, so they must be updated if the journal is late. Otherwise a plan may say to open a copy that's still under embargo.
- The place `{"kind": "institutional"}` can be met in any coauthor's repository. A policy that means its own university's repository has to name it.
- Names match exactly, including characters that can't be seen. Two names that only look alike, such as one with a no-break space, are different.
- A plan doesn't say which granted waivers it relies on.

## What's proved, and what's only tested

To check all of this, run `stet prove --thorough` and then `stet test --thorough --scripts`.

### Proved

Stet's compiler proves the following of `find`, for every catalog, paper and day. Policies and terms are taken as they stand after the waivers on the paper. Each link leads to the exact definitions.

**Plans** ([src/promises.stet](src/promises.stet), [src/verdicts.stet](src/verdicts.stet), [src/provenance.stet](src/provenance.stet))
- Every plan satisfies all of the policies that the paper is under, together, if you keep to its dates. For each policy that asks for a copy, it names a route and the copy that meets it: the journal's, a new deposit or a recorded one.
- Each new deposit is covered by a single permission, for its own version, place and license. Its repository takes it and is open to the authors, and it isn't scheduled in the past or before acceptance or publication if it's that version. It never repeats a recorded one.
- That permission comes from the paper's own journal, in the catalog or in an addendum that names it.
- No new deposit is scheduled to open before its embargo ends, or to go before then to a repository that can't keep it closed. If several permissions cover a deposit, only the shortest embargo counts.
- Each of the journal's options, or only the one that the paper has chosen, is listed exactly once. It gets a plan if any new deposits and release dates would make it comply, and otherwise it's blocked. That includes posting a preprint before submission.

**Recorded deposits** ([src/promises.stet](src/promises.stet), [src/releases.stet](src/releases.stet), [src/following.stet](src/following.stet))
- A recorded deposit only counts toward a policy if a single permission covers its version, place and license. It counts as uploaded on its real day, and as public only once it's open and its embargo has ended.
- No option has a plan while an open copy is unpermitted or banned. That's judged on the day of the advice, or of submission if that's later. So a copy that opened too early stops blocking once its embargo ends, and a plan doesn't mean that no embargo was broken.
- A plan lists each recorded deposit in order, and rightly says whether it's open. For a closed one, it gives the first day, from today, that the journal and the bans let it open. It only says to keep it closed if there's no such day.
- Each option warns of just the closed copies that are set to open on a day that the journal or a ban doesn't allow, or after the deadline in its plan. A blocked option warns of no deadline.
- If you follow a plan and record what you do, and nothing else changes, any advice on a later day has a plan for that option. That such a record is accepted as input is only tested.

**Weekends** ([src/weekends.stet](src/weekends.stet))
- With `avoid_weekends`, each of a deposit's deadlines in a plan moves from a weekend to the Friday before, unless its "no earlier than" day is after that Friday. No other deadline moves, so none is later, or more than two days earlier.
- The same goes for each `if_granted`. Only those deadlines and those plans' warnings differ from the advice without it. The same options have plans, in the same order and with the same costs, deposits, routes and first days, and the blocked options have the same clashes, waivers and `change_release`.
- All else that's listed here is proved both with the setting and without it.

**Clashes** ([src/obstacles.stet](src/obstacles.stet))
- A blocked option comes with at least one clash. They name each open copy that it doesn't permit, each ban that it or an open copy breaks, and each route of each policy that no copy can serve, and nothing else.
- A route is only said to have no copy if the journal and the repositories allow none of its versions in its places, other than by repeating a recorded deposit.
- A *near miss* is the copy that a clash says a route can't use. It's one that the journal allows, on the first possible days for its version, place and license. For a recorded one, those are its real upload and the first day that it can count as public. It has just the faults that are listed, and at least one.

**Waivers** ([src/easing.stet](src/easing.stet), [src/granting.stet](src/granting.stet))
- A waiver does all that it says and no more. A concession widens one condition of one route, a lifted ban lifts that ban alone, an exemption leaves the bans, and an addendum adds one permission to one option.
- If the advised waivers are added to the paper, in any order and for any of its blocked options, the paper is accepted and those options get plans. That's for the same catalog, dates and day.
- A blocked option's `if_granted` is the very plan that `find` gives on the same day, once just that option's waivers are added after the paper's own. So with those waivers, all that's proved of plans holds of it.
- No date that an issuer is asked for is before the 30th day after the advice, or 9999-12-31 if that's sooner.
- With its waivers, the option still has a plan on each of those 30 days. That ends early if a deadline that the waivers didn't move passes, even one that the advice doesn't show, or if a release date that you were told to change arrives. Once the paper is published, it has to name its option to get advice.

**Costs** ([src/fees.stet](src/fees.stet))
- What's due, on a plan or a blocked option, is between zero and that option's fee. Both lists have the cheapest first.
- The discount comes from the one agreement that covers the most, of those that the paper is entitled to. It's that agreement's percentage rounded down to a cent, or its cap if that's less.

**Input** ([src/validity.stet](src/validity.stet))
- `find` fails just when a name is undeclared or stands for two things, an addendum names any journal but the paper's, a deposit has one of the faults above, or a published paper doesn't name its option. The names of authors, grants and agreements are only labels, and may repeat.
- It finishes, and neither it nor `describe` panics, unless memory runs out.

The small rules that those definitions share with the code have claims of their own: which hosts a place means, which repositories are open to the authors, which options are available, when the journal's own copy opens, and how dates are counted. The proofs rely on the standard library's calendar and decimals.

### Only tested

The proofs start at the decoded catalog and paper, and stop at the advice that `find` returns. The following are tested by examples, and in part on generated catalogs, where plans are also compared with a brute-force model.
- No new deposit or waiver could be spared, and no upload deadline could be later, unless it's to avoid a weekend. A deadline to make a copy public is safe, but may be earlier than it has to be.
- No new deposit is asked for a policy that a recorded one can serve, and a closed copy only has a deadline if a policy relies on it.
- The addendum for an open copy which the journal doesn't permit is for just that copy, and its embargo ends on the day that the copy opened.
- A refused deposit is given the right number and reason.
- The copy that a plan names for a policy is the only one with that version, place and license.
- No waiver could give way to milder ones, or to an earlier date that's still 30 days off.
- The near miss that's shown is the copy that comes closest.
- The 30 days add no waiver, and aren't added to an addendum's embargo.
- The right issuer, grants and authors are shown beside each policy that applies.
- JSON is read and written rightly. Unknown fields are refused, and waivers read back as they were printed.
- The report gives every option, deposit date, waiver and `if_granted` in the advice. Its wording is tested too, including its warning about expected dates and which warnings say "unless".
- The command gives the exit codes above, and is quick on large papers.

## Speed

A paper with 3,000 authors at 50 universities takes less than a tenth of a second. If each university has its own repository and needs its own waiver, the time grows with up to the cube of their number. The table gives the seconds for one blocked option, on the papers that [test/timing.py](test/timing.py) makes:

| Each university | 200 of them | 400 of them |
|-|-:|-:|
| needs one waiver | 0.1 | 0.6 |
| also has a recorded deposit | 0.2 | 1 |
| also has missed a deadline | 0.4 | 2.5 |
| bans the journal's license, and grants no waivers | 0.4 | 2 |
| bans that license and hybrid publishing, where the journal permits preprints | 1 | 7 |
| all of those together | 5 | 37 |
