# Open Access Route Finder

Finds a way to publish a paper that satisfies every coauthor's funder and university. A librarian supplies a *catalog* of policies, journals and repositories, and a *paper* with its authors and grants. For each of the journal's publishing options, you get either a compliant plan with its cost and deadlines, or the conditions that clash and the waivers that would resolve them.

## The command

    stet build
    tmp/main examples/catalog.json examples/paper.json --today 2027-01-07

That prints [examples/advice.txt](examples/advice.txt), for made-up funders and universities. In part:

    Plan 1: Open Choice
      Cost: 850.00 USD (Northfield read and publish covers 2,550.00 of 3,400.00)
      The journal opens the published version under CC-BY on 2027-09-01.
      Deposit the accepted manuscript in Northfield Commons under CC-BY:
        upload it by 2027-07-09, and no earlier than 2027-04-10
        make it public by 2029-09-01, and no earlier than 2027-09-01

    Blocked: Subscription
      Harbor open access (route "repository") can't use the accepted manuscript in Marine Central:
        it needs CC-BY, but the copy would be under CC-BY-NC
        it needs public access by 2027-09-01, but the first possible day is 2028-03-01
      To unblock it:
        ask Harbor Trust to accept the license CC-BY-NC for Harbor open access (route "repository")
        ask Harbor Trust to accept public access on 2028-03-01 for Harbor open access (route "repository")

`--json` prints the same advice as JSON. Without `--today`, it plans as of today in UTC. It exits with 0 if there's a plan, 1 if there's none, 2 if the input is wrong, and 3 if the output was lost.

## The library

    catalog = json.decode_strict<Catalog>(catalog_json)
    paper = json.decode_strict<Paper>(paper_json)
    advice = finder.find(catalog, paper, today)

`find`, in [src/finder.stet](src/finder.stet), reads no file or clock. It fails if a name is unknown or ambiguous, or if a published paper doesn't say which option it took. `report.describe(advice)` puts the answer into words.

## The input

Start from the files in [examples/](examples). A field marked `?` may be left out. Unknown fields and undeclared names are refused, so a misspelling can't hide a policy.

| Record | Fields |
|-|-|
| catalog | `licenses`, `funders` and `universities`, which list names; `repositories`, `policies`, `journals` |
| repository | `name`, `kind`, `versions`, `licenses?`, `university?` (if only its authors may use it), `holds_embargoed` (whether it can keep a file closed) |
| policy | `name`, `issuer`, `papers?` (periods for `submitted?`, `accepted?` and `published?`), `routes`, `banned_licenses?`, `banned_models?`, `grants_waivers?` (true by default) |
| issuer | `{"funder": …}` with `name`, `grants_awarded?` (a period); or `{"university": …}` with `name`, `roles?`, `corresponding_only?` |
| route | `name`, `places`, `versions`, `licenses?`, `deposit_by?`, `public_by?`. One copy has to meet them all, and any one route satisfies its policy |
| journal | `name`, `currency`, `options` |
| option | `name`, `model`, `fee`, `agreements?`, `permissions?`, and `open_access` with `license` and `from?`, which a subscription may leave out |
| permission | `version`, `places`, `licenses`, `embargo_ends`, `funder?` (if it's only for that funder's papers) |
| agreement | `name`, `university`, `percent`, `up_to?`, `accepted?` (a period), `articles_left?` |
| paper | `title`, `journal`, `option?` (once it's chosen), `dates` (`submitted`, `accepted` and `published`, real or expected), `authors`, `grants`, `waivers?` |
| author | `name`, `affiliations` (each a `university` and a `role`), `corresponding?` (true for at least one) |
| grant | `funder`, `number`, `awarded` |

- A **version** is `submitted`, `accepted` or `published`, and a **model** is `subscription`, `hybrid` or `open`.
- A **kind** is `institutional`, `subject`, `preprint` or `general`.
- A **role** is `faculty`, `staff`, `postdoc`, `graduate_student` or `undergraduate`.
- A **place** is `"journal"`, `"any_repository"`, `{"kind": "subject"}` or `{"repository": "Marine Central"}`.
- A **deadline or an embargo** is written like `"at publication"`, `"6 months after submission"`, `"90 days after acceptance"` or `"2027-09-30"`.
- A **period** has the dates `from?` and `until?`, and includes both.

When waivers are granted, copy them from the `--json` advice into the paper, and run it again to get the plan. These unblock the example's subscription:

    "waivers": [
      {"concession": {"policy": "Harbor open access", "route": "repository", "accepts": {"license": "CC-BY-NC"}}},
      {"concession": {"policy": "Harbor open access", "route": "repository", "accepts": {"public_by": "2028-03-01"}}}
    ]

A waiver can also be a `lifted_ban`, an `exemption`, or an `addendum` from the journal ([src/waivers.stet](src/waivers.stet)).

## What's proved, and what's only tested

These are proved of any advice that `find` returns. Policies and terms are taken as they stand after the waivers on the paper. [src/promises.stet](src/promises.stet) defines compliance.
- Every plan satisfies all of the policies that the paper is under, together.
- Each deposit is covered by a single permission, for its own version, place and license. Its repository takes it, and it isn't scheduled in the past or before that version exists.
- No deposit is scheduled to open before its embargo ends, or to go before then to a repository that can't keep it closed.
- If any deposits on any dates would make an available option comply, that option gets a plan.
- A blocked option has no compliant plan, comes with at least one clash, and would have a plan once its waivers were applied. A waiver changes no policy that it doesn't name.
- What's due on a plan is between zero and the fee. A discount comes from one agreement that the paper is entitled to, and is within its percentage and its cap.

These are only tested, by examples and in part against a brute-force model on generated catalogs:
- The small rules that the proofs share with the code: which hosts a place means, which repositories are open to the authors, which options are available, when the journal's own copy opens, and how waivers are applied to the policies that they name.
- That `find` finishes, accepts good input and refuses bad names.
- That no deposit or waiver could be spared, no upload deadline could be later, and the cheapest plan comes first.
- Which clashes are shown, which route a plan says it takes, and a discount's exact amount.
- That waivers still work once they're copied into the paper.
- Reading JSON, the report's wording and the command. A paper with 3,000 authors at 200 universities takes about a second.
