# Reviews

## 2027-01-07, at 161c0ff

Two bugs, both on unusual input. No plan that I tried told anyone to break a policy, a permission or an embargo.

Below, "the example" is the catalog and paper in examples/, on 2027-01-07 unless a day is given. N is the accepted manuscript in Northfield Commons under CC-BY, uploaded on 2027-05-01 where it's recorded.

### What I tried
- 60,000 random catalogs and papers, against a separate model that counts in days. They had bans, ties, recorded deposits, missed deadlines and a leap day. The model agreed on what's blocked and on the weekend deadlines. No deposit or waiver could be spared, and no waiver could be milder. Granting the waivers always gave a plan, and following it always kept one.
- About 80 odd inputs: nulls, repeated and misspelled fields, files cut short or doubled, extreme fees and dates, and names in other scripts. Each was read rightly or refused with exit 2. A full disk exits 3.
- The library from another project, and large collaborations of up to 400 universities, in a dozen shapes.
- The gaps that README.md, NOTES.md and the claims name.

### Bugs

**1. An option is called blocked, though posting a preprint today would comply.**
- Input: the example with Subscription chosen. Its permission for the submitted manuscript has `"embargo_ends": "2020-01-01"`. Harbor's only route is `{"name": "preprint", "places": [{"kind": "preprint"}], "versions": ["submitted"], "deposit_by": "2027-01-10"}`. Submission is still on 2027-01-15.
- Right answer: a plan that posts the preprint in SeaPrints by 2027-01-10, by rule 5 of NOTES.md. The program itself agrees that this complies: record that deposit under CC-BY, uploaded and public on 2027-01-07, and it gives a plan on the same day.
- What it did: exit 1, with "it needs a deposit by 2027-01-10, but the first possible day is 2027-01-15", and a waiver to ask Harbor for.

**2. A large paper takes minutes if its policies ban a license and grant no waivers.**
- Input: 3,000 authors at 400 universities, with the dates, repositories and policies of test/large.py. Each policy also has `"banned_licenses": ["CC-BY-NC-ND"]` and `"grants_waivers": false`. The catalog lists seven licenses. The one journal has one subscription option, which permits the accepted manuscript in any repository under CC-BY-NC-ND, 12 months after publication.
- Right answer: the 400 addenda in seconds. For one repository and one waiver at each university, README.md says "200 take up to 3 seconds, and 400 about 20". Without those two fields, the same 400 take 2 s here.
- What it did: gave them after 207 s, and 245 s on another run. 200 universities take 15 to 18 s, or a minute with 500 subject repositories in the catalog too. 100 take just over a second.

### For the owner to decide
These look deliberate, but could hurt a user. Each is the example with Open Choice chosen, unless it says otherwise.

1. **A broken embargo is forgotten once it ends.** Record N as public on 2027-05-01, four months early. On 2027-08-31 the option is blocked, and needs an addendum. On 2027-09-01 it has a plan, with no word of the breach. Should the plan mention it?
2. **A blocked option doesn't show the deadlines that are still running.** With Subscription chosen, on 2027-07-09, it says to ask Harbor for two waivers. It doesn't say that Northfield's upload is due that very day. With both waivers, on the next day, it's still blocked. Should it say what has to be done in the meantime?
3. **A longer embargo for one repository is ignored.** Add a permission for the published version in Marine Central under CC-BY, 24 months after publication. The plan still opens that copy from 2027-09-01, and by 2028-09-01, under the permission for any repository. A librarian who meant it as an exception isn't warned.
4. **Weekend deadlines can stay, with no remark** (the open question in NOTES.md), even where another deposit would avoid one. Set `avoid_weekends`, publish on Saturday 2027-09-04, and make the Council's `public_by` "at publication". The plan says to upload the published version "on 2027-09-04, and no earlier". The accepted manuscript would do too, and could be uploaded on any day from April and set to open then.
5. **A deadline to open can be years earlier than it has to be.** Give Northfield a second route: the accepted manuscript in Northfield Commons, with only `"public_by": "at publication"`. The plan says to make N public "on 2027-09-01". It doesn't say that uploading by 2027-07-09 leaves until 2029-09-01, which is the date that it gives once N is recorded.
6. **Following a plan can bring a needless warning.** Remove Harbor's route "journal", and let the Council take `"any_repository"`. The plan says to open N by 2029-09-01. Record N with that date, and on 2027-05-01 it says to change the release date and open it by 2028-09-01. Yet the copy in Marine Central, which the plan still asks for, would serve the Council as before.
7. **A recorded copy counts even if its repository doesn't take it.** Let Northfield Commons take only the published version, and record N. On 2027-07-12 it meets Northfield's policy. So a mistaken record can hide a missed deadline.
