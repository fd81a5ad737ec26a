# Reviews

The three bugs below have been fixed, and the owner has settled the questions. A blocked option now shows its running deadlines, and says when its waivers would save a release date. Each of the other behaviors stays.

## 2027-01-07, at 161c0ff

Two bugs, both on unusual input. No plan that I tried told anyone to break a policy, a permission or an embargo.

Below, "the example" is the catalog and paper in examples/, on 2027-01-07 unless a day is given. N is the accepted manuscript in Northfield Commons under CC-BY, uploaded on 2027-05-01 where it's recorded.

### What I tried
- 60,000 random catalogs and papers, against a separate model that counts in days. They had bans, ties, recorded deposits, missed deadlines and a leap day. The model agreed on what's blocked and on the weekend deadlines. No deposit or waiver could be spared, and no waiver could be milder. Granting the waivers always gave a plan, and following it always kept one.
- About 80 odd inputs: nulls, repeated and misspelled fields, files cut short or doubled, extreme fees and dates, and names in other scripts. Each was read rightly or refused with exit 2. A full disk exits 3.
- The library from another project, and large collaborations of up to 400 universities, in a dozen shapes.
- The gaps that README.md, NOTES.md and the claims name.

### Bugs

**1. An option is called blocked, though posting a preprint today would comply.**
- Input: the example with Subscription chosen. Its permission for the submitted manuscript has `"embargo_ends": "2020-01-01"`. Harbor's only route is `{"name": "preprint", "places": [{"kind": "preprint"}], "versions": ["submitted"], "deposit_by": "2027-01-10"}`. Submission is still on 2027-01-15.
- Right answer: a plan that posts the preprint in SeaPrints by 2027-01-10, by rule 5 of NOTES.md. The program itself agrees that this complies: record that deposit under CC-BY, uploaded and public on 2027-01-07, and it gives a plan on the same day.
- What it did: exit 1, with "it needs a deposit by 2027-01-10, but the first possible day is 2027-01-15", and a waiver to ask Harbor for.

**2. A large paper takes minutes if its policies ban a license and grant no waivers.**
- Input: 3,000 authors at 400 universities, with the dates, repositories and policies of test/large.py. Each policy also has `"banned_licenses": ["CC-BY-NC-ND"]` and `"grants_waivers": false`. The catalog lists seven licenses. The one journal has one subscription option, which permits the accepted manuscript in any repository under CC-BY-NC-ND, 12 months after publication.
- Right answer: the 400 addenda in seconds. For one repository and one waiver at each university, README.md says "200 take up to 3 seconds, and 400 about 20". Without those two fields, the same 400 take 2 s here.
- What it did: gave them after 207 s, and 245 s on another run. 200 universities take 15 to 18 s, or a minute with 500 subject repositories in the catalog too. 100 take just over a second.

### For the owner to decide
These look deliberate, but could hurt a user. Each is the example with Open Choice chosen, unless it says otherwise.

1. **A broken embargo is forgotten once it ends.** Record N as public on 2027-05-01, four months early. On 2027-08-31 the option is blocked, and needs an addendum. On 2027-09-01 it has a plan, with no word of the breach. Should the plan mention it?
2. **A blocked option doesn't show the deadlines that are still running.** With Subscription chosen, on 2027-07-09, it says to ask Harbor for two waivers. It doesn't say that Northfield's upload is due that very day. With both waivers, on the next day, it's still blocked. Should it say what has to be done in the meantime?
3. **A longer embargo for one repository is ignored.** Add a permission for the published version in Marine Central under CC-BY, 24 months after publication. The plan still opens that copy from 2027-09-01, and by 2028-09-01, under the permission for any repository. A librarian who meant it as an exception isn't warned.
4. **Weekend deadlines can stay, with no remark** (the open question in NOTES.md), even where another deposit would avoid one. Set `avoid_weekends`, publish on Saturday 2027-09-04, and make the Council's `public_by` "at publication". The plan says to upload the published version "on 2027-09-04, and no earlier". The accepted manuscript would do too, and could be uploaded on any day from April and set to open then.
5. **A deadline to open can be years earlier than it has to be.** Give Northfield a second route: the accepted manuscript in Northfield Commons, with only `"public_by": "at publication"`. The plan says to make N public "on 2027-09-01". It doesn't say that uploading by 2027-07-09 leaves until 2029-09-01, which is the date that it gives once N is recorded.
6. **Following a plan can bring a needless warning.** Remove Harbor's route "journal", and let the Council take `"any_repository"`. The plan says to open N by 2029-09-01. Record N with that date, and on 2027-05-01 it says to change the release date and open it by 2028-09-01. Yet the copy in Marine Central, which the plan still asks for, would serve the Council as before.
7. **A recorded copy counts even if its repository doesn't take it.** Let Northfield Commons take only the published version, and record N. On 2027-07-12 it meets Northfield's policy. So a mistaken record can hide a missed deadline.

## 2027-01-08, at 8be7e26

One more bug, of speed on a very large paper. I found no wrong plan. The code hasn't changed since the review above, so its two bugs stand. "The example" and N mean what they do there.

### What I tried
- 60,000 random questions, each also with the catalog's lists shuffled, and with its permissions, places and licenses doubled. Neither changed what's blocked. In 33,000 of them I granted only some of the waivers, and the next advice's waivers always gave a plan.
- On the same questions, rules that are only tested. No upload deadline could be later, no closed copy had a needless deadline, and no new deposit did a recorded one's job. An issuer that grants no waivers was only asked where the others and the journal couldn't unblock the option.
- An unknown field in each of the example's 49 objects, and each field left out in turn. Two choices in one place, issuer or waiver. Other encodings, invisible characters, and other ways to write dates and money. All were read rightly or refused with exit 2.
- The command with links, pipes, swapped files and its own output. The library with a paper built in code, and its values written to JSON and read back.
- About 30 large inputs, with up to 5,000 repositories, 500,000 agreements or 400 unpermitted copies.

### Bug

**1. A large paper takes minutes if its policies ban the option's license and the journal permits preprints.** Unlike bug 2 above, every issuer grants waivers.
- Input: 3,000 authors at 200 universities, with the dates, repositories and policies of test/large.py, on 2027-06-01. Each repository takes all three versions. Each policy also has `"banned_licenses": ["CC-BY-NC-ND"]` and `"banned_models": ["hybrid"]`. The catalog lists seven licenses. The one journal has one hybrid option, open under CC-BY-NC-ND. In any repository, it permits the submitted manuscript under all seven licenses at submission, and the accepted one under CC-BY-NC-ND 12 months after publication.
- Right answer: in seconds, that each university should lift its two bans and accept public access by 2028-09-01. Without the permission for preprints, the program gives those same 600 waivers in under a second.
- What it did: gave them after 80 to 94 s, in three runs. 300 universities took 328 s, against 2 s without that permission, and 100 took 9 s. With only the license banned, 200 took 64 s. With the preprint only under CC-BY, they took 19 s.

### For the owner to decide
These look deliberate, but could hurt a user. Each starts from the example.

1. **A blocked option can say to change the only release date that would work.** Choose Subscription, remove Northfield's policy, and let Harbor grant no waivers. Record the accepted manuscript in Marine Central under CC-BY, uploaded on 2027-05-01 and set to open on 2027-09-01. On 2027-06-01 it says "Change the release date of deposit 1", gives no other date, and asks for an addendum. With that addendum, the copy has to open on exactly 2027-09-01. Someone who does both, and doesn't run it again in time, misses Harbor's deadline. Should it say "unless the waivers are granted"?
2. **The warning about expected dates is gone on the day that it matters most.** Choose Open Choice, and record N as closed. On 2027-09-01 the plan lets N open that day, and no longer says that it assumes publication. If the journal is late and nobody has updated the paper, that breaks the embargo. A paper can't say whether its date is real or expected.
3. **A plan doesn't say which waivers it relies on.** Add an exemption from Northfield's policy, and move the paper to another journal. The policy is still listed as applying, but the plan has no deposit for it and no word of the exemption. If that was granted because of the first journal's terms, nothing prompts a second look.
4. **A name that only looks the same can hide a policy.** Write Ada's university with a no-break space. It's refused, as "Northfield University" "isn't in the catalog". Paste that name into `universities`, and Open Choice has a plan without Northfield's policy or its discount.
5. **An addendum for an open copy doesn't always go back to the day that it opened,** though README.md's list of what's tested says so. Choose Subscription, keep only the Council's policy, and remove the permission for the Council's papers. Record the accepted manuscript in Marine Central under CC-BY-NC-ND, public on 2027-09-01. On 2029-02-28 the addendum says "public on 2027-09-01". On 2029-03-01, when the embargo ends, it says "12 months after publication", which leaves a year unpermitted. A test expects this, so either that sentence or the rule should change.
6. **A clash and its waiver can be about different copies.** Choose Subscription, remove Harbor's policy, and let the Council grant waivers and ban CC-BY-NC. The only clash is that ban. The only waiver is for public access by 2029-03-01, for a copy under CC-BY-NC-ND that the advice never mentions. The authors can't tell the Council why they're asking.
7. **The order of the catalog's lists can change how much is asked for,** as it did for about 4% of the random blocked options. Choose Subscription, and let Harbor grant no waivers. Swap the `public_by` of Harbor's route "repository" with the Council's. It asks for one addendum. Move the permission for preprints to the end of its list, and it asks for two, which lead to two copies in Marine Central.
8. **A plan may choose a copy that opens years later than another would.** Choose Open Choice, remove the Council's `public_by`, and embargo the published version for 120 months. The plan puts that version in Marine Central, to open from 2037-09-01. The accepted manuscript would do, and could open there in 2027.
9. **One university's policy can be met in another's repository.** Give Southgate its own repository, and a policy whose place is `{"kind": "institutional"}`. Open Choice's plan meets it with N alone. A librarian who meant "our own" has to name the repository, and README.md doesn't say so.
