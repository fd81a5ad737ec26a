Kelp recovery after marine heatwaves
Coastal Ecology, as of 2027-01-07
This assumes publication on 2027-09-01. If any of the paper's dates moves, run it again before you upload or open a copy.

Policies that apply
  Harbor open access (Harbor Trust), through grant HT-2291
  Council public access (Science Council), through grant SC-88410
  Northfield faculty policy (Northfield University), through Ada Okafor

Plan 1: Open Choice
  Cost: 850.00 USD (Northfield read and publish covers 2,550.00 of 3,400.00)
  The journal opens the published version under CC-BY on 2027-09-01.
  Deposit the published version in Marine Central under CC-BY:
    upload it by 2028-09-01, and no earlier than 2027-09-01
    make it public by 2028-09-01, and no earlier than 2027-09-01
  Deposit the accepted manuscript in Northfield Commons under CC-BY:
    upload it by 2027-07-09, and no earlier than 2027-04-10
    make it public by 2029-09-01, and no earlier than 2027-09-01
  Harbor open access (route "journal") is met by the published version in the journal under CC-BY.
  Council public access (route "repository") is met by the published version in Marine Central under CC-BY.
  Northfield faculty policy (route "repository") is met by the accepted manuscript in Northfield Commons under CC-BY.

Blocked: Subscription
  Cost: 0.00 USD
  Harbor open access (route "journal") has no copy to use:
    it needs the published version to be open in the journal
  Harbor open access (route "repository") can't use the accepted manuscript in Marine Central:
    it needs CC-BY, but the copy would be under CC-BY-NC
    it needs public access by 2027-09-01, but the first possible day is 2028-03-01
  To unblock it:
    ask Harbor Trust to accept the license CC-BY-NC for Harbor open access (route "repository")
    ask Harbor Trust to accept public access by 2028-03-01 for Harbor open access (route "repository")
  Only if all of those are granted:
    Deposit the accepted manuscript in Marine Central under CC-BY-NC:
      upload it by 2028-03-01, and no earlier than 2027-04-10
      make it public on 2028-03-01, and no earlier
    Deposit the accepted manuscript in Northfield Commons under CC-BY-NC-ND:
      upload it by 2027-07-09, and no earlier than 2027-04-10
      make it public by 2029-09-01, and no earlier than 2029-03-01
    Harbor open access (route "repository") is met by the accepted manuscript in Marine Central under CC-BY-NC.
    Council public access (route "repository") is met by the accepted manuscript in Marine Central under CC-BY-NC.
    Northfield faculty policy (route "repository") is met by the accepted manuscript in Northfield Commons under CC-BY-NC-ND.
