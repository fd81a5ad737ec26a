Kelp recovery after marine heatwaves
Coastal Ecology, as of 2027-01-07

Policies that apply
  Harbor open access (Harbor Trust), through grant HT-2291
  Council public access (Science Council), through grant SC-88410
  Northfield faculty policy (Northfield University), through Ada Okafor

Plan 1: Open Choice
  Cost: 850.00 USD (Northfield read and publish covers 2,550.00 of 3,400.00)
  The journal opens the published version under CC-BY on 2027-09-01.
  Deposit the published version in Marine Central under CC-BY:
    upload it by 2028-09-01, and no earlier than 2027-09-01
    make it public by 2028-09-01, and no earlier than 2027-09-01
  Deposit the accepted manuscript in Northfield Commons under CC-BY:
    upload it by 2027-07-09, and no earlier than 2027-04-10
    make it public by 2029-09-01, and no earlier than 2027-09-01
  Harbor open access is met by the published version in the journal (route "journal").
  Council public access is met by the published version in Marine Central (route "repository").
  Northfield faculty policy is met by the accepted manuscript in Northfield Commons (route "repository").

Blocked: Subscription
  Cost: 0.00 USD
