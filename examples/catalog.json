{
  "licenses": ["CC-BY", "CC-BY-NC", "CC-BY-NC-ND"],
  "funders": ["Harbor Trust", "Science Council", "Tidewater Labs"],
  "universities": ["Northfield University", "Southgate Institute"],
  "repositories": [
    {
      "name": "Northfield Commons", "kind": "institutional", "university": "Northfield University",
      "versions": ["submitted", "accepted", "published"], "holds_embargoed": true
    },
    {"name": "Marine Central", "kind": "subject", "versions": ["accepted", "published"], "holds_embargoed": true},
    {"name": "SeaPrints", "kind": "preprint", "versions": ["submitted"], "licenses": ["CC-BY"], "holds_embargoed": false}
  ],
  "policies": [
    {
      "name": "Harbor open access",
      "issuer": {"funder": {"name": "Harbor Trust"}},
      "papers": {"submitted": {"from": "2021-01-01"}},
      "routes": [
        {
          "name": "journal", "places": ["journal"], "versions": ["published"],
          "licenses": ["CC-BY"], "public_by": "at publication"
        },
        {
          "name": "repository", "places": [{"repository": "Marine Central"}], "versions": ["accepted", "published"],
          "licenses": ["CC-BY"], "public_by": "at publication"
        }
      ]
    },
    {
      "name": "Council public access",
      "issuer": {"funder": {"name": "Science Council", "grants_awarded": {"from": "2016-01-01"}}},
      "grants_waivers": false,
      "routes": [
        {
          "name": "repository", "places": [{"kind": "subject"}], "versions": ["accepted", "published"],
          "public_by": "12 months after publication"
        }
      ]
    },
    {
      "name": "Tidewater contract",
      "issuer": {"funder": {"name": "Tidewater Labs"}},
      "routes": [],
      "banned_licenses": ["CC-BY"]
    },
    {
      "name": "Northfield faculty policy",
      "issuer": {"university": {"name": "Northfield University", "roles": ["faculty"]}},
      "routes": [
        {
          "name": "repository", "places": [{"repository": "Northfield Commons"}], "versions": ["accepted", "published"],
          "deposit_by": "90 days after acceptance", "public_by": "24 months after publication"
        }
      ]
    }
  ],
  "journals": [
    {
      "name": "Coastal Ecology",
      "currency": "USD",
      "options": [
        {
          "name": "Open Choice", "model": "hybrid", "fee": 3400,
          "agreements": [
            {
              "name": "Northfield read and publish", "university": "Northfield University",
              "percent": 75, "accepted": {"from": "2026-01-01", "until": "2028-12-31"}
            }
          ],
          "open_access": {"license": "CC-BY"},
          "permissions": [
            {"version": "accepted", "places": ["any_repository"], "licenses": ["CC-BY"], "embargo_ends": "at publication"},
            {"version": "published", "places": ["any_repository"], "licenses": ["CC-BY"], "embargo_ends": "at publication"}
          ]
        },
        {
          "name": "Subscription", "model": "subscription", "fee": 0,
          "permissions": [
            {"version": "submitted", "places": [{"kind": "preprint"}], "licenses": ["CC-BY"], "embargo_ends": "at submission"},
            {
              "version": "accepted", "places": [{"kind": "institutional"}, {"kind": "subject"}],
              "licenses": ["CC-BY-NC-ND"], "embargo_ends": "18 months after publication"
            },
            {
              "version": "accepted", "places": [{"repository": "Marine Central"}], "funder": "Science Council",
              "licenses": ["CC-BY-NC"], "embargo_ends": "6 months after publication"
            }
          ]
        }
      ]
    }
  ]
}
