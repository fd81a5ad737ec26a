#!/usr/bin/env python3
# Runs the built program on a paper from a large collaboration: 3,000 authors at 200 universities,
# each of which wants a copy in its own repository, with 10,000 journals in the catalog.
import json
import os
import subprocess

universities = [f"University {number}" for number in range(200)]
versions = ["accepted", "published"]


def option(name, fee, months):
    permissions = [
        {"version": version, "places": ["any_repository"], "licenses": ["CC-BY", "CC-BY-NC"],
         "embargo_ends": f"{months} months after publication"}
        for version in versions
    ]
    return {"name": name, "model": "subscription", "fee": fee, "permissions": permissions}


catalog = {
    "licenses": ["CC-BY", "CC-BY-NC"],
    "funders": [],
    "universities": universities,
    "repositories": [
        {"name": f"{name} archive", "kind": "institutional", "university": name,
         "versions": versions, "holds_embargoed": True}
        for name in universities
    ],
    "policies": [
        {"name": f"{name} policy", "issuer": {"university": {"name": name}},
         "routes": [{"name": "own", "places": [{"repository": f"{name} archive"}],
                     "versions": versions, "public_by": "6 months after publication"}]}
        for name in universities
    ],
    "journals": [
        {"name": f"Journal {number}", "currency": "EUR",
         "options": [option("Short embargo", 900, 6), option("Long embargo", 0, 12)]}
        for number in range(10_000)
    ],
}
paper = {
    "title": "A search for everything",
    "journal": "Journal 9999",
    "dates": {"submitted": "2027-01-15", "accepted": "2027-04-10", "published": "2027-09-01"},
    "authors": [
        {"name": f"Author {number}", "corresponding": number == 0,
         "affiliations": [{"university": universities[number % 200], "role": "faculty"}]}
        for number in range(3000)
    ],
    "grants": [],
}


def advice_on(today):
    for name, contents in [("catalog.json", catalog), ("paper.json", paper)]:
        with open(name, "w") as file:
            json.dump(contents, file)

    command = [os.environ["PROGRAM"], "catalog.json", "paper.json", "--today", today, "--json"]
    return json.loads(subprocess.check_output(command, timeout=120))


advice = advice_on("2027-01-07")

[plan] = advice["plans"]
assert plan["option"] == "Short embargo"
assert len(plan["deposits"]) == len(plan["routes"]) == 200

[blocked] = advice["blocked"]
assert blocked["option"] == "Long embargo"
assert len(blocked["clashes"]) == len(blocked["waivers"]) == 200

# Each university has its copy, which opened on the day that the short embargo ended.
paper["deposits"] = [
    {"repository": f"{name} archive", "version": "accepted", "license": "CC-BY",
     "uploaded": "2027-05-01", "public": "2028-03-01"}
    for name in universities
]

paper["option"] = "Short embargo"
[plan] = advice_on("2028-04-01")["plans"]
assert plan["deposits"] == []
assert [release["state"] for release in plan["recorded"]] == ["open"] * 200

# The deadlines are on Saturday 2028-03-04. Half of the copies are set to open then, and the other
# half are still to be made.
catalog["avoid_weekends"] = True
paper["dates"]["published"] = "2027-09-04"
catalog["journals"][-1]["options"][0] = option("Short embargo", 900, 3)
paper["deposits"] = [{**deposit, "public": "2028-03-04"} for deposit in paper["deposits"][:100]]

[plan] = advice_on("2027-06-01")["plans"]
assert plan["change_release"] == list(range(1, 101))
assert [step["public"]["by"] for step in plan["recorded"] + plan["deposits"]] == ["2028-03-03"] * 200
