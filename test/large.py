#!/usr/bin/env python3
# Runs the built program on a paper from a large collaboration: 3,000 authors at 200 universities,
# each of which wants a copy in its own repository, with 10,000 journals in the catalog.
import json
import subprocess

import collaborations


def option(name, fee, months):
    permissions = [
        {"version": version, "places": ["any_repository"], "licenses": ["CC-BY", "CC-BY-NC"],
         "embargo_ends": f"{months} months after publication"}
        for version in collaborations.reviewed
    ]
    return {"name": name, "model": "subscription", "fee": fee, "permissions": permissions}


journals = [
    {"name": f"Journal {number}", "currency": "EUR",
     "options": [option("Short embargo", 900, 6), option("Long embargo", 0, 12)]}
    for number in range(10_000)
]
catalog, paper = collaborations.question(200, ["CC-BY", "CC-BY-NC"], journals)


def advice_on(today):
    command = collaborations.prepare_command(catalog, paper, today)
    return json.loads(subprocess.check_output(command, timeout=120))


advice = advice_on("2027-01-07")

[plan] = advice["plans"]
assert plan["option"] == "Short embargo"
assert len(plan["deposits"]) == len(plan["routes"]) == 200

[blocked] = advice["blocked"]
assert blocked["option"] == "Long embargo"
assert len(blocked["clashes"]) == len(blocked["waivers"]) == 200

# Each university has its copy, which opened on the day that the short embargo ended.
paper["deposits"] = collaborations.deposits(catalog, license="CC-BY", public="2028-03-01")
paper["option"] = "Short embargo"
[plan] = advice_on("2028-04-01")["plans"]
assert plan["deposits"] == []
assert [release["state"] for release in plan["recorded"]] == ["open"] * 200

# The deadlines are on Saturday 2028-03-04. Half of the copies are set to open then, and the other
# half are still to be made.
catalog["avoid_weekends"] = True
paper["dates"]["published"] = "2027-09-04"
catalog["journals"][-1]["options"][0] = option("Short embargo", 900, 3)
paper["deposits"] = [{**deposit, "public": "2028-03-04"} for deposit in paper["deposits"][:100]]

[plan] = advice_on("2027-06-01")["plans"]
assert plan["change_release"] == list(range(1, 101))
assert [step["public"]["by"] for step in plan["recorded"] + plan["deposits"]] == ["2028-03-03"] * 200
