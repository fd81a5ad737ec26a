#!/usr/bin/env python3
# Times the built program on large collaborations whose policies all block the journal's one option.
# Each has 3,000 authors, and each university wants a copy in its own repository.
import itertools
import json
import os
import resource
import signal
import subprocess

licenses = ["CC0", "CC-BY", "CC-BY-SA", "CC-BY-ND", "CC-BY-NC", "CC-BY-NC-SA", "CC-BY-NC-ND"]


# The journal's embargo is twice as long as the policies allow, and `traits` add other troubles.
def question(size, traits):
    universities = [f"University {number}" for number in range(size)]
    reviewed = ["accepted", "published"]
    option = {
        "name": "Only", "model": "subscription", "fee": 0,
        "permissions": [{"version": "accepted", "places": ["any_repository"],
                         "licenses": ["CC-BY-NC-ND"], "embargo_ends": "12 months after publication"}],
    }
    if "hybrid" in traits:
        option.update(model="hybrid", open_access={"license": "CC-BY-NC-ND"})
    if "preprints" in traits:
        option["permissions"].append({"version": "submitted", "places": ["any_repository"],
                                      "licenses": licenses, "embargo_ends": "at submission"})

    def policy(name):
        route = {"name": "own", "places": [{"repository": f"{name} archive"}],
                 "versions": reviewed, "public_by": "6 months after publication"}
        if "missed deadline" in traits:
            route["deposit_by"] = "at acceptance"
        return {
            "name": f"{name} policy", "issuer": {"university": {"name": name}}, "routes": [route],
            "banned_licenses": ["CC-BY-NC-ND"] if "banned license" in traits else [],
            "banned_models": ["hybrid"] if "hybrid" in traits else [],
            "grants_waivers": "no waivers" not in traits,
        }

    catalog = {
        "licenses": licenses,
        "funders": [],
        "universities": universities,
        "repositories": [
            {"name": f"{name} archive", "kind": "institutional", "university": name,
             "versions": ["submitted"] + reviewed if "preprints" in traits else reviewed,
             "holds_embargoed": True}
            for name in universities
        ],
        "policies": [policy(name) for name in universities],
        "journals": [{"name": "Journal", "currency": "EUR", "options": [option]}],
    }
    paper = {
        "title": "A search for everything",
        "journal": "Journal",
        "dates": {"submitted": "2027-01-15", "accepted": "2027-04-10", "published": "2027-09-01"},
        "authors": [
            {"name": f"Author {number}", "corresponding": number == 0,
             "affiliations": [{"university": universities[number % size], "role": "faculty"}]}
            for number in range(3000)
        ],
        "grants": [],
    }
    if "recorded deposits" in traits:
        paper["deposits"] = [
            {"repository": f"{name} archive", "version": "accepted", "license": "CC-BY-NC-ND",
             "uploaded": "2027-05-01"}
            for name in universities
        ]
    return catalog, paper


# This counts the processor's time, so that a busy machine doesn't fail the test.
def limit_time(seconds):
    resource.setrlimit(resource.RLIMIT_CPU, (seconds, seconds))


def blocked_option(size, traits, seconds):
    for name, contents in zip(["catalog.json", "paper.json"], question(size, traits)):
        with open(name, "w") as file:
            json.dump(contents, file)

    command = [os.environ["PROGRAM"], "catalog.json", "paper.json", "--today", "2027-06-01", "--json"]
    run = subprocess.run(command, stdout=subprocess.PIPE, preexec_fn=lambda: limit_time(seconds))
    assert run.returncode != -signal.SIGKILL, f"{size} universities with {traits} took over {seconds} s"
    assert run.returncode == 1

    [blocked] = json.loads(run.stdout)["blocked"]
    assert len(blocked["if_granted"]["routes"]) == size
    return blocked


blocked = blocked_option(200, ["banned license", "hybrid", "preprints"], seconds=10)
assert len(blocked["clashes"]) == 600
assert blocked["waivers"] == [
    waiver
    for policy in (f"University {number} policy" for number in range(200))
    for waiver in [
        {"lifted_ban": {"policy": policy, "ban": {"model": "hybrid"}}},
        {"lifted_ban": {"policy": policy, "ban": {"license": "CC-BY-NC-ND"}}},
    ]
] + [
    {"concession": {"policy": f"University {number} policy", "route": "own",
                    "accepts": {"public_by": "2028-09-01"}}}
    for number in [199, *range(199)]
]

blocked = blocked_option(400, ["banned license", "no waivers"], seconds=10)
assert len(blocked["clashes"]) == 400
assert blocked["waivers"] == [
    {"addendum": {"journal": "Journal", "option": "Only", "permission": {
        "version": "accepted", "places": [{"repository": f"University {number} archive"}],
        "licenses": ["CC0"], "embargo_ends": "6 months after publication"}}}
    for number in range(400)
]

# Troubles that are quick alone can multiply each other's work, so every mix of them is timed.
all_traits = ["banned license", "hybrid", "preprints", "no waivers", "missed deadline",
              "recorded deposits"]
for count in range(len(all_traits) + 1):
    for traits in itertools.combinations(all_traits, count):
        blocked_option(100, traits, seconds=4)
