#!/usr/bin/env python3
# Times the built program on large collaborations whose policies all block the journal's one option.
# Each has 3,000 authors, and each university wants a copy in its own repository.
import itertools
import json
import resource
import signal
import subprocess

import collaborations

licenses = ["CC0", "CC-BY", "CC-BY-SA", "CC-BY-ND", "CC-BY-NC", "CC-BY-NC-SA", "CC-BY-NC-ND"]


# The journal's embargo is twice as long as the policies allow, and `traits` add other troubles.
def question(size, traits):
    option = {
        "name": "Only", "model": "subscription", "fee": 0,
        "permissions": [{"version": "accepted", "places": ["any_repository"],
                         "licenses": ["CC-BY-NC-ND"], "embargo_ends": "12 months after publication"}],
    }
    if "hybrid" in traits:
        option.update(model="hybrid", open_access={"license": "CC-BY-NC-ND"})
    if "preprints" in traits:
        option["permissions"].append({"version": "submitted", "places": ["any_repository"],
                                      "licenses": licenses, "embargo_ends": "at submission"})

    journal = {"name": "Journal", "currency": "EUR", "options": [option]}
    catalog, paper = collaborations.question(size, licenses, [journal])
    for policy in catalog["policies"]:
        policy["banned_licenses"] = ["CC-BY-NC-ND"] if "banned license" in traits else []
        policy["banned_models"] = ["hybrid"] if "hybrid" in traits else []
        policy["grants_waivers"] = "no waivers" not in traits
        if "missed deadline" in traits:
            policy["routes"][0]["deposit_by"] = "at acceptance"

    if "preprints" in traits:
        for repository in catalog["repositories"]:
            repository["versions"] = ["submitted", *collaborations.reviewed]
    if "recorded deposits" in traits:
        paper["deposits"] = collaborations.deposits(catalog, license="CC-BY-NC-ND")
    return catalog, paper


# This counts the processor's time, so that a busy machine doesn't fail the test.
def limit_time(seconds):
    resource.setrlimit(resource.RLIMIT_CPU, (seconds, seconds))


def blocked_option(size, traits, seconds):
    command = collaborations.prepare_command(*question(size, traits), "2027-06-01")
    run = subprocess.run(command, stdout=subprocess.PIPE, preexec_fn=lambda: limit_time(seconds))
    assert run.returncode != -signal.SIGKILL, f"{size} universities with {traits} took over {seconds} s"
    assert run.returncode == 1

    [blocked] = json.loads(run.stdout)["blocked"]
    assert len(blocked["if_granted"]["routes"]) == size
    return blocked


blocked = blocked_option(200, ["banned license", "hybrid", "preprints"], seconds=10)
assert len(blocked["clashes"]) == 600
assert blocked["waivers"] == [
    waiver
    for policy in (f"University {number} policy" for number in range(200))
    for waiver in [
        {"lifted_ban": {"policy": policy, "ban": {"model": "hybrid"}}},
        {"lifted_ban": {"policy": policy, "ban": {"license": "CC-BY-NC-ND"}}},
    ]
] + [
    {"concession": {"policy": f"University {number} policy", "route": "own",
                    "accepts": {"public_by": "2028-09-01"}}}
    for number in [199, *range(199)]
]

blocked = blocked_option(400, ["banned license", "no waivers"], seconds=10)
assert len(blocked["clashes"]) == 400
assert blocked["waivers"] == [
    {"addendum": {"journal": "Journal", "option": "Only", "permission": {
        "version": "accepted", "places": [{"repository": f"University {number} archive"}],
        "licenses": ["CC0"], "embargo_ends": "6 months after publication"}}}
    for number in range(400)
]

# Troubles that are quick alone can multiply each other's work, so every mix of them is timed.
all_traits = ["banned license", "hybrid", "preprints", "no waivers", "missed deadline",
              "recorded deposits"]
for count in range(len(all_traits) + 1):
    for traits in itertools.combinations(all_traits, count):
        blocked_option(100, traits, seconds=4)
