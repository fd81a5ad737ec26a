# The large collaboration that large.py and timing.py start from. This file isn't a test itself.
import json
import os

reviewed = ["accepted", "published"]


# Returns a catalog and a paper with 3,000 authors at `size` universities. Each university wants a
# copy in its own repository, open within six months of publication. The paper is at the last journal.
def question(size, licenses, journals):
    universities = [f"University {number}" for number in range(size)]
    catalog = {
        "licenses": licenses,
        "funders": [],
        "universities": universities,
        "repositories": [
            {"name": f"{name} archive", "kind": "institutional", "university": name,
             "versions": reviewed, "holds_embargoed": True}
            for name in universities
        ],
        "policies": [
            {"name": f"{name} policy", "issuer": {"university": {"name": name}},
             "routes": [{"name": "own", "places": [{"repository": f"{name} archive"}],
                         "versions": reviewed, "public_by": "6 months after publication"}]}
            for name in universities
        ],
        "journals": journals,
    }
    paper = {
        "title": "A search for everything",
        "journal": journals[-1]["name"],
        "dates": {"submitted": "2027-01-15", "accepted": "2027-04-10", "published": "2027-09-01"},
        "authors": [
            {"name": f"Author {number}", "corresponding": number == 0,
             "affiliations": [{"university": universities[number % size], "role": "faculty"}]}
            for number in range(3000)
        ],
        "grants": [],
    }
    return catalog, paper


# A recorded deposit of the accepted manuscript in each repository, with these other fields.
def deposits(catalog, **fields):
    return [
        {"repository": repository["name"], "version": "accepted", "uploaded": "2027-05-01", **fields}
        for repository in catalog["repositories"]
    ]


# Writes the two files, and returns the command that prints the advice on them as JSON.
def prepare_command(catalog, paper, today):
    for name, contents in [("catalog.json", catalog), ("paper.json", paper)]:
        with open(name, "w") as file:
            json.dump(contents, file)

    return [os.environ["PROGRAM"], "catalog.json", "paper.json", "--today", today, "--json"]
