#!/bin/sh
set -e
# Adds the library to another project, as README.md says to, and runs the example through it.
project=$(cd "$(dirname "$0")/.." && pwd)
scratch=$(mktemp -d)
trap 'rm -rf "$scratch"' EXIT

stet new "$scratch/caller" tool empty
cd "$scratch/caller"
stet add "$project" library/oa_route
cp "$project/examples/catalog.json" "$project/examples/paper.json" src/

cat > src/main.stet <<'END'
import json
import library/oa_route { Catalog, Paper }
import time { Date }

const catalog_json: [u8] = embed "catalog.json"
const paper_json: [u8] = embed "paper.json"

fn main() {
  today = Date.of(2027, 1, 7) else panic("that's a date")
  catalog = json.decode_strict<Catalog>(catalog_json)
  paper = json.decode_strict<Paper>(paper_json)
  advice = oa_route.find(catalog, paper, today)
  Console.print(oa_route.describe(advice))
}
END

stet run > advice.txt
diff "$project/examples/advice.txt" advice.txt
