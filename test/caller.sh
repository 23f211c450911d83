#!/bin/sh
# Adds the library to a new project, as a user would, and runs README.md's examples there.
set -eu
project=$(cd "$(dirname "$0")/.." && pwd)

stet new caller tool empty
cd caller
stet add "$project" finance/expenses
cp "$project/examples/policy.json" "$project/examples/bob.json" src/
sed -n '/^```stet$/,/^```$/p' "$project/README.md" | grep -v '^```' >src/main.stet
cat >>src/main.stet <<'END'

const policy_file: [u8] = embed "policy.json"
const report_file: [u8] = embed "bob.json"

fn main() {
  print_verdicts(policy_file.utf8_lossy(), report_file.utf8_lossy())
  (policy, report) = (Policy.from_json(policy_file), Report.from_json(report_file))
  saved = pay_week(Books().to_json(), "week 45", policy, [report])
  _ = pay_week(saved, "week 46", policy, [report])
}
END

stet run src/main.stet >printed
diff - printed <<'END'
allowed: pay 24.00, ask for []
allowed: pay 140.00, ask for []
over the limit: pay 0.00, ask for [approval by manager, approval by it desk]
bob: pay 164.00, owes 0.00
bob: pay 0.00, owes 0.00
END
