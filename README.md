# Expense Report Policy Check

Judges each line of an expense report against company policy.
