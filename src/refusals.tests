const ann = Name("ann")

test "only the command's text for a refused run names an option" {
  invalid = "the books would be invalid for ann: receipt A:"
  (refusal, text, option) = each(
    (RefusedRun.name_is_used("one"), "there's already a run called one", ""),
    (
      RefusedRun.changed_by_policy(ann, "A", 20, 15),
      "the policy would allow 15.00 of ann's receipt A, which was allowed 20.00",
      " (--rejudge accepts that)",
    ),
    (
      RefusedRun.invalid_books(ann, "A", :too_much_money),
      "{invalid} the receipts add up to more than can be counted",
      "",
    ),
    (
      RefusedRun.invalid_books(ann, "A", :unknown_employee(ann)),
      "{invalid} ann isn't one of the policy's employees. Keep a leaver in the policy, with an "
        + "until, even in a run that rejudges",
      " (--rejudge)",
    ),
    (
      RefusedRun.invalid_books(ann, "A", :unknown_employee(Name("bob"))),
      "{invalid} bob isn't one of the policy's employees. Replace or withdraw it in a run that "
        + "rejudges",
      " (--rejudge)",
    ),
  )
  expect "{refusal}" == text and refusal.text_for_command() == text + option
}
