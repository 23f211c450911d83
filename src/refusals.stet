// Why a report or a pay run is refused, and the words for that.
import time { Date }
import ./money { Money }
import ./names { Name }

// `report` is a position in the list of reports, from 0.
pub data InvalidReport { report: Size, receipt: Text?, problem: Problem }

pub type Problem =
  | unknown_employee(Name)
  | guest_is_employee(Name)
  | outside_stay(line_number: Int)
  | stay_too_long(max_nights: Size)
  | repeated_receipt
  | reused_id(date: Date, merchant: Text)  // only in a pay run, as are the next two
  | withdrawn_id
  | replaced_version
  | too_much_money

InvalidReport is Shown {
  fn text(self) -> Text { @problem.explain(@receipt) }
}

fn Problem.explain(self, receipt: Text?) -> Text {
  reason: Text = match self {
    :unknown_employee(name) => "{name} isn't one of the policy's employees"
    :guest_is_employee(name) => "{name} is an employee, and belongs among the attendees"
    :outside_stay(line_number) => "line {line_number} is dated outside the stay"
    :stay_too_long(max_nights) =>
      "the stay is longer than the policy's max_nights, which is {max_nights}"
    :repeated_receipt => "this employee has already used that id"
    :reused_id(date, merchant) => "the books have that id for a receipt from {merchant} on {date}"
    :withdrawn_id =>
      "it was withdrawn, so this may be an old report. If it's a new claim, use a new id"
    :replaced_version =>
      "this version has been replaced, so this may be an old report. If it's a new claim, use a "
        + "new id. To go back to this version on purpose, change a description"
    :too_much_money => "the receipts add up to more than can be counted"
  }

  if receipt is some(id) { "receipt {id}: {reason}" } else { reason }
}

pub type RefusedRun =
  | name_is_used(Text)
  | changed_by_policy(employee: Name, receipt: Text, before: Money, now: Money)
  | invalid_books(employee: Name, receipt: Text?, problem: Problem)

RefusedRun is Shown {
  fn text(self) -> Text { @reason() + @way_out().advice }
}

// The same text, and then the command's option for getting past the refusal, if it has one.
internal fn RefusedRun.text_for_command(self) -> Text { "{self}{@way_out().option}" }

fn RefusedRun.reason(self) -> Text {
  match self {
    :name_is_used(name) => "there's already a run called {name}"
    :changed_by_policy(employee, receipt, before, now) =>
      "the policy would allow {now} of {employee}'s receipt {receipt}, which was allowed {before}"
    :invalid_books(employee, receipt, problem) =>
      "the books would be invalid for {employee}: {problem.explain(receipt)}"
  }
}

// What a refusal tells the user to do next.
data WayOut { advice: Str = "", option: Str = "" }

fn RefusedRun.way_out(self) -> WayOut {
  match self {
    :name_is_used(_) | :invalid_books(_, _, :too_much_money) => WayOut {}
    :changed_by_policy(_, _, _, _) => WayOut { option: " (--rejudge accepts that)" }

    // Someone who isn't in the policy can't hand in a report, so they can't withdraw a receipt.
    :invalid_books(employee, _, :unknown_employee(name)) if name == employee => WayOut {
      advice: ". Keep a leaver in the policy, with an until, even in a run that rejudges",
      option: " (--rejudge)",
    }
    :invalid_books(_, _, _) => WayOut {
      advice: ". Replace or withdraw it in a run that rejudges",
      option: " (--rejudge)",
    }
  }
}
