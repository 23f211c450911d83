import server/scenarios { CommandResult, read_file, run_command, write_file }
import ../expenses { ReportVerdict }
import ./books { Books }
import ./samples { ann_json, bob_json, policy_json, sample_policy }

const expected_statement: [u8] = embed "../examples/statement.txt"
const expected_pay_run: [u8] = embed "../examples/pay_run.txt"

fn with_examples(scene: fn()) {
  scenarios.run(main, autostart: false, () => {
    write_file("policy", policy_json)
    write_file("ann", ann_json)
    write_file("bob", bob_json)
    scene()
  })
}

fn refusal(exit_code: u8, message: Str) -> CommandResult {
  CommandResult { exit_code, stderr: "expense-check: {message}\n" }
}

test "the examples get their statement" with scenarios {
  with_examples(() => {
    expect run_command("policy ann bob")
      == CommandResult { stdout: expected_statement.utf8_lossy() }
  })
}

test "the JSON holds all that the library returns" with scenarios {
  expected = judge(sample_policy(), [Report.from_json(ann_json), Report.from_json(bob_json)])
  with_examples(() => {
    output = run_command("--json policy ann bob").stdout
    expect json.try_decode<List<ReportVerdict>>(output) == expected
    expect output.contains(`"verdict": "awaiting_evidence"`)
  })
}

test "an error names its file, and no verdict is printed" with scenarios {
  with_examples(() => {
    write_file("twice", policy_json.replace("bob", "ann"))
    write_file("blank", "\{}")
    expect run_command("twice ann") == refusal(1, "twice: employee ann is listed twice")
    expect run_command("policy ann blank") == refusal(1, `blank: "employee": is needed`)
    expect run_command("policy ann bob bob")
      == refusal(1, "bob: receipt B1: this employee has already used that id")
    expect run_command("policy gone") == refusal(2, `"gone": no such file or folder`)
    expect run_command("policy").exit_code == 2
  })
}

test "a slip in the categories for meals or rooms is refused, by its field and word"
    with scenarios {
  (field, word) = each(("meal_categories", "meal"), ("room_categories", "hotel"))
  with_examples(() => {
    write_file("slip", policy_json.replace(`"unlisted"`, "\"{field}\": [\"{word}\"], \"unlisted\""))
    expect run_command("slip ann") == refusal(1, "slip: {field} has {word}, which no limit names")
  })
}

test "a description can't forge a line of the statement" {
  forged = Report.from_json(ann_json.replace("Wine", `Wine: allowed\n\u001b[8m`))
  expect statement(judge(sample_policy(), [forged])).contains("Wine: allowed\u{fffd}\u{fffd}[8m")
}

test "a damaged report is judged or refused, without a panic" (position: u16, byte: u8) {
  var damaged = copy ann_json
  damaged[Int(position) % damaged.size] = byte
  _ = statement(judge(sample_policy(), [Report.from_json(damaged)])) catch _ { return }
}

// Books in which Bob has been paid for his report.
fn bobs_books() -> Text {
  var books = Books()
  _ = books.pay("one", sample_policy(), [Report.from_json(bob_json)])
  books.to_json()
}

fn with_books(scene: fn()) {
  with_examples(() => {
    write_file("books", bobs_books())
    scene()
  })
}

test "a preview shows what's due, and writes nothing" with scenarios {
  with_books(() => {
    expect run_command("--books books policy ann")
      == CommandResult { stdout: expected_pay_run.utf8_lossy() }
    expect run_command("--books books policy") == CommandResult {}
    expect read_file("books") == bobs_books()
    expect run_command("--books other --new policy bob").stdout
      .starts_with("bob: pay 164.00, owes 0.00\n")
    expect read_file("other") is none
  })
}

test "a run's JSON has each receipt as a plain check does, with what it was allowed before"
    with scenarios {
  with_books(() => {
    plain = json.parse(run_command("--json policy ann bob").stdout)
    lunch = json.encode(plain.root().item(1).at("receipts").item(0).decode<json.Tree>())
    listed = lunch.trim_suffix("}") + `,"allowed_before":24.00}`
    slips = json.decode<List<json.Tree>>(run_command("--json --books books policy ann").stdout)
    expect slips.size == 2
      and slips[1] == json.decode<json.Tree>(
        `{"employee":"bob","pay":0.00,"owes":9.00,"receipts":[` + listed + "]}"
      )
    expect run_command("--json --books books policy").stdout == "[]\n"
  })
}

test "a refused run says why, and names the receipt" with scenarios {
  with_books(() => {
    write_file("moved", bob_json.replace("2026-11-02", "2026-12-02"))
    write_file("lower", policy_json.replace(`"amount": 75`, `"amount": 20`))
    write_file("left", policy_json.replace("bob", "rob"))
    expect run_command("--books books policy ann moved") == refusal(
      1,
      "moved: receipt B1: the books have that id for a receipt from Noodle Bar on 2026-11-02",
    )
    expect run_command("--books books lower") == refusal(
      1,
      "the policy would allow 20.00 of bob's receipt B1, which was allowed 24.00 (--rejudge accepts that)",
    )
    expect run_command("--books books --rejudge lower").stdout
      .starts_with("bob: pay 0.00, owes 4.00\n")
    expect run_command("--books books --rejudge left") == refusal(
      1,
      "the books would be invalid for bob: receipt B1: bob isn't one of the policy's employees",
    )
  })
}

test "an option for pay runs needs the books" with scenarios {
  option = each("--new", "--rejudge")
  with_examples(() => expect run_command("{option} policy ann").exit_code == 2)
}
