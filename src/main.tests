import server/scenarios { CommandResult, run_command, write_file }
import ../expenses { ReportVerdict }
import ./samples { ann_json, bob_json, policy_json, sample_policy }

const expected_statement: [u8] = embed "../examples/statement.txt"

fn with_examples(scene: fn()) {
  scenarios.run(main, autostart: false, () => {
    write_file("policy", policy_json)
    write_file("ann", ann_json)
    write_file("bob", bob_json)
    scene()
  })
}

fn refusal(exit_code: u8, message: Str) -> CommandResult {
  CommandResult { exit_code, stderr: "expense-check: {message}\n" }
}

test "the examples get their statement" with scenarios {
  with_examples(() => {
    expect run_command("policy ann bob")
      == CommandResult { stdout: expected_statement.utf8_lossy() }
  })
}

test "the JSON holds all that the library returns" with scenarios {
  expected = judge(sample_policy(), [Report.from_json(ann_json), Report.from_json(bob_json)])
  with_examples(() => {
    output = run_command("--json policy ann bob").stdout
    expect json.try_decode<List<ReportVerdict>>(output) == expected
    expect output.contains(`"verdict": "awaiting_evidence"`)
  })
}

test "an error names its file, and no verdict is printed" with scenarios {
  with_examples(() => {
    write_file("twice", policy_json.replace("bob", "ann"))
    write_file("blank", "\{}")
    expect run_command("twice ann") == refusal(1, "twice: employee ann is listed twice")
    expect run_command("policy ann blank") == refusal(1, `blank: "employee": is needed`)
    expect run_command("policy ann bob bob")
      == refusal(1, "bob: receipt B1: this employee has already used that id")
    expect run_command("policy gone") == refusal(2, `"gone": no such file or folder`)
    expect run_command("policy").exit_code == 2
  })
}

test "a slip in the categories for meals or rooms is refused, by its field and word"
    with scenarios {
  (field, word) = each(("meal_categories", "meal"), ("room_categories", "hotel"))
  with_examples(() => {
    write_file("slip", policy_json.replace(`"unlisted"`, "\"{field}\": [\"{word}\"], \"unlisted\""))
    expect run_command("slip ann") == refusal(1, "slip: {field} has {word}, which no limit names")
  })
}

test "a description can't forge a line of the statement" {
  forged = Report.from_json(ann_json.replace("Wine", `Wine: allowed\n\u001b[8m`))
  expect statement(judge(sample_policy(), [forged])).contains("Wine: allowed\u{fffd}\u{fffd}[8m")
}

test "a damaged report is judged or refused, without a panic" (position: u16, byte: u8) {
  var damaged = copy ann_json
  damaged[Int(position) % damaged.size] = byte
  _ = statement(judge(sample_policy(), [Report.from_json(damaged)])) catch _ { return }
}
