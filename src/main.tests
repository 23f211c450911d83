// Runs the command on a simulated disk. The tests are grouped by rule.
import tasks
import server/scenarios {
  CommandResult, check_all_or_nothing, check_concurrent, main_host, read_file, run_command,
  start_command, write_file,
}
import ../expenses { ReportVerdict }
import ./books { Books }
import ./report { Receipt }
import ./samples {
  ann_json, bob_json, bought, duplicates_field, paid_by, policy_text, sample_policy, withdrawal,
}

const expected_statement: [u8] = embed "../examples/statement.txt"
const expected_pay_run: [u8] = embed "../examples/pay_run.txt"

const shared_dinner = bought("meals", 48, attendees: "ann bob")

fn with_examples(scene: fn()) {
  scenarios.run(main, autostart: false, () => {
    write_file("policy", policy_text())
    write_file("ann", ann_json)
    write_file("bob", bob_json)
    scene()
  })
}

// Books in which Bob has been paid for his report.
fn bobs_books() -> Text {
  var books = Books()
  _ = books.pay("one", sample_policy(), [Report.from_json(bob_json)])
  books.to_json()
}

fn with_books(scene: fn()) {
  with_examples(() => {
    write_file("books", bobs_books())
    scene()
  })
}

fn write_report(file: Str, payer: Str, receipt: Receipt) {
  write_file(file, json.encode(paid_by(payer, [receipt])))
}

fn exit_with(exit_code: u8, message: Str) -> CommandResult {
  CommandResult { exit_code, stderr: "expense-check: {message}\n" }
}

fn headings(result: CommandResult) -> List<Text> {
  expect result.exit_code == 0 and result.stderr == ""
  result.stdout.lines().filter(row => row.contains(": pay ")).map(row => copy row)
}

// --- A plain check ---

test "the examples get their statement" with scenarios {
  with_examples(() => {
    expect run_command("policy ann bob")
      == CommandResult { stdout: expected_statement.utf8_lossy() }
  })
}

test "the JSON holds all that the library returns" with scenarios {
  expected = judge(sample_policy(), [Report.from_json(ann_json), Report.from_json(bob_json)])
  with_examples(() => {
    output = run_command("--json policy ann bob").stdout
    expect json.try_decode<List<ReportVerdict>>(output) == expected
    expect output.contains(`"verdict": "awaiting_evidence"`)
  })
}

test "a description can't forge a line of the statement" {
  forged = Report.from_json(ann_json.replace("Wine", `Wine: allowed\n\u001b[8m`))
  expect statement(judge(sample_policy(), [forged])).contains("Wine: allowed\u{fffd}\u{fffd}[8m")
}

// --- Invalid policies and reports ---

test "an error names its file, and no verdict is printed" with scenarios {
  with_examples(() => {
    write_file("twice", policy_text(replacing: [("bob", "ann")]))
    write_file("blank", "\{}")
    expect run_command("twice ann") == exit_with(1, "twice: employee ann is listed twice")
    expect run_command("policy ann blank") == exit_with(1, `blank: "employee": is needed`)
    expect run_command("policy ann bob bob")
      == exit_with(1, "bob: receipt B1: this employee has already used that id")
    expect run_command("policy gone") == exit_with(2, `"gone": no such file or folder`)
    expect run_command("policy").exit_code == 2
  })
}

test "a slip in the categories for meals or rooms is refused, by its field and word"
    with scenarios {
  (field, word) = each(("meal_categories", "meal"), ("room_categories", "hotel"))
  with_examples(() => {
    write_file("slip", policy_text(fields: "\"{field}\": [\"{word}\"]"))
    expect run_command("slip ann") == exit_with(1, "slip: {field} has {word}, which no limit names")
  })
}

test "a limit for a misspelled grade is refused, by its clause and the grade" with scenarios {
  limit = `{"clause": "3.9", "category": "meals", "grade": "staf", "amount": 20}`
  with_examples(() => {
    write_file("slip", policy_text(limits: limit))
    expect run_command("slip ann")
      == exit_with(1, "slip: clause 3.9 is for the grade staf, which no employee has")
  })
}

test "a policy whose duplicates has no approver is invalid" with scenarios {
  with_examples(() => {
    write_file("slip", policy_text(fields: `"duplicates": {"clause": "8.1"}`))
    expect run_command("slip ann") == exit_with(1, `slip: "duplicates.approver": is needed`)
  })
}

test "a damaged report is judged or refused, without a panic" (position: u16, byte: u8) {
  var damaged = copy ann_json
  damaged[Int(position) % damaged.size] = byte
  _ = statement(judge(sample_policy(), [Report.from_json(damaged)])) catch _ { return }
}

// --- Previews and recorded runs ---

test "a preview shows what's due, and writes nothing" with scenarios {
  with_books(() => {
    expect run_command("--books books policy ann")
      == CommandResult { stdout: expected_pay_run.utf8_lossy() }
    expect run_command("--books books policy") == CommandResult {}
    expect read_file("books") == bobs_books()
    expect run_command("--books other --new policy bob").stdout
      .starts_with("bob: pay 164.00, owes 0.00\n")
    expect read_file("other") is none
  })
}

test "a run's JSON has each receipt as a plain check does, with what it was allowed before"
    with scenarios {
  with_books(() => {
    plain = json.parse(run_command("--json policy ann bob").stdout)
    lunch = json.encode(plain.root().item(1).at("receipts").item(0).decode<json.Tree>())
    listed = lunch.trim_suffix("}") + `,"allowed_before":24.00}`
    slips = json.decode<List<json.Tree>>(run_command("--json --books books policy ann").stdout)
    expect slips.size == 2
      and slips[1] == json.decode<json.Tree>(
        `{"employee":"bob","pay":0.00,"owes":9.00,"receipts":[` + listed + "]}"
      )
    expect run_command("--json --books books policy").stdout == "[]\n"
  })
}

test "a recorded run prints what its preview did, and is never paid again" with scenarios {
  with_examples(() => {
    expect headings(run_command("--books books --new --pay one policy bob"))
      == ["bob: pay 164.00, owes 0.00"]
    expect read_file("books") == bobs_books()
    expect run_command("--books books --pay two policy ann")
      == CommandResult { stdout: expected_pay_run.utf8_lossy() }
    expect headings(run_command("--books books --pay three policy ann bob"))
      == ["ann: pay 0.00, owes 0.00", "bob: pay 0.00, owes 9.00"]
  })
}

test "an option for pay runs needs the books" with scenarios {
  option = each("--new", "--rejudge", "--pay one")
  with_examples(() => expect run_command("{option} policy ann").exit_code == 2)
}

// --- Runs that are refused ---

test "a refused run says why, and names the receipt" with scenarios {
  with_books(() => {
    write_file("moved", bob_json.replace("2026-11-02", "2026-12-02"))
    write_file("lower", policy_text(replacing: [(`"amount": 75`, `"amount": 20`)]))
    write_file("left", policy_text(replacing: [("bob", "rob")]))
    expect run_command("--books books policy ann moved") == exit_with(
      1,
      "moved: receipt B1: the books have that id for a receipt from Noodle Bar on 2026-11-02",
    )
    expect run_command("--books books lower") == exit_with(
      1,
      "the policy would allow 20.00 of bob's receipt B1, which was allowed 24.00 (--rejudge accepts that)",
    )
    expect run_command("--books books --rejudge lower").stdout
      .starts_with("bob: pay 0.00, owes 4.00\n")
    expect run_command("--books books --rejudge left") == exit_with(
      1,
      "the books would be invalid for bob: receipt B1: bob isn't one of the policy's employees. "
        + "Keep a leaver in the policy, with an until, even in a run that rejudges (--rejudge)",
    )
  })
}

test "a run that fails prints no payment, and leaves the books as they were" with scenarios {
  (arguments, exit_code) = each(
    ("--pay one policy ann", 1),
    ("--pay two policy ann ann", 1),
    ("--pay two lower ann", 1),
    ("--pay two --new policy ann", 2),
    ("--new policy ann", 2),
    ("--pay ' ' policy ann", 2),
    ("--pay two policy gone", 2),
  )
  with_books(() => {
    write_file("lower", policy_text(replacing: [(`"amount": 75`, `"amount": 20`)]))
    result = run_command("--books books {arguments}")
    expect result.exit_code == exit_code and result.stdout == ""
    expect read_file("books") == bobs_books()
  })
}

test "an old report is refused, with what to do if it's meant" with scenarios {
  options = each("", "--pay three", "--pay three --rejudge")
  (second, advice) = each(
    (
      withdrawal(shared_dinner),
      "it was withdrawn, so this may be an old report. If it's a new claim, use a new id",
    ),
    (
      bought("meals", 40, attendees: "ann bob"),
      "this version has been replaced, so this may be an old report. If it's a new claim, use a "
        + "new id. To go back to this version on purpose, change a description",
    ),
  )
  with_examples(() => {
    write_report("first", "ann", shared_dinner)
    write_report("second", "ann", second)
    _ = headings(run_command("--books books --new --pay one policy first"))
    _ = headings(run_command("--books books --pay two policy second"))
    before = read_file("books")
    expect run_command("--books books {options} policy first")
      == exit_with(1, "first: receipt 1: {advice}")
    expect read_file("books") == before
  })
}

// --- A receipt that a new policy makes invalid ---

const dinner_with_kim = bought("meals", 80, id: "A1", guests: "kim")

// Ann is paid for that dinner. The policy "hired" has her guest as an employee on that day.
fn with_guest_hired(scene: fn()) {
  kim = `{"name": "kim", "grade": "staff", "from": "2026-11-01"}`
  with_examples(() => {
    write_report("dinner", "ann", dinner_with_kim)
    write_file("hired", policy_text(employees: kim))
    expect headings(run_command("--books books --new --pay one policy dinner"))
      == ["ann: pay 70.00, owes 0.00"]
    scene()
  })
}

test "a receipt that a new policy makes invalid can be replaced or withdrawn by rejudging"
    with scenarios {
  (mended, outcome) = each(
    (bought("meals", 80, id: "A1", attendees: "ann kim"), "ann: pay 10.00, owes 0.00"),
    (withdrawal(bought("meals", 80, id: "A1")), "ann: pay 0.00, owes 70.00"),
  )
  with_guest_hired(() => {
    write_report("mended", "ann", mended)
    before = read_file("books")
    refusals = ["hired", "hired --rejudge", "hired mended"].map(
      arguments => run_command("--books books --pay two {arguments}")
    )
    expect read_file("books") == before
    expect headings(run_command("--books books --pay two --rejudge hired mended")) == [outcome]
    expect run_command("--books books --pay three hired").exit_code == 0
    for result in refusals {
      expect result == exit_with(
        1,
        "the books would be invalid for ann: receipt A1: kim is an employee, and belongs among the "
          + "attendees. Replace or withdraw it in a run that rejudges (--rejudge)",
      )
    }
  })
}

test "a withdrawal has to be valid itself, even with --rejudge" with scenarios {
  with_guest_hired(() => {
    write_report("withdrawn", "ann", withdrawal(dinner_with_kim))
    before = read_file("books")
    expect run_command("--books books --pay two --rejudge hired withdrawn")
      == exit_with(1, "withdrawn: receipt A1: kim is an employee, and belongs among the attendees")
    expect read_file("books") == before
  })
}

// --- A meal that's claimed twice ---

// Ann and Bob each have a report with the same dinner, and the policy "wary" looks for that.
fn with_one_dinner_twice(scene: fn()) {
  with_examples(() => {
    write_file("wary", policy_text(fields: duplicates_field))
    for payer in ["ann", "bob"] { write_report(payer, payer, shared_dinner) }
    scene()
  })
}

test "a duplicate has the same facts in the statement and in the JSON" with scenarios {
  with_one_dinner_twice(() => {
    expect run_command("wary ann bob").stdout.lines().filter(row => row.contains("8.1")) == [
      "    (meals) 48.00: awaiting evidence [8.1]",
      "      [8.1] bob also claims 48.00 for this meal: needs approval by manager",
      "    (meals) 48.00: awaiting evidence [8.1]",
      "      [8.1] ann also claims 48.00 for this meal: needs approval by manager",
    ]
    output = json.parse(run_command("--json wary ann bob").stdout)
    line = output.root().item(0).at("receipts").item(0).at("lines").item(0)
    expect line.at("findings").decode<json.Tree>() == json.decode<json.Tree>(
      `[{"kind": "duplicate", "clause": "8.1", "approver": "manager",`
        + `"also_claimed_by": "bob", "amount": 48.00}]`
    )
  })
}

test "a later copy takes back the first one's pay, until it's withdrawn" with scenarios {
  (first, second) = each(("ann", "bob"), ("bob", "ann"))
  with_one_dinner_twice(() => {
    expect headings(run_command("--books books --new --pay one wary {first}"))
      == ["{first}: pay 48.00, owes 0.00"]
    expect headings(run_command("--books books --pay two wary {second}"))
      == ["{first}: pay 0.00, owes 48.00", "{second}: pay 0.00, owes 0.00"].sorted()

    write_report(second, second, withdrawal(shared_dinner))
    last = run_command("--books books --pay three wary {second}")
    expect headings(last) == ["ann: pay 0.00, owes 0.00", "bob: pay 0.00, owes 0.00"]
    expect last.stdout.contains(
      "{first}: pay 0.00, owes 0.00\n"
        + "  1 2026-11-02 Cafe 48.00: 48.00 allowed, 0.00 refused, 0.00 pending, 0.00 allowed before"
    )
  })
}

test "adding duplicates to the policy needs --rejudge if both copies were paid" with scenarios {
  with_one_dinner_twice(() => {
    expect headings(run_command("--books books --new --pay one policy ann bob"))
      == ["ann: pay 48.00, owes 0.00", "bob: pay 48.00, owes 0.00"]
    expect run_command("--books books --pay two wary") == exit_with(
      1,
      "the policy would allow 0.00 of ann's receipt 1, which was allowed 48.00 (--rejudge accepts that)",
    )
    expect headings(run_command("--books books --pay two --rejudge wary"))
      == ["ann: pay 0.00, owes 48.00", "bob: pay 0.00, owes 48.00"]
  })
}

// --- Missing and damaged books ---

test "damaged or missing books are never taken for empty ones" with scenarios {
  pay = each("", "--pay two")
  whole = bobs_books()
  cut = whole[..each(0, whole.size / 2)]
  with_examples(() => {
    expect run_command("--books books {pay} policy ann")
      == exit_with(2, `"books": no such file or folder (--new starts empty books)`)
    expect read_file("books") is none
    write_file("books", cut)
    result = run_command("--books books {pay} policy ann")
    expect result.exit_code == 1 and result.stderr.contains("books: the books are damaged")
    expect read_file("books") == cut
  })
}

// Ann is paid for her lunch, and then a text in the books is replaced.
fn with_altered_books(from: Str, to: Str, scene: fn()) {
  with_examples(() => {
    write_report("lunch", "ann", bought("meals", 20, id: "A1"))
    expect headings(run_command("--books books --new --pay one policy lunch"))
      == ["ann: pay 20.00, owes 0.00"]
    write_file("books", (read_file("books") else "").replace(from, to))
    scene()
  })
}

test "altered books are damaged, even if their figures agree" with scenarios {
  (from, to) =
    each((`"A1"`, `"A3"`), ("Cafe", "Cafg"), ("2026-11-02", "2026-11-03"), (`"one"`, `"six"`))
  pay = each("", "--pay two")
  with_altered_books(from, to, () => {
    before = read_file("books")
    result = run_command("--books books {pay} policy lunch")
    expect result.exit_code == 1 and result.stderr.contains("books: the books are damaged")
    expect result.stdout == "" and read_file("books") == before
  })
}

test "the books' line endings and indentation don't matter" with scenarios {
  (from, to) = each(("\n", "\r\n"), ("  ", "\t"), ("\n", ""))
  with_altered_books(from, to, () => {
    expect headings(run_command("--books books --pay two policy lunch"))
      == ["ann: pay 0.00, owes 0.00"]
  })
}

test "nor does the order of the books' fields, or how an amount is written" with scenarios {
  with_altered_books("20.00", "20.0", () => {
    var sorted = ""
    json.parse(read_file("books") else "").root().write_sorted_json(edit sorted)
    expect sorted.starts_with(`{"accounts":[{"employee":"ann","owes":0.00,"paid":20.0,`)
    write_file("books", sorted)
    expect headings(run_command("--books books --pay two policy lunch"))
      == ["ann: pay 0.00, owes 0.00"]
  })
}

// --- Runs at the same time ---

test "two runs at once come out as one after the other" with scenarios {
  name = each("two", "three")
  with_books(
    () => check_concurrent(
      "--books books --pay two policy ann",
      "--books books --pay {name} policy ann",
    )
  )
}

test "of several runs that start together, just one pays for a report" with scenarios {
  (books, exit_codes) = each(("books", [0, 0, 0]), ("other --new", [0, 2, 2]))
  with_books(() => simulate(only: [], () => {
    results =
      tasks.map(["a", "b", "c"], name => run_command("--books {books} --pay {name} policy ann"))
    expect results.map(result => result.exit_code).sorted() == exit_codes
    expect results.count(
      result => result.exit_code == 0 and result.stdout.contains("ann: pay 120.00")
    ) == 1
  }))
}

// --- Lost output, crashes and failing disks ---

test "a run whose output is lost isn't recorded" with scenarios {
  with_books(() => {
    process = start_command(
      "--books {each("books", "other --new")} --pay two policy ann",
      has_piped_output: true,
    )
    process.close_output()
    expect process.wait_for_exit(10s) == 3
    expect read_file("books") == bobs_books() and read_file("other") is none
  })
}

test "a run whose books can't be written prints no payment" with scenarios {
  with_books(() => {
    main_host().edit_disk(disk => disk.free_bytes = 100)
    result = run_command("--books {each("books", "nowhere/books --new")} --pay two policy ann")
    expect result.exit_code == 3 and result.stdout == ""
    expect read_file("books") == bobs_books()
  })
}

test "a kill, a power cut or a failing disk leaves a run whole or absent" with scenarios {
  books = each("books", "other --new")
  with_books(() => check_all_or_nothing("--books {books} --pay two policy ann"))
}

// Ann's report is in the books if the run exited with 0, and otherwise they're as they were.
fn expect_books_to_agree(result: CommandResult, file: Str) {
  if result.exit_code == 0 {
    expect result.stdout.starts_with("ann: pay 120.00")
    expect Books.from_json(read_file(file) else "").runs.last()?.name == "two"
  } else {
    expect result.exit_code is 2 | 3
    expect read_file("books") == bobs_books() and read_file("other") is none
  }
}

test "whichever write or sync fails, a run is in the books just if it exits with 0" with scenarios {
  (file, new) = each(("books", ""), ("other", "--new"))
  failing = each(0..16)
  with_books(() => {
    main_host().edit_disk(disk => disk.failing_changes = [failing])
    expect_books_to_agree(run_command("--books {file} {new} --pay two policy ann"), file)
  })
}

test "if the disk fails again as a run is taken back, the run says so" with scenarios {
  (file, new) = each(("books", ""), ("other", "--new"))
  with_books(() => {
    result = simulate(
      only: [:error, :cut_short],
      () => run_command("--books {file} {new} --pay two policy ann"),
    )
    if result.stderr.contains("don't pay this run, and look whether the books have recorded it") {
      expect result.exit_code == 3
    } else {
      expect_books_to_agree(result, file)
    }
  })
}
