// These tests run the real main on a simulated machine.
import server/scenarios { CommandResult, run_command }

const mold = `{"type":"mold","id":"M","rated_life":1000,"costs":{"青葉":1000}}`

const part =
  `{"type":"part","id":"A","customer":"青葉","base_price":12.5,"forecast":100,"molds":["M"]}`

const shipment = `{"type":"ship","id":"S","part":"A","quantity":120}`

fn with_tool(scene: fn()) {
  scenarios.run(
    main,
    autostart: false,
    files: [("journal", "{mold}\r\n\r\n{part}\r\n{shipment}")],
    scene,
  )
}

// Expects the command to name the journal's last line and its problem, and to print no results.
fn expect_refused(journal_lines: [Text], problem: Str) {
  with_tool(() => {
    expect run_command("", input: journal_lines.join("\n"))
      == CommandResult { exit_code: 1, stderr: "trueup: line {journal_lines.size}: {problem}\n" }
  })
}

test "a journal's results are written as JSON" with scenarios {
  expected = `{"entries":[`
    + `{"line":3,"outcome":{"postings":[],"prices":[{"part":"A","now":22.50}]}},`
    + `{"line":4,"outcome":{"postings":[{"mold":"M","customer":"青葉","amounts":`
    + `{"surcharge":1200,"lump_sum":0,"payment":0,"true_up":0,`
    + `"refund":200,"reject_credit":0,"already_refunded":0}}],`
    + `"prices":[{"part":"A","was":22.50,"now":12.50}]}}],`
    + `"statement":{"accounts":[{"mold":"M","customer":"青葉","status":"recovered","cost":1000,`
    + `"surcharges":1200,"lump_sums":0,"payments":0,"true_ups":0,`
    + `"refunds":200,"owed":0,"surcharge_each":0.00,"expected_true_up":0}],`
    + `"molds":[{"mold":"M","rated_life":1000,"pressed":120,"maker_paid":0}],`
    + `"parts":[{"part":"A","customer":"青葉","forecast":100,"good":120,"unit_price":12.50}]}}`
  with_tool(() => {
    expect run_command("journal --json") == CommandResult { stdout: "{expected}\n" }
  })
}

test "a replacement is reported with all its payers, even if it moves no price" with scenarios {
  journal_lines: List<Text> = [
    `{"type":"mold","id":"M","rated_life":1000,"costs":{"青葉":0,"北":0}}`,
    part,
    `{"type":"part","id":"K","customer":"北","base_price":1,"forecast":200,"molds":["M"]}`,
    `{"type":"scrap","part":"A","quantity":1000}`,
    `{"type":"replace","mold":"M","cost":3000}`,
    `{"type":"replace","mold":"M","cost":4000}`,
  ]
  expected = """
    Replacements
    line  mold  why                                                       who pays
       5  M     it gave its rated life                                    青葉 1,000; 北 2,000; the maker 0
       6  M     it wore out early, and was rated to outlast the forecast  the maker 4,000
    """
  with_tool(() => {
    result = run_command("", input: journal_lines.join("\n"))
    expect result.stdout.cut_text("\n\n").0 == expected
  })
}

test "caps, payments and true-ups are written as JSON" with scenarios {
  journal_lines: List<Text> = [
    mold,
    part,
    `{"type":"cap","mold":"M","customer":"青葉","per_piece":0}`,
    `{"type":"payment","id":"P","mold":"M","customer":"青葉","amount":300}`,
    shipment,
    `{"type":"cost","mold":"M","customer":"青葉","cost":1050}`,
  ]
  with_tool(() => {
    output = run_command("--json", input: journal_lines.join("\n")).stdout
    expect output.contains(`"lump_sum":0,"payment":300,"true_up":0,`)
    expect output.contains(`"lump_sum":0,"payment":0,"true_up":700,`)
    expect output.contains(`"lump_sums":0,"payments":300,"true_ups":700,"refunds":0,"owed":50,`)
    expect output.contains(`"cap":0.00,"expected_true_up":50}`)
  })
}

test "a cap, a payment or a true-up alone brings their columns into the report" with scenarios {
  cap = `{"type":"cap","mold":"M","customer":"青葉","per_piece":2.5}`
  lift = `{"type":"cap","mold":"M","customer":"青葉"}`
  payment = `{"type":"payment","id":"P","mold":"M","customer":"青葉"}`
  (later, figures) = each(
    ("{cap}", "recovering 1,000 0 0 0 0 0 1,000 2.50 2.50 750"),
    ("{payment}", "recovered 1,000 0 0 1,000 0 0 0 0.00 none 0"),
    ("{cap}\n{shipment}\n{lift}", "recovered 1,000 300 0 0 700 0 0 0.00 none 0"),
  )
  with_tool(() => {
    output = run_command("", input: "{mold}\n{part}\n{later}").stdout
    headings = "lump sums payments true-ups refunds owed per piece cap expected true-up"
    expect output.words().list().join(" ").contains("{headings} 青葉 M {figures} Molds")
  })
}

test "a rounding line moves prices to whole yen, and back" with scenarios {
  journal_lines: List<Text> = [
    mold,
    part,
    `{"type":"forecast","part":"A","total":300}`,
    `{"type":"rounding","customer":"青葉","to":"yen"}`,
    `{"type":"rounding","customer":"青葉","to":"sen"}`,
  ]
  expected = `{"line":4,"outcome":{"postings":[],"prices":[{"part":"A","was":15.84,"now":16.50}]}},`
    + `{"line":5,"outcome":{"postings":[],"prices":[{"part":"A","was":16.50,"now":15.84}]}}`
  with_tool(() => {
    expect run_command("--json", input: journal_lines.join("\n")).stdout.contains(expected)
  })
}

test "a bad line is named, and nothing is printed" with scenarios {
  (line, problem) = each(
    (shipment, "shipment S is already recorded"),
    (`{"type":"reject","shipment":"S","quantity":121}`, "shipment S has only 120 left to reject"),
    (`{"type":"reject","shipment":"S","quantity":-1}`, `"quantity": must be 0 to 999999999999999`),
    (`{"type":"discontinue","part":"\u001b"}`, `there's no part \x1b`),
    (
      `{"type":"redesign","part":"A","molds":[],"price":1}`,
      "the name at column 42 isn't allowed here. Did you mean base_price?",
    ),
    (
      `{"type":"part","id":"B","customer":"北","base_price":1,"forecast":1,"molds":["M"]}`,
      "北 has no agreed share of the cost of mold M",
    ),
    (
      `{"type":"scrap","part":"A","quantity":999999999999999}`,
      "an amount, a price or a quantity would be too large",
    ),
    (
      `{"type":"payment","id":"P","mold":"M","customer":"青葉","amount":-1}`,
      `"amount": must be 0 to 9999999999999`,
    ),
    (
      `{"type":"cap","mold":"M","customer":"青葉","per_piece":1.005}`,
      `"per_piece": must have at most 2 digits after the point`,
    ),
    (
      `{"type":"rounding","customer":"梅","to":"yen"}`,
      "梅 has no agreed share of the cost of any mold",
    ),
    (`{"type":"rounding","customer":"青葉"}`, `"to": is needed`),
    (`{"type":"rounding","customer":"青葉","to":"ten"}`, `"to": must be sen or yen`),
    (`{`, "must be JSON, but ends too soon"),
  )
  expect_refused([mold, part, shipment, line], problem)
}

test "a replacement that's too short-lived is refused with the life that it needs" with scenarios {
  line = `{"type":"replace","mold":"M","cost":900,"rated_life":99}`
  problem = "mold M wore out early, so its replacement needs a rated life of at least 100"
  expect_refused([mold, part, line], problem)
}

test "a replacement with no forecast left is refused, naming the mold" with scenarios {
  journal_lines: List<Text> = [
    `{"type":"mold","id":"M","rated_life":200000,"costs":{"Aoba":1000000}}`,
    `{"type":"part","id":"A","customer":"Aoba","base_price":100,"forecast":150000,"molds":["M"]}`,
    `{"type":"ship","id":"S","part":"A","quantity":150000}`,
    `{"type":"replace","mold":"M","cost":900000}`,
  ]
  problem = "mold M has no forecast left to spread a replacement over"
  expect_refused(journal_lines, problem)
}

test "a null amount or cap is refused, naming the line and the field" with scenarios {
  (line, field) = each(
    (`{"type":"payment","id":"P","mold":"M","customer":"青葉","amount":null}`, "amount"),
    (`{"type":"cap","mold":"M","customer":"青葉","per_piece": null}`, "per_piece"),
  )
  expect_refused([mold, part, line], "\"{field}\": is null")
}

test "an id may be null, or the text null" with scenarios {
  journal_lines: List<Text> = [
    mold,
    part,
    `{"type":"scrap","id":null,"part":"A","quantity":5}`,
    `{"type":"payment","id":"null","mold":"M","customer":"青葉"}`,
  ]
  with_tool(() => {
    output = run_command("--json", input: journal_lines.join("\n")).stdout
    expect output.contains(`"payment":1000,`) and output.contains(`"pressed":5,`)
  })
}

test "a repeated line with an id is named, with its type and its id" with scenarios {
  (line, record) = each(
    (`{"type":"reject","id":"X","shipment":"S","quantity":120}`, "reject X"),
    (`{"type":"scrap","id":"X","part":"A","quantity":5}`, "scrap X"),
    (`{"type":"replace","id":"X","mold":"M","cost":0}`, "replace X"),
    (`{"type":"payment","id":"X","mold":"M","customer":"青葉"}`, "payment X"),
  )
  expect_refused([mold, part, shipment, line, line], "{record} is already recorded")
}

test "an empty journal exits with 0, and prints nothing" with scenarios {
  with_tool(() => { expect run_command("", input: "") == CommandResult {} })
}

test "a missing file exits with 2" with scenarios {
  with_tool(() => {
    expect run_command("x")
      == CommandResult { exit_code: 2, stderr: "trueup: \"x\": no such file or folder\n" }
  })
}

test "a wrong option exits with 2, and prints no results" with scenarios {
  with_tool(() => {
    result = run_command("journal --csv")
    expect (result.exit_code, result.stdout) == (2, "")
  })
}
