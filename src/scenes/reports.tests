// What the report and the summary say.
import server/scenarios
import ../main { confirm, invite, staff, with_server }

test "the gaps say what's missing, and what would do in its place" with scenarios {
  with_server(() => {
    ann = invite("ann")
    for name in ["license.pdf", "payslip.pdf"] { _ = ann.upload(name) }
    expect ann.report().int_at("gaps.size") == 2
    expect ann.report().json_at("gaps.0")
      == `{"slot":2,"name":"Right to drive","missing":1,"or_slots":[1]}`
    expect ann.report().json_at("gaps.1")
      == `{"slot":3,"name":"Payslips","missing":1,"or_slots":[]}`

    // The license can no longer shift, so a passport wouldn't help.
    _ = confirm(ann, 1, 1)
    expect ann.report().json_at("gaps.0.or_slots") == "[]"
  })
}

test "the summary lists the gaps, the tidy names and the leftovers" with scenarios {
  with_server(() => {
    ann = invite("ann")
    for name in ["license.pdf", "payslip.pdf", "cat.pdf"] { _ = ann.upload(name) }
    _ = confirm(ann, 2, 3)
    expect staff().get("{ann.path}/summary").body == `
      Loan for ann
      Still missing: 2 files.

      Gaps:
      - Right to drive: 1 of 1 missing ("license" in its name). A file for Identity would also help
      - Payslips: 1 of 2 missing (pdf; "payslip" in its name; at most 1,000 bytes)

      Placed:
      - 01-identity.pdf: sent as "license.pdf", guessed
      - 03-payslips-2.pdf: sent as "payslip.pdf", confirmed

      Leftovers:
      - leftover-3-cat.pdf: sent as "cat.pdf", fits no slot

      `

    for name in ["passport.pdf", "payslip 2.pdf", "payslip 3.pdf"] { _ = ann.upload(name) }
    text = staff().get("{ann.path}/summary").body
    expect text.contains("Every slot is filled, but not all are confirmed.\n\nGaps: none\n")
    expect text.contains(`sent as "payslip 3.pdf", no room in Payslips`)
  })
}

test "the summary downloads as summary.txt, and each gap has all that its slot asks for"
    with scenarios {
  with_server(() => {
    ann = invite(
      "ann",
      `
        [
          {"name":"Scan","types":["pdf","jpg"],"keywords":["scan","copy"],
            "min_bytes":1000,"max_bytes":2000000},
          {"name":"Other"}
        ]
        `,
    )
    summary = ann.client.get("{ann.path}/summary")
    expect summary.header("content-disposition").contains(`filename="summary.txt"`)
    expect summary.body.lines().filter(line => line.starts_with("- ")) == [
      `- Scan: 1 of 1 missing (pdf or jpg; "scan" or "copy" in its name; at least 1,000 bytes; at most 2,000,000 bytes)`,
      "- Other: 1 of 1 missing (any file)",
    ]
  })
}
