// These tests run the real main on a simulated machine. They're about how it reads a sheet, refuses
// one and warns of open books. Those of what it reports are in reports/.
import server/scenarios { CommandResult, run_command }
import ./reports/sheets {
  kitchen_before_transfer, kitchen_sheet, one_unused_gift, report_for, roof_and_kitchen, under_cost,
  with_final_replies,
}

const kitchen_report: [u8] = embed "../examples/kitchen.txt"

fn with_tool(scene: fn()) { scenarios.run(main, autostart: false, scene) }

fn refused(exit_code: u8, message: Str) -> CommandResult {
  CommandResult { exit_code, stderr: "reclaim: {message}\n" }
}

test "the example is settled, from a file or from standard input" with scenarios {
  with_tool(() => {
    expected = CommandResult { stdout: kitchen_report.utf8_lossy() }
    scenarios.write_file("kitchen.csv", kitchen_sheet)
    expect run_command("kitchen.csv") == expected
    expect run_command("", input: kitchen_sheet.utf8_lossy()) == expected
  })
}

test "a sheet that a spreadsheet saved is settled" with scenarios {
  rows = [
    `"# Saved from a spreadsheet, with padding",,,,`,
    "Purpose,kitchen,Cancelled,,",
    "Wording,card,kitchen,Ask,",
    ",,,,",
    `Gift,G1,"Lee, Ann",100,card`,
    "Gift, G2 , Bo ,100.0,card",
    "Gift,G3,,100.00,card",
    "Bill,kitchen,100,,",
    `Reply,"Lee, Ann",,Refund,`,
  ]
  stdout = """
    Gifts
    Gift   Donor        Amount   Spent  Returned  Transferred    Held
    G1     Lee, Ann     100.00   33.34     66.66         0.00    0.00
    G2     Bo           100.00   33.33      0.00         0.00   66.67
    G3     (anonymous)  100.00   33.33      0.00         0.00   66.67
    Total               300.00  100.00     66.66         0.00  133.34

    Refunds
    Gift  Donor     Amount  Status
    G1    Lee, Ann   66.66  to pay

    Transfers: none

    Waiting for a decision
    Gift  Donor        Amount  Why
    G2    Bo            66.67  the donor hasn't replied
    G3    (anonymous)   66.67  the donor isn't known

    Pledges: none

    Purposes
    Purpose      Cost   Bills  Paid by gifts  Transfers in  Shortfall  Surplus
    kitchen  canceled  100.00         100.00          0.00       0.00     0.00

    """
  with_tool(() => {
    scenarios.write_file("appeal.csv", "\u{feff}{rows.join("\r\n")}\r\n")
    expect run_command("appeal.csv") == CommandResult { stdout }
  })
}

test "a sheet that can't be read" with scenarios {
  with_tool(() => {
    expect run_command("x") == refused(2, `"x": no such file or folder`)
    scenarios.write_file("latin.csv", [u8(0xe9)])
    expect run_command("latin.csv")
      == refused(2, `the sheet isn't UTF-8, so save it as "CSV UTF-8"`)
  })
}

test "a mistake is reported with its line, and nothing is settled" with scenarios {
  with_tool(() => {
    sheet = kitchen_before_transfer()
    expect run_command("", input: sheet + "bill,roof\n")
      == refused(1, "line 35: expected bill,PURPOSE,AMOUNT[,DATE]")
    expect run_command("", input: sheet + "reply,Cyd,,refund\n")
      == refused(1, `line 35: there's no gift from "Cyd"`)
    expect run_command("", input: sheet + "bill,kitchen,1000,2026-06-30\n") == refused(
      1,
      "line 30: this gift's refund now comes to 500.00. Put back the entries that it was paid on, "
        + "or settle the difference with the donor and correct this amount",
    )
  })
}

test "a missing date and a second closing day are reported with their lines" with scenarios {
  with_tool(() => {
    sheet = "purpose,roof,1000\nwording,slate,roof,ask\ngift,G1,Ann,1200,slate,2026-03-01\n"
    expect run_command("", input: sheet + "bill,roof,400\nclosed,2026-06-30\n")
      == refused(1, "line 4: the books are closed, so every gift and bill needs a date")
    expect run_command("", input: sheet + "closed,2026-06-30\nclosed,2026-06-30\n")
      == refused(1, "line 5: the books have been closed already, on 2026-06-30")
  })
}

test "a gift after the last day, and a final row too soon, are reported with their lines"
    with scenarios {
  with_tool(() => {
    expect run_command("", input: under_cost.replace("finished,2027-03-31", "finished,2027-03-30"))
      == refused(1, "line 15: this is dated after the appeal was finished, on 2027-03-30")
    expect run_command("", input: under_cost.replace("finished,2027-03-31\n", ""))
      == refused(1, "line 18: the appeal isn't finished, so there's no final account yet")
    expect run_command("", input: under_cost.replace("closed,2026-06-30", ""))
      == refused(1, "line 16: the books have to be closed before the appeal is finished")
  })
}

test "a top-up's mistake is reported on its line" with scenarios {
  start = roof_and_kitchen
  gift = "gift,G1,Ann,500,card\n"
  with_tool(() => {
    expect run_command("", input: start + gift + "reply,Ann,,topup,roof\n")
      == refused(1, "line 7: a top-up has to name its gift")
    expect run_command("", input: start + "reply,Ann,G1,topup,general\n" + gift)
      == refused(1, `line 6: "general" is a fund, so it has no shortfall to top up`)
    expect run_command("", input: start + gift + "reply,Ann,G1,topup,roof,100\n") == refused(
      1,
      "line 7: expected reply,DONOR,[GIFT],refund|transfer|split|topup[,PURPOSE[,AMOUNT]]",
    )
  })
}

const ramp_and_kitchen = """
    purpose,ramp,1500
    purpose,kitchen,canceled
    purpose,general,fund
    wording,rail,ramp,ask
    wording,card,kitchen,ask
    wording,supper,kitchen,transfer,general

    """

test "a reply that would undo a recorded transfer is refused" with scenarios {
  (reply, now) = each(
    ("refund", "this gift now has no transfer"),
    ("split,general,400", "this gift's transfer is now 400.00 to general"),
  )
  sheet = ramp_and_kitchen + """
    gift,G1,Cy,600,card,2026-03-01
    gift,G2,Di,400,supper,2026-03-01
    bill,kitchen,250,2026-04-01
    pledge,Ed,1500,rail
    reply,Cy,G1,{reply}
    transferred,G1,400,ramp
    closed,2026-06-30

    """
  with_tool(() => {
    expect run_command("", input: sheet) == refused(
      1,
      "line 12: {now}. A transfer that has been made is final, so put back the entries that it "
        + "was made on, or correct this row if it's wrong",
    )
  })
}

test "a recorded final transfer can't be undone" with scenarios {
  sheet = with_final_replies.replace("final,reply,Bo,G2,transfer,roof\n", "")
  with_tool(() => {
    expect run_command("", input: sheet) == refused(
      1,
      "line 19: this gift now has no transfer. A transfer that has been made is final, so put back "
        + "the entries that it was made on, or correct this row if it's wrong",
    )
  })
}

const warning = "reclaim: warning: the books aren't closed, so a new gift or bill can change the "
  + "shares. Add a row such as closed,2026-06-30 before you pay or move anything more\n"

test "a transfer from open books is listed as made, with a warning" with scenarios {
  sheet = ramp_and_kitchen + """
    gift,G1,Cy,600,card
    gift,G2,Di,400,supper
    bill,kitchen,250
    pledge,Ed,1500,rail
    reply,Cy,G1,split,ramp,400
    transferred,G1,400,ramp

    """
  stdout = """
    Gifts
    Gift   Donor    Amount   Spent  Returned  Transferred  Held
    G1     Cy       600.00  150.00     50.00       400.00  0.00
    G2     Di       400.00  100.00      0.00       300.00  0.00
    Total         1,000.00  250.00     50.00       700.00  0.00

    Refunds
    Gift  Donor  Amount  Status
    G1    Cy      50.00  to pay

    Transfers
    Gift  Donor  Amount  To       Status   Why
    G1    Cy     400.00  ramp     made     the donor allows it
    G2    Di     300.00  general  to make  the wording says so, whatever the donor replies

    Waiting for a decision: none

    Pledges
    Donor  Wording   Pledged  Released  Still due
    Ed     rail     1,500.00    400.00   1,100.00

    Purposes
    Purpose        Cost   Bills  Paid by gifts  Transfers in  Shortfall  Surplus
    ramp       1,500.00    0.00           0.00        400.00       0.00     0.00
    kitchen    canceled  250.00         250.00          0.00       0.00     0.00
    general  other fund    0.00           0.00        300.00       0.00     0.00

    """
  with_tool(() => {
    expect run_command("", input: sheet) == CommandResult { stdout, stderr: warning }
  })
}

test "there's a warning only if something has been paid or moved, and the books are open"
    with scenarios {
  (rows, stderr): (Str, Str) = each(
    ("", ""),
    ("refunded,G1,50", warning),
    ("transferred,G1,400,general", warning),
    ("refunded,G1,50\ntransferred,G1,400,general", warning),
    ("refunded,G1,50\ntransferred,G1,400,general\nclosed,2026-06-30", ""),
  )
  sheet = one_unused_gift + "reply,Cy,,split,general,400\n{rows}"
  with_tool(() => {
    expect run_command("", input: sheet) == CommandResult { stdout: report_for(sheet), stderr }
  })
}
