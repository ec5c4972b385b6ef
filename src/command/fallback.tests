// The option --fallback.
import server/scenarios { CommandResult, run_command }
import ../main { categories_warning, refusal, with_tool, write_rows }

const with_fallback = "grants.csv expenses.csv --fallback"

pub const grants_with_gifts = """
  Sloan,110,10%,direct,,,alcohol,CZI
  CZI,55,10%,direct,,,alcohol,
  Gifts,1000,5%,direct,,,,
  """

const wine_and_pay = "Wine,alcohol,20,Sloan\nPay,salary,200,Sloan"

test "--fallback picks up what the grants leave, whatever the case or spacing of its name"
    with scenarios {
  name = each("Gifts", "GIFTS", "' gifts '", "ｇｉｆｔｓ\u{200e}")
  with_tool(() => {
    write_rows(grants_with_gifts, wine_and_pay)
    stdout = """
      CHARGES
      Expense  Category  Amount  Paid by   Piece  Overhead  Note
      Wine     alcohol    20.00  Gifts     20.00      1.00  forbidden on Sloan (fallback)
      Pay      salary    200.00  Sloan    100.00     10.00
                                 CZI       50.00      5.00  excess from Sloan
                                 Gifts     50.00      2.50  excess from Sloan (fallback)

      Of $220.00 in expenses, $220.00 is funded and $0.00 is unfunded.
      Gifts took $70.00 as the fallback.

      BALANCES
      Grant     Award   Spent  Overhead  Balance  Largest expense  If exempt
      Sloan    110.00  100.00     10.00     0.00             0.00          -
      CZI       55.00   50.00      5.00     0.00             0.00          -
      Gifts  1,000.00   70.00      3.50   926.50           882.38          -

      TO CLOSE AT ZERO
      Sloan: already at zero.
      CZI: already at zero.
      Gifts: spend $882.38 (plus $44.12 overhead).

      """
    expect run_command("{with_fallback} {name}")
      == CommandResult { stdout, stderr: categories_warning }
  })
}

test "without --fallback, a grant that nobody lists picks up nothing" with scenarios {
  with_tool(() => {
    write_rows(grants_with_gifts, wine_and_pay)
    stdout = """
      CHARGES
      Expense  Category  Amount  Paid by    Piece  Overhead  Note
      Wine     alcohol    20.00  UNFUNDED   20.00            forbidden on Sloan
      Pay      salary    200.00  Sloan     100.00     10.00
                                 CZI        50.00      5.00  excess from Sloan
                                 UNFUNDED   50.00            excess from Sloan

      Of $220.00 in expenses, $150.00 is funded and $70.00 is unfunded.

      BALANCES
      Grant     Award   Spent  Overhead   Balance  Largest expense  If exempt
      Sloan    110.00  100.00     10.00      0.00             0.00          -
      CZI       55.00   50.00      5.00      0.00             0.00          -
      Gifts  1,000.00    0.00      0.00  1,000.00           952.38          -

      TO CLOSE AT ZERO
      Sloan: already at zero.
      CZI: already at zero.
      Gifts: spend $952.38 (plus $47.62 overhead).

      """
    expect run_command("grants.csv expenses.csv")
      == CommandResult { stdout, stderr: categories_warning }
  })
}

test "the fallback's own share isn't marked, and each excess that it picks up has a row"
    with scenarios {
  with_tool(() => {
    write_rows(grants_with_gifts, "Pay,salary,500,Sloan 40%; CZI 40%; Gifts 20%")
    stdout = """
      CHARGES
      Expense  Category  Amount  Paid by   Piece  Overhead  Note
      Pay      salary    500.00  Sloan    100.00     10.00
                                 CZI       50.00      5.00
                                 Gifts    100.00      5.00
                                 Gifts    100.00      5.00  excess from Sloan (fallback)
                                 Gifts    150.00      7.50  excess from CZI (fallback)

      Of $500.00 in expenses, $500.00 is funded and $0.00 is unfunded.
      Gifts took $250.00 as the fallback.

      BALANCES
      Grant     Award   Spent  Overhead  Balance  Largest expense  If exempt
      Sloan    110.00  100.00     10.00     0.00             0.00          -
      CZI       55.00   50.00      5.00     0.00             0.00          -
      Gifts  1,000.00  350.00     17.50   632.50           602.38          -

      TO CLOSE AT ZERO
      Sloan: already at zero.
      CZI: already at zero.
      Gifts: spend $602.38 (plus $30.12 overhead).

      """
    expect run_command("{with_fallback} Gifts")
      == CommandResult { stdout, stderr: categories_warning }
  })
}

test "a fallback that's listed as a backup keeps its turn, and isn't marked" with scenarios {
  with_tool(() => {
    write_rows(
      "Sloan,110,10%,direct,,,,Gifts; CZI\nCZI,55,10%,direct,,,,\nGifts,1000,5%,direct,,,,",
      "Pay,salary,140,Sloan",
    )
    stdout = """
      CHARGES
      Expense  Category  Amount  Paid by   Piece  Overhead  Note
      Pay      salary    140.00  Sloan    100.00     10.00
                                 Gifts     40.00      2.00  excess from Sloan

      Of $140.00 in expenses, $140.00 is funded and $0.00 is unfunded.
      Gifts took $0.00 as the fallback.

      BALANCES
      Grant     Award   Spent  Overhead  Balance  Largest expense  If exempt
      Sloan    110.00  100.00     10.00     0.00             0.00          -
      CZI       55.00    0.00      0.00    55.00            50.00          -
      Gifts  1,000.00   40.00      2.00   958.00           912.38          -

      TO CLOSE AT ZERO
      Sloan: already at zero.
      CZI: spend $50.00 (plus $5.00 overhead).
      Gifts: spend $912.38 (plus $45.62 overhead).

      """
    expect run_command("{with_fallback} Gifts") == CommandResult { stdout }
  })
}

test "--fallback works with dates, and its line follows that of --as-of" with scenarios {
  with_tool(() => {
    write_rows(
      "NASA,550,10%,direct,,,,,2026-01-01,2026-06-30\nGeneral Fund,1000,10%,total,,equipment,,,,",
      """
        2026-07-15,Disk,equipment,120,NASA
        2025-12-15,Deposit,services,90,NASA
        2026-10-01,Pay,salary,50,NASA
        """,
      has_dates: true,
    )
    stdout = """
      CHARGES
      Date        Expense  Category   Amount  Paid by        Piece  Overhead  Note
      2025-12-15  Deposit  services    90.00  General Fund   90.00     10.00  before NASA starts (fallback)
      2026-07-15  Disk     equipment  120.00  General Fund  120.00      0.00  after NASA ended (fallback)

      Of $210.00 in expenses, $210.00 is funded and $0.00 is unfunded.
      As of 2026-09-30, leaving out $50.00 in later expenses.
      General Fund took $210.00 as the fallback.

      BALANCES
      Grant            Award   Spent  Overhead  Balance  Largest expense  If exempt  Status
      NASA            550.00    0.00      0.00   550.00           500.00          -  ended 2026-06-30
      General Fund  1,000.00  210.00     10.00   780.00           702.00     780.00  open

      TO CLOSE AT ZERO
      NASA: spend $500.00 (plus $50.00 overhead). Only costs dated up to 2026-06-30 count.
      General Fund: spend $702.00 (plus $78.00 overhead).

      """
    expect run_command("grants.csv expenses.csv --as-of 2026-09-30 --fallback 'general fund'")
      == CommandResult { stdout, stderr: categories_warning }
  })
}

test "the fallback keeps its own period, ban and balance, and any mark is its apostrophe"
    with scenarios {
  with_tool(() => {
    write_rows(
      "Sloan,0,0%,direct,,,,,,\nChildren's Fund,110,10%,direct,,,alcohol,,2026-01-01,",
      """
        2025-12-31,Deposit,venue,10,Sloan
        2026-02-01,Wine,alcohol,20,Sloan
        2026-03-01,Pay,salary,150,Sloan
        """,
      has_dates: true,
    )
    stdout = """
      CHARGES
      Date        Expense  Category  Amount  Paid by           Piece  Overhead  Note
      2025-12-31  Deposit  venue      10.00  UNFUNDED          10.00            excess from Sloan
      2026-02-01  Wine     alcohol    20.00  UNFUNDED          20.00            excess from Sloan
      2026-03-01  Pay      salary    150.00  Children's Fund  100.00     10.00  excess from Sloan (fallback)
                                             UNFUNDED          50.00            excess from Sloan

      Of $180.00 in expenses, $100.00 is funded and $80.00 is unfunded.
      Children's Fund took $100.00 as the fallback.

      BALANCES
      Grant             Award   Spent  Overhead  Balance  Largest expense  If exempt  Status
      Sloan              0.00    0.00      0.00     0.00             0.00          -  open
      Children's Fund  110.00  100.00     10.00     0.00             0.00          -  open

      TO CLOSE AT ZERO
      Sloan: already at zero.
      Children's Fund: already at zero.

      """
    expect run_command("{with_fallback} 'children´s fund'")
      == CommandResult { stdout, stderr: categories_warning }
  })
}

test "--fallback is refused if it isn't a grant's name, before the expenses are read"
    with scenarios {
  name = each("Reserves", "Gift", "UNFUNDED", "Gifts 100%", "Gifts; CZI", "")
  with_tool(() => {
    write_rows(grants_with_gifts, each(wine_and_pay, "broken"))
    expect run_command("{with_fallback} '{name}'")
      == refusal("--fallback: there's no grant called \"{name}\"")
  })
}

test "a second fallback is refused, and doesn't replace the first" with scenarios {
  with_tool(() => {
    write_rows(
      "Sloan,0,0%,direct,,,,\nGifts,50,0%,direct,,,,\nReserve,500,0%,direct,,,,",
      "Pay,salary,100,Sloan",
    )
    expect run_command("{with_fallback} Gifts --fallback Reserve")
      == refusal("--fallback was given twice (see --help)")
  })
}
