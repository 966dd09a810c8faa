import server/scenarios { CommandResult, run_command, write_file }

const samples = embed "claims/"

test "the sample claims give the register that README.md shows" with scenarios {
  scenarios.run(main, autostart: false, () => {
    for (name, contents) in samples { write_file("claims/{name}", contents) }
    register = `
      1001-readmitted.json: Waived. The confinement from 2025-01-01 reached 90 days on 2025-09-19, and has 101 in all. Withdrawals are free from 2025-09-20 through 2025-12-30.
      1002-first-year.json: Denied. The confinement from 2025-07-01 began before the first contract year was over.
      1003-terminal.json: Waived. The illness diagnosed on 2026-10-05 has a life expectancy of 9 months. Withdrawals are free from 2026-10-05 through 2027-10-05.
      1004-still-confined.json: Denied. The confinement from 2026-11-01 has 61 of the 90 days needed.
      1005-typo.json: Not decided. The record isn't valid: "stays[0]": has a discharge before its admission
      1006-withdrawals.json: Waived. The confinement from 2024-01-01 reached 90 days on 2024-03-30, and has 105 in all. Withdrawals are free from 2024-03-31 through 2024-07-14. Charges: $1,250.00 waived, $900.05 due, $200.00 pending.
        The charge of $100.00 on 2024-03-30 is due. The owner hadn't qualified.
        The charge of $1,250.00 on 2024-07-14 is waived for the confinement from 2024-01-01.
        The charge of $800.05 on 2024-07-15 is due. The last free day was 2024-07-14.
        The charge of $200.00 on 2027-02-01 is pending.
      1007-renewed.json: Waived. The illness diagnosed on 2024-03-10 has a life expectancy of 9 months. The renewal on 2025-06-01 gives a life expectancy of 6 months. Withdrawals are free from 2024-03-10 through 2025-03-10, and from 2025-06-01 through 2026-06-01. Charges: $1,500.00 waived, $300.00 due, $0.00 pending.
        The charge of $300.00 on 2025-05-31 is due. The last free day was 2025-03-10.
        The charge of $1,500.00 on 2025-09-01 is waived for the illness diagnosed on 2024-03-10.
      `

    expect run_command("claims --as-of 2027-01-01")
      == CommandResult { exit_code: 1, stdout: register + "\n" }
  })
}
