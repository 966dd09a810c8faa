#!/usr/bin/env python3
# Runs the demo on real folders, for what the fake disk can't show: pipes, links, and real sizes.
import datetime
import json
import os
import pathlib
import random
import subprocess
import tempfile

LONG_STAY = '{"issued":"2020-01-15","stays":[{"admitted":"2024-01-01","discharged":"2024-04-01"}]}'
WAIVED = (
    "Waived. The confinement from 2024-01-01 reached 90 days on 2024-03-30, and has 91 in all."
    " Withdrawals are free from 2024-03-31 through 2024-06-30."
)


def day(number):
    return str(datetime.date(2024, 1, 1) + datetime.timedelta(number))


def register(program, folder, as_of="2026-01-01"):
    run = subprocess.run([program, folder, "--as-of", as_of], capture_output=True, timeout=60)
    return run.returncode, run.stdout.decode().splitlines()


def odd_files_hold_up_no_claim(program, folder):
    (folder.parent / "outside.json").write_text(LONG_STAY)
    (folder / "dangling").symlink_to("nowhere")
    (folder / "deep").write_text("[" * 1_000_000)
    (folder / "link_in").symlink_to("z.json")
    (folder / "link_out").symlink_to("../outside.json")
    os.mkfifo(folder / "pipe")
    (folder / "utf16").write_text(LONG_STAY, encoding="utf-16")
    (folder / "z.json").write_text(LONG_STAY)

    unreadable = "Not decided. The file can't be read:"
    invalid = "Not decided. The record isn't valid:"
    found = register(program, folder)
    assert found == (1, [
        f'dangling: {unreadable} "dangling": no such file or folder',
        f"deep: {invalid} must be JSON, but ends too soon",
        f"link_in: {WAIVED}",
        f'link_out: {unreadable} "link_out": access is denied',
        f"""pipe: {unreadable} "pipe": it's a pipe, a socket or a device that can't be used here""",
        f"utf16: {invalid} must be JSON in UTF-8",
        f"z.json: {WAIVED}",
    ]), found


# The file is sparse, so it takes no room on the disk.
def a_file_larger_than_memory_holds_up_no_claim(program, folder):
    (folder / "a.json").write_text(LONG_STAY)
    with open(folder / "backup.tar", "wb") as backup:
        backup.truncate(1 << 40)
    (folder / "z.json").write_text(LONG_STAY)

    found = register(program, folder)
    assert found == (1, [
        f"a.json: {WAIVED}",
        """backup.tar: Not decided. The file can't be read: "backup.tar": it's too large""",
        f"z.json: {WAIVED}",
    ]), found


def a_large_folder_is_decided_in_order(program, folder):
    names = [f"{number}.json" for number in range(20_000)]
    for name in reversed(names):
        (folder / name).write_text(LONG_STAY)

    assert register(program, folder) == (0, [f"{name}: {WAIVED}" for name in sorted(names)])


# The owner is in on every other day, and the latest stay is listed first.
def a_long_record_counts_no_gap(program, folder):
    stays = [{"admitted": day(2 * n), "discharged": day(2 * n + 1)} for n in range(200_000)]
    stays.append({"admitted": day(400_000)})
    (folder / "a.json").write_text(json.dumps({"issued": "2020-01-15", "stays": stays[::-1]}))

    found = register(program, folder, as_of=day(400_005))
    reason = f"The confinement from 2024-01-01 reached 90 days on {day(178)}, and has 200005 in all."
    free = f"Withdrawals are free from {day(179)} with no end yet."
    assert found == (0, [f"a.json: Waived. {reason} {free}"]), found


# After qualifying, the owner is back every 112 days for four stays of up to three days, so 94 days
# in each 112 are free. The largest charge falls on the first and last of those, and of the others.
def a_long_record_answers_every_withdrawal(program, folder):
    stays = [{"admitted": day(0), "discharged": day(90)}]
    stays += [{"admitted": day(112 * (n // 4)), "discharged": day(112 * (n // 4) + n % 4)}
              for n in range(4, 100_004)]
    days = [112 * (n // 4) + [0, 93, 94, 111][n % 4] for n in range(4, 100_004)]
    withdrawals = [{"date": day(number), "charge_cents": 10**10} for number in days]
    random.Random(1).shuffle(stays)
    random.Random(2).shuffle(withdrawals)
    record = {"issued": "2020-01-15", "stays": stays, "withdrawals": withdrawals}
    (folder / "a.json").write_text(json.dumps(record))

    code, (entry, *answers) = register(program, folder, as_of="9999-12-31")
    periods = [f"from {day(90)} through {day(205)}"]
    periods += [f"from {day(112 * n)} through {day(112 * n + 93)}" for n in range(2, 25_001)]
    half = "$5,000,000,000,000.00"
    assert code == 0
    assert entry == (
        f"a.json: Waived. The confinement from 2024-01-01 reached 90 days on {day(89)}, and has"
        f" 75090 in all. Withdrawals are free {', and '.join(periods)}."
        f" Charges: {half} waived, {half} due, $0.00 pending."
    ), entry[:200] + entry[-200:]
    for answer, number in zip(answers, days, strict=True):
        if number % 112 <= 93:
            ruling = "waived for the confinement from 2024-01-01"
        else:
            ruling = f"due. The last free day was {day(number // 112 * 112 + 93)}"
        assert answer == f"  The charge of $100,000,000.00 on {day(number)} is {ruling}.", answer


# Every other year, the owner is certified 25 times on March 1, at 0 to 24 months. A charge falls on
# the last free day after that, and on the next day.
def a_long_record_has_every_renewal(program, folder):
    years = range(2000, 9999, 2)
    renewals = [{"certified": f"{year}-03-01", "life_expectancy_months": months}
                for year in years for months in range(25)]
    random.Random(3).shuffle(renewals)
    certification = {"diagnosed": "1999-01-01", "life_expectancy_months": 18, "renewals": renewals}
    withdrawals = [{"date": f"{year + 1}-{march_day}", "charge_cents": 100}
                   for year in years for march_day in ["03-01", "03-02"]]
    record = {"issued": "1990-01-15", "certification": certification, "withdrawals": withdrawals}
    (folder / "a.json").write_text(json.dumps(record))

    code, (entry, *answers) = register(program, folder, as_of="9999-12-31")
    short = ["0 months", "1 month"] + [f"{months} months" for months in range(2, 13)]
    reasons = [f"The renewal on {year}-03-01 gives a life expectancy of {months}."
               for year in years for months in short]
    periods = [f"from {year}-03-01 through {year + 1}-03-01" for year in years]
    assert code == 0
    assert entry == (
        f"a.json: Waived. {' '.join(reasons)} Withdrawals are free {', and '.join(periods)}."
        " Charges: $4,000.00 waived, $4,000.00 due, $0.00 pending."
    ), entry[:200] + entry[-200:]
    for year, waived, due in zip(years, answers[::2], answers[1::2], strict=True):
        charge = f"  The charge of $1.00 on {year + 1}-03"
        assert waived == f"{charge}-01 is waived for the illness diagnosed on 1999-01-01.", waived
        assert due == f"{charge}-02 is due. The last free day was {year + 1}-03-01.", due


with tempfile.TemporaryDirectory() as top:
    built = pathlib.Path(top, "register")
    subprocess.run(["stet", "build", "demo/main.stet", "-o", built], check=True)
    for check in [
        odd_files_hold_up_no_claim,
        a_file_larger_than_memory_holds_up_no_claim,
        a_large_folder_is_decided_in_order,
        a_long_record_counts_no_gap,
        a_long_record_answers_every_withdrawal,
        a_long_record_has_every_renewal,
    ]:
        claims = pathlib.Path(top, check.__name__)
        claims.mkdir()
        check(built, claims)
