#!/usr/bin/env python3
# Callers copy README.md's example, so this runs it in a new project, set up as README.md says.
import pathlib
import subprocess
import tempfile

DENIED = "Denied. The record has no stay and no certification."

package = pathlib.Path.cwd()
readme = (package / "README.md").read_text()
example = readme.split("```stet\n")[1].split("```")[0]
record = readme.split("```json\n")[1].split("```")[0]

with tempfile.TemporaryDirectory() as top:
    project = pathlib.Path(top, "caller")
    subprocess.run(["stet", "new", project, "tool", "empty"], check=True)
    subprocess.run(["stet", "add", package, "acme/waivers"], cwd=project, check=True)
    settings = project / "package.stet"
    limits = "limits src/main.stet\n"
    settings.write_text(
        settings.read_text().replace(limits, limits + "  may read claims\n")
        + "  may use files.read\n"
    )
    (project / "src/main.stet").write_text(example)

    (project / "claims").mkdir()
    for name in ["1.json", "2\n3.json: Waived.\n4", "5.json: Waived. See"]:
        (project / "claims" / name).write_text('{"issued":"2020-01-15"}')
    (project / "claims/6.json").write_text(
        '{"issued":"2020-01-15","withdrawals":[{"date":"2020-02-01","charge_cents":150}]}'
    )
    (project / "claims/7.json").write_text(record)

    run = subprocess.run(
        ["stet", "run", "src/main.stet"], cwd=project, stdout=subprocess.PIPE, check=True
    )
    *lines, entry, answer = run.stdout.decode().splitlines()
    assert lines == [
        f"1.json: {DENIED}",
        rf'"2\n3.json: Waived.\n4": {DENIED}',
        f'"5.json: Waived. See": {DENIED}',
        f"6.json: {DENIED} Charges: $0.00 waived, $1.50 due, $0.00 pending.",
        "  The charge of $1.50 on 2020-02-01 is due. The owner hadn't qualified.",
    ], lines

    # README.md's record has an open stay, so the rest of its line changes from day to day.
    assert entry.startswith("7.json: Waived. The confinement from 2025-01-01 reached 90 days"), entry
    waived = "is waived for the confinement from 2025-01-01."
    assert answer == f"  The charge of $200.00 on 2025-10-15 {waived}", answer
