#!/usr/bin/env python3
# Runs README.md's first example as it's shown, and then again with a misspelled field.
import os
import re
import subprocess
from pathlib import Path

library = Path(__file__).resolve().parent.parent
section = (library / "README.md").read_text().split("## Billing a family")[1].split("\n## ")[0]
setup, program, commands, printed = re.findall(r"```\w+\n(.*?)```", section, re.DOTALL)


def shell(script, folder):
    environment = {**os.environ, "FEES": str(library)}
    return subprocess.run(
        ["sh", "-ec", script], cwd=folder, env=environment, capture_output=True, text=True
    )


done = shell(setup, ".")
assert done.returncode == 0, done
Path("caller/src/main.stet").write_text(program)
done = shell(commands, "caller")
assert done.returncode == 0 and done.stdout.endswith(printed), done
assert printed.splitlines() == [
    "The parents owe 117.25",
    "City Council owes 97.50",
    "State Childcare Fund owes 85.50",
    "Acme owes 50.00",
]

family = Path("caller/family.json")
family.write_text(family.read_text().replace("funded_hours", "fundedHours"))
for command in ["stet run", '"$PROGRAM" center.json family.json']:
    done = shell(command, "caller")
    assert done.returncode == 1 and done.stdout == "" and "fundedHours" in done.stderr, done
