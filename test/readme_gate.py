#!/usr/bin/env python3
"""Runs README.md's script for the gate on the built program."""
import subprocess
from pathlib import Path

README = (Path(__file__).parent.parent / "README.md").read_text(encoding="utf-8")
SCRIPT = README.split("```sh\n")[1].split("```")[0]

# A round adds the boots that its plan asks for. They take 1s before the patch, and $1 after it.
COMMANDS = """
after=$1
verdicts() { echo look >&2; "$PROGRAM" "$@"; }
run-round() {
  for boot in $(seq "$(sed -n 's/.*same build \\([0-9]*\\) more.*/\\1/p' "$1")"); do
    echo "fork,1,$look-$boot,1,1,1" >> before.csv
    echo "fork,1,$look-$boot,1,1,$after" >> after.csv
  done
}
"""


def exit_code_and_looks(after, after_name="fork"):
    for path, name, mean in (("before.csv", "fork", 1), ("after.csv", after_name, after)):
        rows = [f"{name},1,{boot},1,1,{mean * error}\n" for boot, error in enumerate((0.99, 1.01))]
        Path(path).write_text("benchmark,build,boot,run,iteration,seconds\n" + "".join(rows))
    command = ["bash", "-ec", COMMANDS + SCRIPT, "bash", str(after)]
    result = subprocess.run(command, stderr=subprocess.PIPE, text=True)
    return result.returncode, result.stderr.splitlines().count("look")


assert exit_code_and_looks(1.0) == (0, 2)
assert exit_code_and_looks(1.1) == (1, 2)
assert exit_code_and_looks(1.02) == (4, 3)
assert exit_code_and_looks(1.0, after_name="exec") == (4, 1)
assert exit_code_and_looks(0.0) == (2, 1)
