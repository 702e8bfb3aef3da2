"""Writes a watchmaker's tolerance study, which is the load that the program is tuned for.

    python3 bench/study.py tmp/repeater tmp/study
    PROGRAM=tmp/repeater sh tmp/study/load.sh > /dev/null

It has 200 fully measured movements. Each is swept, half of them with --all, and three of each
sweep's replays are given to chime.
"""
import os
import random
import subprocess
import sys

DEPTHS = {
    "hour": [7.5 + 5 * step for step in range(12)],
    "quarter": [2, 9, 16.5, 24],
    "minute": [2 + 4 * (step % 15) for step in range(60)],
}
TEETH = {
    "hour": range(5, 61, 5),
    "quarter": [4, 6.5, 11.5, 14, 19, 21.5],
    "minute": range(4, 57, 4),
}


def movement(rng, is_worn):
    def measured(drawn, error):
        return " ".join(f"{angle + rng.uniform(-error, error):.4f}" for angle in drawn)

    def part(heading, *lines):
        return "\n".join([f"[{heading}]", *lines, f"play {rng.uniform(0.02, 0.1):.4f}\n"])

    depths = {unit: list(steps) for unit, steps in DEPTHS.items()}
    if is_worn:
        unit, step = rng.choice([(unit, step) for unit in depths for step in range(len(depths[unit]))])
        depths[unit][step] += 2.5

    parts = [part("slide", "travel 65"), "[governor]\nspeed 10\n"]
    for unit, fall in zip(depths, rng.sample(range(30, 61), 3)):
        parts.append(part(
            f"{unit}-cam",
            f"depths {measured(depths[unit], 0.3)}",
            f"edges {measured([0] * len(depths[unit]), 0.05)}",
            f"offset {measured([0], 0.05)}",
        ))
        parts.append(part(f"{unit}-rack", f"teeth {measured(TEETH[unit], 0.08)}", f"fall {fall}"))

    return "\n".join(parts + [part("low-hammer"), part("high-hammer")])


def main(program, folder):
    os.makedirs(folder, exist_ok=True)
    rng = random.Random(1)
    commands = []
    for number in range(200):
        path = f"{folder}/{number}.txt"
        with open(path, "w") as file:
            file.write(movement(rng, is_worn=number % 4 == 0))

        sweep = ["sweep", path] + (["--all"] if number % 8 < 4 else [])
        report = subprocess.run([program, *sweep], capture_output=True, text=True).stdout
        replays = [line.split("Replay: ")[1] for line in report.splitlines() if "Replay: " in line]
        commands.append(" ".join(sweep))
        commands += [f"chime {path} {replay}" for replay in rng.sample(replays, 3)]

    with open(f"{folder}/load.sh", "w") as file:
        file.writelines(f'"$PROGRAM" {command}\n' for command in commands)
        file.write("exit 0\n")


main(*sys.argv[1:])
