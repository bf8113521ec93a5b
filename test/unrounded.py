#!/usr/bin/env python3
"""Runs a copy of the built program whose Python module doesn't round its averages."""
import pathlib
import random
import runpy
import subprocess
import sys

sys.dont_write_bytecode = True
from program_copy import PROGRAM, ProgramCopy

SPANS = [(0, 1), (1, 2), (2, 10)]
NO_ROUNDING = "def round(number, places=None):\n    return number\n"


def listed_blocks(program, holes):
    """Returns the rows of --list blocks. Each hole is the oxides of a sample for each of the SPANS."""
    files = {
        "benches.csv": ["bench,crest,floor", "Top,120,110", "Low,110,100"],
        "holes.csv": ["hole,collar,dip,depth", *(f"{name},120,90,10" for name in holes)],
        "samples.csv": [
            "hole,from,to,cao,mgo,sio2",
            *(
                ",".join(map(str, [name, *span, *oxides]))
                for name, samples in holes.items()
                for span, oxides in zip(SPANS, samples, strict=True)
            ),
        ],
    }
    for name, rows in files.items():
        pathlib.Path(name).write_text("\n".join(rows))
    command = [program, *files, "--list", "blocks"]
    return subprocess.run(command, check=True, stdout=subprocess.PIPE, text=True).stdout.splitlines()[1:]


def check_move_from_just_under_a_cut_off(program):
    """The old CaO is 41.9967, which the stand-in rounds up to aggregate."""
    holes = {"A": [(39.99, 1, 5), (41, 1, 5), (45, 1, 5)]}
    rest = "42.00,1.00,5.00,aggregate,44.10,1.00,5.00,10.000,10.000,0.000,0.000,0.000"
    rows = listed_blocks(PROGRAM, holes)
    assert rows == [f"A,Top,unchanged,aggregate,{rest}"], rows
    rows = listed_blocks(program, holes)
    assert rows == [f"A,Top,waste_to_saleable,waste,{rest}"], rows


def check_old_grades_near_every_cut_off(program, module):
    """Each old grade is the module's own for its own average, and each new one is for what's shown."""
    rng, grade, oxides = random.Random(1), module["grade"], module["OXIDES"]
    holes = {}
    for i in range(3000):
        _, *limits = rng.choice(module["CUT_OFFS"])
        holes[f"H{i}"] = [[round(limit + rng.randint(-2, 2) / 100, 2) for limit in limits] for _ in SPANS]

    hidden_by_rounding = set()
    for row, (name, assays) in zip(listed_blocks(program, holes), holes.items(), strict=True):
        samples = [dict(zip(["from", "to", *oxides], [*span, *assay])) for span, assay in zip(SPANS, assays)]
        average = module["bench_averages"](120, samples, [{"name": "Top", "crest": 120, "floor": 110}])["Top"]
        was, shown = grade(**average), [f"{average[oxide]:.2f}" for oxide in oxides]
        cells = row.split(",")
        assert [cells[0], *cells[3:7]] == [name, was, *shown], (row, was, average)
        assert cells[7] == grade(*map(float, cells[8:11])), row
        if was != grade(*map(float, shown)):
            hidden_by_rounding.add(was)
    assert len(hidden_by_rounding) == len(module["CUT_OFFS"]), "rounding has to matter at every cut-off"


def main():
    copy = ProgramCopy()
    copy.end_module_with(NO_ROUNDING)
    check_old_grades_near_every_cut_off(copy.path, runpy.run_path(str(copy.module)))
    check_move_from_just_under_a_cut_off(copy.path)


main()
