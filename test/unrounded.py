#!/usr/bin/env python3
"""Runs a copy of the built program whose Python module doesn't round its averages."""
import os
import pathlib
import shutil
import subprocess

PROGRAM = pathlib.Path(os.environ["PROGRAM"])


def unrounded_copy():
    """Returns the copy of the program, and its module's file."""
    folder = pathlib.Path("unrounded")
    shutil.copytree(f"{PROGRAM}.foreign", folder / f"{PROGRAM.name}.foreign", symlinks=True)
    [module] = folder.rglob("quarry_grades.py")
    shutil.rmtree(module.with_name("__pycache__"), ignore_errors=True)
    with open(module, "a") as file:
        file.write("\n\ndef round(number, places=None):\n    return number\n")
    return shutil.copy(PROGRAM, folder), module


def listed_blocks(program, holes):
    """Returns the rows of --list blocks. Each hole is three samples' oxides, 1, 1 and 8 m long."""
    files = {
        "benches.csv": ["bench,crest,floor", "Top,120,110", "Low,110,100"],
        "holes.csv": ["hole,collar,dip,depth", *(f"{name},120,90,10" for name in holes)],
        "samples.csv": [
            "hole,from,to,cao,mgo,sio2",
            *(
                ",".join(map(str, [name, *span, *oxides]))
                for name, samples in holes.items()
                for span, oxides in zip([(0, 1), (1, 2), (2, 10)], samples, strict=True)
            ),
        ],
    }
    for name, rows in files.items():
        pathlib.Path(name).write_text("\n".join(rows))
    command = [program, *files, "--list", "blocks"]
    return subprocess.run(command, check=True, stdout=subprocess.PIPE, text=True).stdout.splitlines()[1:]


def check_move_from_just_under_a_cut_off(program):
    """The old CaO is 41.9967, which the stand-in rounds up to aggregate."""
    holes = {"A": [(39.99, 1, 5), (41, 1, 5), (45, 1, 5)]}
    rest = "42.00,1.00,5.00,aggregate,44.10,1.00,5.00,10.000,10.000,0.000,0.000,0.000"
    rows = listed_blocks(PROGRAM, holes)
    assert rows == [f"A,Top,unchanged,aggregate,{rest}"], rows
    rows = listed_blocks(program, holes)
    assert rows == [f"A,Top,waste_to_saleable,waste,{rest}"], rows


def main():
    program, _ = unrounded_copy()
    check_move_from_just_under_a_cut_off(program)


main()
