"""Bench averages and grades for the limestone quarry.

Lengths are in metres and oxides in percent. A sample is a dict with "from", "to", "cao", "mgo" and
"sio2", and a bench is a dict with "name", "crest" and "floor".
"""

OXIDES = ("cao", "mgo", "sio2")

# The best grade comes first: name, least CaO, most MgO, most SiO2.
CUT_OFFS = [
    ("lime", 53.0, 1.5, 2.0),
    ("cement", 48.0, 3.0, 8.0),
    ("aggregate", 42.0, 8.0, 15.0),
]

SALEABLE = {name for name, *_ in CUT_OFFS}


def grade(cao, mgo, sio2):
    """Returns the best grade whose cut-offs the stone meets.

    >>> grade(54.1, 0.6, 1.2)
    'lime'
    >>> grade(54.1, 0.6, 2.01)
    'cement'
    >>> grade(41.99, 0.6, 1.2)
    'waste'
    """
    for name, least_cao, most_mgo, most_sio2 in CUT_OFFS:
        if cao >= least_cao and mgo <= most_mgo and sio2 <= most_sio2:
            return name
    return "waste"


def bench_averages(collar, samples, benches):
    """Returns one hole's average for each bench that has the midpoint of a sample in it.

    Depth is taken as straight down from the collar, and lost core is read as zero.

    >>> benches = [{"name": "A", "crest": 100, "floor": 90}, {"name": "B", "crest": 90, "floor": 80}]
    >>> samples = [
    ...     {"from": 0, "to": 1, "cao": None, "mgo": None, "sio2": None},
    ...     {"from": 1, "to": 12, "cao": 50.0, "mgo": 2.0, "sio2": 4.0},
    ... ]
    >>> bench_averages(100, samples, benches)
    {'A': {'cao': 25.0, 'mgo': 1.0, 'sio2': 2.0}}
    """
    by_bench = {}
    for sample in samples:
        level = collar - (sample["from"] + sample["to"]) / 2
        for bench in benches:
            if bench["floor"] < level <= bench["crest"]:
                by_bench.setdefault(bench["name"], []).append(sample)
                break

    return {
        name: {oxide: round(sum(s[oxide] or 0 for s in found) / len(found), 2) for oxide in OXIDES}
        for name, found in by_bench.items()
    }
