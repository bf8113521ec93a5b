"""The Python side of legacy.stet. It only converts values for the older module, which uses floats."""
from decimal import Decimal

import quarry_grades
from stet import Assay, Grade, Graded


def grades(assays):
    return [None if assay is None else _grade(_oxides(assay)) for assay in assays]


def averages(holes, benches):
    levels = [{"name": b.name, "crest": float(b.crest), "floor": float(b.floor)} for b in benches]
    names = [b.name for b in benches]
    found = [quarry_grades.bench_averages(float(h.collar), _samples(h), levels) for h in holes]
    return [_by_bench(by_name, names) for by_name in found]


def _by_bench(by_name, names):
    """An average that's left over is an error, since its block would pass for an ungraded one."""
    left = dict(by_name.items())
    by_bench = [_graded(left.pop(n)) if n in left else None for n in names]
    if left:
        raise ValueError(f"it returned an average for {next(iter(left))!r}, which is no bench's name")
    return by_bench


def _graded(average):
    return Graded(_assay(**average), _grade(average))


def _grade(oxides):
    name = quarry_grades.grade(**oxides)
    return Grade(name, name in quarry_grades.SALEABLE)


def _samples(hole):
    return [{"from": float(s.from_), "to": float(s.to), **_oxides(s.assay)} for s in hole.samples]


def _oxides(assay):
    if assay is None:
        return {"cao": None, "mgo": None, "sio2": None}
    return {"cao": float(assay.cao), "mgo": float(assay.mgo), "sio2": float(assay.sio2)}


def _assay(cao, mgo, sio2):
    return Assay(Decimal(f"{cao:.2f}"), Decimal(f"{mgo:.2f}"), Decimal(f"{sio2:.2f}"))
