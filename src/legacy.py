"""The Python side of legacy.stet. It only converts values for the older module, which uses floats."""
from decimal import Decimal

import quarry_grades
from stet import Assay, Grade


def grade(assay):
    name = quarry_grades.grade(**_oxides(assay))
    return Grade(name, name in quarry_grades.SALEABLE)


def averages(collar, samples, benches):
    by_name = quarry_grades.bench_averages(
        float(collar),
        [{"from": float(s.from_), "to": float(s.to), **_oxides(s.assay)} for s in samples],
        [{"name": b.name, "crest": float(b.crest), "floor": float(b.floor)} for b in benches],
    )
    return [_assay(**by_name[b.name]) if b.name in by_name else None for b in benches]


def _oxides(assay):
    if assay is None:
        return {"cao": None, "mgo": None, "sio2": None}
    return {"cao": float(assay.cao), "mgo": float(assay.mgo), "sio2": float(assay.sio2)}


def _assay(cao, mgo, sio2):
    return Assay(Decimal(f"{cao:.2f}"), Decimal(f"{mgo:.2f}"), Decimal(f"{sio2:.2f}"))
