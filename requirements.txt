# files: legacy/quarry_grades.py
