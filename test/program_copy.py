"""Copies the built program, for the scripts that need it to have another Python module."""
import os
import pathlib
import shutil

PROGRAM = pathlib.Path(os.environ["PROGRAM"])


class ProgramCopy:
    """`path` is the copy of the program, and `module` is its own quarry_grades.py."""

    def __init__(self):
        folder = pathlib.Path("copy")
        shutil.copytree(f"{PROGRAM}.foreign", folder / f"{PROGRAM.name}.foreign", symlinks=True)
        self.path = shutil.copy(PROGRAM, folder)
        [self.module] = folder.rglob("quarry_grades.py")
        self._original = self.module.read_text(encoding="utf-8")

    def end_module_with(self, source):
        """Makes the module the original followed by `source`, in place of any earlier change."""
        shutil.rmtree(self.module.with_name("__pycache__"), ignore_errors=True)
        self.module.write_text(f"{self._original}\n\n{source}", encoding="utf-8")
