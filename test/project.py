"""Where the project is, and its old reader, for the scripts here."""
import pathlib
import sys

ROOT = pathlib.Path(__file__).resolve().parent.parent
sys.path.insert(0, str(ROOT / "legacy"))

import libras  # The scripts import it from here.
