"""The Python side of legacy.stet. It only converts values, and leaves the notation to libras.py."""
import libras
from stet import OldEntry, OldPose, OldStep, Refused


def to_record(entry):
    steps = [OldStep(*(hand and OldPose(*hand) for hand in step)) for step in entry["steps"]]
    return OldEntry(entry["line"], entry["word"], entry["region"], entry["hand"], steps)


def read(text):
    try:
        return [to_record(entry) for entry in libras.read(text)]
    except libras.NotationError as error:
        raise Refused(str(error)) from None
