"""The Python side of legacy.stet. It only converts values, and leaves the notation to libras.py."""
import libras
from stet import OldEntry, OldPose, OldStep, Refused


def to_record(entry):
    steps = [OldStep(*(hand and OldPose(*hand) for hand in step)) for step in entry["steps"]]
    return OldEntry(entry["line"], entry["word"], entry["region"], entry["hand"], steps)


def from_record(entry):
    steps = [(from_pose(step.right), from_pose(step.left)) for step in entry.steps]
    return {"word": entry.word, "region": entry.region, "hand": entry.hand, "steps": steps}


def from_pose(pose):
    return pose and (pose.handshape, pose.place, pose.movement)


def read(text):
    try:
        return [to_record(entry) for entry in libras.read(text)]
    except libras.NotationError as error:
        raise Refused(str(error)) from None


def write(entries, use_shorthand):
    return [libras.write_entry(from_record(entry), use_shorthand) for entry in entries]
