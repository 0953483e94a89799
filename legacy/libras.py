"""The dictionary's older reader and writer. NOTATION.md describes the notation.

An entry is a dict with the keys line, word, region, hand and steps. Its hand is the HAND field, with
any mark. A step is a pair (right hand, left hand), and each of those is (handshape, place, movement),
or None at rest.
"""
import re

REGIONS = "BR AC AL AM AP BA CE DF ES GO MA MG MS MT PA PB PE PI PR RJ RN RO RR RS SC SE SP TO".split()
SHAPE = "[A-GILMNOPR-Y145]"
PLACE = "testa|nariz|boca|queixo|barriga|(?:olho|orelha|bochecha|ombro)[<>]|(?:peito|neutro)[<>]?"
MOVEMENT = "parado|toque|cima|baixo|frente|tras|abre|fecha|torce|(?:reto|arco|circulo)[<>]"
POSE = re.compile(rf"({SHAPE})\.({PLACE})\.({MOVEMENT})")
WORD = re.compile(r"[^<>\x00-\x1f\x7f-\x9f]+")
VISIBLE = re.compile(  # Anything but a space or one of Unicode's default ignorable characters
    r"[^\s\xad\u034f\u061c\u115f\u1160\u17b4\u17b5\u180b-\u180f\u200b-\u200f\u202a-\u202e\u2060-\u206f\u3164"
    r"\ufe00-\ufe0f\ufeff\uffa0\ufff0-\ufff8\U0001bca0-\U0001bca3\U0001d173-\U0001d17a\U000e0000-\U000e0fff]"
)
LINE_BREAK = re.compile(r"[\r\v\f\x85\u2028\u2029]")
OTHER_SIDE = str.maketrans("<>", "><")
BLANKS = " \t"


class NotationError(ValueError):
    pass


def mirror(pose):
    return tuple(code.translate(OTHER_SIDE) for code in pose)


def still(pose):
    return (pose[0], pose[1], "parado")


def read_pose(text):
    found = POSE.fullmatch(text.strip(BLANKS))
    if not found:
        raise NotationError(f"bad pose {text!r}")
    return found.groups()


def read_form(text):
    """Returns the steps of one form, as (dominant hand, other hand) pairs."""
    text = text.strip(BLANKS)
    times = 1
    repeated = re.fullmatch(r"(.*)\*[ \t]*([2-9])", text)
    if repeated:
        text, times = repeated[1], int(repeated[2])

    if text.startswith("="):
        pose = read_pose(text[1:])
        steps = [(pose, mirror(pose))]
    elif text.startswith("~"):
        pose = read_pose(text[1:])
        steps = [(pose, still(mirror(pose))), (still(pose), mirror(pose))]
    elif "/" in text:
        moving, held = text.split("/", 1)
        steps = [(read_pose(moving), read_pose(held.strip(BLANKS) + ".parado"))]
    elif "&" in text:
        hands = [None if hand.strip(BLANKS) == "-" else read_pose(hand) for hand in text.split("&", 1)]
        if hands == [None, None]:
            raise NotationError("both hands at rest")
        steps = [tuple(hands)]
    else:
        steps = [(read_pose(text), None)]
    return steps * times


def read_entry(text, line):
    fields = [field.strip(BLANKS) for field in text.split("|")]
    if len(fields) != 4:
        raise NotationError("expected four fields")
    word, region, hand, forms = fields
    if not WORD.fullmatch(word) or not VISIBLE.search(word):
        raise NotationError(f"bad word {word!r}")
    if region not in REGIONS:
        raise NotationError(f"bad region {region!r}")
    if hand not in ("<", ">", "<!", ">!"):
        raise NotationError(f"bad hand {hand!r}")

    steps = [step for form in forms.split(";") for step in read_form(form)]
    if hand.startswith("<"):
        steps = [(other, dominant) for dominant, other in steps]
    return {"line": line, "word": word, "region": region, "hand": hand, "steps": steps}


def read(text):
    """Returns a dictionary's entries, or raises NotationError for its first bad line."""
    entries = []
    for number, line in enumerate(text.removeprefix("\ufeff").split("\n"), 1):
        line = line.removesuffix("\r")
        code = line.partition("#")[0]
        try:
            if LINE_BREAK.search(line):
                raise NotationError("line break inside the line")
            if code.strip(BLANKS):
                entries.append(read_entry(code, number))
        except NotationError as error:
            raise NotationError(f"line {number}: {error}") from None
    return entries


def write_pose(pose):
    return "-" if pose is None else ".".join(pose)


def shorten_first(steps):
    """Returns the shorthand for the start of these steps, and how many steps it covers."""
    dominant, other = steps[0]
    if dominant is None:
        return f"- & {write_pose(other)}", 1

    pose = write_pose(dominant)
    if other is None:
        return pose, 1
    if other == mirror(dominant):
        return f"= {pose}", 1
    if steps[:2] == [(dominant, still(mirror(dominant))), (still(dominant), mirror(dominant))]:
        return f"~ {pose}", 2
    if other == still(other):
        return f"{pose} / {other[0]}.{other[1]}", 1
    return f"{pose} & {write_pose(other)}", 1


def shorten(steps):
    forms = []
    at = 0
    while at < len(steps):
        form, size = shorten_first(steps[at : at + 2])
        times = 1
        while times < 9 and steps[at + times * size : at + (times + 1) * size] == steps[at : at + size]:
            times += 1
        forms.append(form if times == 1 else f"{form} *{times}")
        at += times * size
    return forms


def write_entry(entry, shorthand=False):
    """Returns an entry's line, with both hands spelled out in every step, or else in shorthand."""
    steps = entry["steps"]
    if entry["hand"].startswith("<"):
        steps = [(left, right) for right, left in steps]
    if shorthand:
        forms = shorten(steps)
    else:
        forms = [f"{write_pose(dominant)} & {write_pose(other)}" for dominant, other in steps]
    return " | ".join([entry["word"], entry["region"], entry["hand"], " ; ".join(forms)])
