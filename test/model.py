"""Slow models for the scripts here, which have only the old reader's entries to go on."""
import collections
import itertools

from project import libras

FEATURES = ["handshape", "place", "movement"]


def compared_poses(entry):
    """The dominant hand comes first, and only an unmarked left-handed entry is mirrored."""
    if entry["hand"] in (">", ">!"):
        return [hand for step in entry["steps"] for hand in step]
    if entry["hand"] == "<!":
        return [hand for step in entry["steps"] for hand in reversed(step)]
    return [hand and libras.mirror(hand) for step in entry["steps"] for hand in reversed(step)]


def is_other_way_round(a, b):
    """One is marked, and they differ only in which hand is called the dominant one."""
    x, y = compared_poses(a), compared_poses(b)
    return "!" in a["hand"] + b["hand"] and x[0::2] == y[1::2] and x[1::2] == y[0::2]


def label(entry):
    return "{word} ({region}, line {line})".format(**entry)


def matches(text):
    """The lines of `duplicates` and `pairs`, sorted, if each word has one spelling.

    Two signs that match agree in at least two features, so only those are compared.
    """
    groups = collections.defaultdict(list)
    for entry in libras.read(text):
        poses = compared_poses(entry)
        entry["features"] = [tuple(pose and pose[at] for pose in poses) for at in range(3)]
        for shared in itertools.combinations(enumerate(entry["features"]), 2):
            groups[shared].append(entry)

    lines = set()
    for group in groups.values():
        for a, b in itertools.combinations(group, 2):
            differing = [name for name, x, y in zip(FEATURES, a["features"], b["features"]) if x != y]
            if a["word"] != b["word"]:
                if len({a["region"], b["region"]} - {"BR"}) == 2 or (differing and is_other_way_round(a, b)):
                    continue
                heading = f"contrasting pair, by {differing[0]}" if differing else "homonyms"
            elif differing:
                heading = f"variants of one word, by {differing[0]}"
            elif a["region"] == b["region"]:
                heading = "duplicates"
            else:
                continue
            lines.add(f"{heading}: {label(a)} and {label(b)}")
    return sorted(lines)


def contrasting_pairs(signs):
    """Yields each pair with its feature's position in a pose."""
    for at in range(3):
        groups = collections.defaultdict(list)
        for entry in signs:
            groups[tuple(pose and pose[:at] + pose[at + 1:] for pose in entry["sign"])].append(entry)
        for group in groups.values():
            for a, b in itertools.combinations(group, 2):
                if a["key"] != b["key"] and a["sign"] != b["sign"] and not is_other_way_round(a, b):
                    yield a, b, at


def changes(a, b, at):
    found = []
    for x, y in zip(a["sign"], b["sign"]):
        if x != y and (x[at], y[at]) not in found and libras.mirror((x[at], y[at])) not in found:
            found.append((x[at], y[at]))
    return [f"{x} vs {y}" for x, y in found]


def warnings(entry, signs):
    others = [e for e in signs if e["sign"] == entry["sign"] and e["key"] != entry["key"]]
    return [
        f"   same sign as {entry['word']}: {label(other)}"
        for at, other in enumerate(others)
        if all(before["key"] != other["key"] for before in others[:at])
    ]


def lesson(text, words=(), region="BR", by=None, each=False, count=10):
    """What `lesson` prints, if the spellings of one word differ only in case."""
    entries = [dict(e, key=e["word"].lower(), sign=tuple(compared_poses(e))) for e in libras.read(text)]
    local = {e["key"] for e in entries if e["region"] == region}
    signs = [e for e in entries if e["region"] == region or (e["region"] == "BR" and e["key"] not in local)]
    named = [word.lower() for word in words]
    candidates = [
        (a, b, FEATURES[at], changes(a, b, at))
        for a, b, at in contrasting_pairs(signs)
        if by in (None, FEATURES[at]) and (not named or a["key"] in named or b["key"] in named)
    ]
    candidates.sort(key=lambda pair: (len(pair[3]), len(pair[0]["steps"]), pair[0]["line"], pair[1]["line"]))

    def needs(a, b, *_):
        return {a["key"], b["key"], a["sign"], b["sign"]}

    parts = FEATURES if each else [None]
    offered = {part: [pair for pair in candidates if part in (None, pair[2])] for part in parts}
    turns = sorted(parts, key=lambda part: len(offered[part]))
    taken, used = {part: [] for part in parts}, set()
    for _ in range(count):
        for part in turns:
            offered_now = (pair for pair in offered[part] if not needs(*pair) & used)
            if pair := next(offered_now, None):
                taken[part].append(pair)
                used |= needs(*pair)
        if not any(not needs(*pair) & used for pair in candidates):
            break

    lines, numbers = [], itertools.count(1)
    for part in parts:
        if part:
            lines.append(f"{part}:")
        for a, b, feature, differences in taken[part]:
            lines.append(f"{next(numbers)}. {label(a)} and {label(b)}, by {feature}: {', '.join(differences)}")
            lines += warnings(a, signs) + warnings(b, signs)
        if not taken[part]:
            lines.append(f"no pairs left: try --by {part}" if offered[part] else "no pairs")

    for at, word in enumerate(words):
        if named[at] not in used and named[at] not in named[:at]:
            has_sign = any(e["key"] == named[at] for e in signs)
            lines.append(f"left out: {word}" if has_sign else f"no sign in {region}: {word}")
    return "".join(line + "\n" for line in lines)


def lesson_arguments(words=(), each=False, **options):
    flags = ["--each"] if each else []
    return [*words, *flags, *(f"--{name}={value}" for name, value in options.items())]
