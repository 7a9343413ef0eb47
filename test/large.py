#!/usr/bin/env python3
"""Hides disguised boards in forty years of daily sessions, and checks that just those are found."""
import collections
import functools
import os
import random
import subprocess
import time

SESSIONS, BOARDS = 40 * 365, 36
IS_SEAT = [bytes(owner == seat for owner in range(256)) for seat in range(4)]
rng = random.Random(1)


def shuffled():
    """Returns the seat of card 13 * suit + rank, where the ace is rank 0."""
    return rng.sample([0, 1, 2, 3] * 13, 52)


def disguised(deal):
    turns, suits = rng.randrange(4), rng.sample(range(4), 4)
    return [(seat + turns) % 4 for suit in suits for seat in deal[13 * suit:13 * suit + 13]]


@functools.cache
def from_each_seat(ace, *lengths):
    return [bytes([(ace - seat) % 4, *lengths[seat:], *lengths[:seat]]) for seat in range(4)]


def aces_and_shape(deal):
    """Returns what two deals share just if they match with all but the aces ignored."""
    suits = [deal[first:first + 13] for first in range(0, 52, 13)]
    views = zip(*(from_each_seat(suit[0], *map(suit.count, range(4))) for suit in suits))
    return b"".join(min(map(sorted, views)))


def game(number, deal):
    hands = [["", "", "", ""] for _ in range(4)]
    for card, seat in enumerate(deal):
        hands[seat][card // 13] += "AKQJT98765432"[card % 13]
    written = " ".join(".".join(hand) for hand in hands)
    return (f'[Event "Club pairs"]\n[Site "The hall"]\n[Date "2026.01.05"]\n[Board "{number}"]\n'
            f'[West ""]\n[North ""]\n[East ""]\n[South ""]\n[Dealer "N"]\n[Vulnerable "None"]\n'
            f'[Deal "N:{written}"]\n[Scoring "MP"]\n[Declarer ""]\n[Contract ""]\n[Result ""]\n\n')


def save(path, deals):
    with open(path, "w") as file:
        file.writelines(game(at + 1, deal) for at, deal in enumerate(deals))


@functools.cache
def holding(suit, ranks):
    """Returns a hand's suit as LIN and as a record write it. `ranks` has a 1 for each that's held."""
    held = [rank for rank in range(13) if ranks[rank]]
    return ("SHDC"[suit] + "".join("AKQJT98765432"[rank] for rank in held),
            "".join(f"{13 * suit + rank + 1:02}" for rank in held))


def in_other_formats(deals):
    """Takes each deal as bytes, and returns the texts by their endings."""
    lin, cards = [], []
    for at, deal in enumerate(deals):
        north, east, south, west = (
            [holding(suit, held[13 * suit:13 * suit + 13]) for suit in range(4)]
            for held in map(deal.translate, IS_SEAT))
        hands = ",".join("".join([suit[0] for suit in hand]) for hand in (south, west, north))
        lin.append(f"qx|o{at + 1}|pn|a,b,c,d|st||md|3{hands},|sv|o|mb|1N|mb|p|mb|p|mb|p|pg||\n")
        cards.append("".join([suit[1] for suit in north + east + south]))
    return {"lin": "".join(lin),
            "dup": "".join(record.ljust(156) for record in cards),
            "bri": "".join(record.ljust(128) for record in cards)}


def check(arguments, expected_code):
    start = time.monotonic()
    run = subprocess.run([os.environ["PROGRAM"], *arguments], capture_output=True, text=True)
    print(f"{' '.join(arguments)}: {time.monotonic() - start:.2f} s")
    assert (run.returncode, run.stderr) == (expected_code, ""), run
    return [line for line in run.stdout.splitlines() if line and not line.startswith(" ")]


os.mkdir("archive")
kept, shapes, sessions = {}, collections.Counter(), []
for session in range(SESSIONS):
    deals = [shuffled() for _ in range(BOARDS)]
    save(f"archive/{session:05}.pbn", deals)
    sessions.append(list(map(bytes, deals)))
    shapes.update(map(aces_and_shape, deals))
    if session in (0, 7000, SESSIONS - 1):
        kept[session] = deals

planned = [shuffled() for _ in range(BOARDS)]
planned[0] = kept[0][0]
planned[4:16] = map(disguised, kept[7000][20:32])
near = kept[SESSIONS - 1][35]
low_card = next(card for card in range(5, 12) if near[card] != near[12])
near[12], near[low_card] = near[low_card], near[12]
planned[35] = disguised(near)
save("tonight.pbn", planned)

tonight = ["tonight.pbn", "--ignore-low", "9", "--archive"]
report = check([*tonight, "archive"], 1)
assert report == [
    "EXACT REPEATS: all 52 cards match",
    "tonight.pbn board 1 repeats archive/00000.pbn board 1",
    "tonight.pbn boards 5-16 repeat archive/07000.pbn boards 21-32, a run of 12",
    "NEAR REPEATS: these match only if cards from 2 to 9 are ignored",
    "tonight.pbn board 36 repeats archive/14599.pbn board 36",
    "Checked 36 planned boards and 525,600 archived boards.",
    "Planned boards that repeat exactly: 13",
    "Planned boards that repeat only if cards from 2 to 9 are ignored: 1",
], report

lines = check(["archive"], 0)
assert lines == ["Checked 525,600 planned boards and 0 archived boards.", "No repeats."], lines

# Every board is both planned and archived here, and each that's chosen repeats itself.
lines = check(["archive", "--boards", "35-99", "--archive", "archive"], 1)
assert lines[1:] == [
    f"archive/{session:05}.pbn boards 35-36 repeat archive/{session:05}.pbn boards 35-36, a run of 2"
    for session in range(SESSIONS)
] + [
    "Checked 29,200 planned boards and 525,600 archived boards.",
    "Skipped 496,400 planned boards not chosen by --boards.",
    "Planned boards that repeat exactly: 29,200",
], lines[-10:]

# With only the aces counting, the shapes still keep the chance matches few enough to list.
start = time.monotonic()
with subprocess.Popen([os.environ["PROGRAM"], "archive", "-l", "K"], stdout=subprocess.PIPE) as run:
    pairs = sum(line.startswith(b"  near: ") for line in run.stdout)
print(f"archive -l K: {time.monotonic() - start:.2f} s")
assert (run.returncode, pairs) == (1, sum(n * (n - 1) // 2 for n in shapes.values())), pairs

# The same sessions as one exported file, which is read in pieces, here from inside a folder.
os.mkdir("export")
with open("export/all.pbn", "w", newline="\r\n") as export:
    for session in range(SESSIONS):
        with open(f"archive/{session:05}.pbn") as file:
            export.write(file.read())
    export.write('[Board "99"]\n')
save("export/next.pbn", planned)


def line_of(session, board):
    return 16 * (BOARDS * session + board - 1) + 11


def check_export(arguments, expected_pairs):
    run = subprocess.run([os.environ["PROGRAM"], *arguments], capture_output=True, text=True)
    problem = f"repeats: export/all.pbn:{16 * BOARDS * SESSIONS + 1}: board 99 has no Deal tag\n"
    assert (run.returncode, run.stderr) == (2, problem), run
    assert "boards 5-16 repeat export/all.pbn boards 21-32, a run of 12\n" in run.stdout, run
    pairs = [line.rpartition(")")[0] for line in run.stdout.splitlines() if "(line " in line]
    assert pairs == [
        f"  {kind}: board {board} (line {line_of(0, board)})"
        f" is board {earlier} (line {line_of(session, earlier)}"
        for kind, board, session, earlier in expected_pairs
    ], pairs


exact = [("exact", 1, 0, 1)] + [("exact", board, 7000, board + 16) for board in range(5, 17)]
check_export(["export"], exact)
check_export(["export/next.pbn", "--archive", "export/all.pbn", "--ignore-low", "9"],
             exact + [("near", 36, SESSIONS - 1, 36)])

# A run of 7 MB crosses the pieces that both of its files are read in.
deals = [shuffled() for _ in range(25_000)]
save("long.pbn", deals)
save("longer.pbn", [shuffled() for _ in range(500)] + deals)
for arguments in (["longer.pbn", "--archive", "long.pbn"], ["long.pbn", "longer.pbn"]):
    lines = check(arguments, 1)
    assert lines[1:-2] == [
        "longer.pbn boards 501-25500 repeat long.pbn boards 1-25000, a run of 25000"
    ], lines[:10]

lines = check(["longer.pbn", "--archive", "long.pbn", "--boards", "7001-24000"], 1)
assert lines[1:-1] == [
    "longer.pbn boards 7001-24000 repeat long.pbn boards 6501-23500, a run of 17000",
    "Checked 17,000 planned boards and 25,000 archived boards.",
    "Skipped 8,500 planned boards not chosen by --boards.",
], lines[:10]

# The sessions are saved again in the other formats, beside their PBN files and as one file each.
os.mkdir("joined")
for session, deals in enumerate(sessions):
    for ending, text in in_other_formats(deals).items():
        for path in (f"archive/{session:05}.{ending}", f"joined/all.{ending}"):
            with open(path, "a") as file:
                file.write(text)

left_out = "Left out 43,800 files with the same name and deals as another."
lines = check([*tonight, "archive"], 1)
assert lines == report[:-2] + [left_out] + report[-2:], lines
lines = check(["archive"], 0)
assert lines == ["Checked 525,600 planned boards and 0 archived boards.", left_out, "No repeats."]

# Here the export loses its last board, which has no deal.
os.truncate("export/all.pbn", os.path.getsize("export/all.pbn") - len('[Board "99"]\r\n'))
os.rename("export/all.pbn", "joined/all.pbn")
lines = check([*tonight, "joined"], 1)
assert lines[2] == "tonight.pbn boards 5-16 repeat joined/all.pbn boards 21-32, a run of 12", lines
assert lines[-4:] == [report[-3], left_out.replace("43,800", "3"), *report[-2:]], lines
lines = check(["joined/all.bri", "joined/all.dup", "tonight.pbn"], 1)
assert lines[2] == "tonight.pbn boards 5-16 repeat joined/all.dup boards 252021-252032, a run of 12"

# The DUP file numbers the deals by their records, so it checks those that its twins don't choose.
lines = check(["joined", "--boards", "30-360000", "--archive", "tonight.pbn"], 1)
chosen = sum(30 <= at % BOARDS + 1 or 30 <= at + 1 <= 360_000 for at in range(SESSIONS * BOARDS))
assert lines[1:-1] == [
    "joined/all.dup boards 252021-252029 repeat tonight.pbn boards 5-13, a run of 9",
    "joined/all.pbn boards 30-32 repeat tonight.pbn boards 14-16, a run of 3",
    f"Checked {chosen:,} planned boards and 36 archived boards.",
    f"Skipped {SESSIONS * BOARDS - chosen:,} planned boards not chosen by --boards.",
    left_out.replace("43,800", "2"),
], lines


def check_damaged(text):
    """Checks tonight's boards against this export, and returns the report's lines and the problems."""
    with open("damaged.pbn", "wb") as file:
        file.write(text)
    run = subprocess.run([os.environ["PROGRAM"], *tonight, "damaged.pbn"], capture_output=True, text=True)
    assert run.returncode == (2 if run.stderr else 1), run
    return run.stdout.splitlines(), run.stderr


# The export gives the same report with CRs alone, and has a problem where it's cut or zeroed.
with open("joined/all.pbn", "rb") as file:
    export = file.read()
whole, problems = check_damaged(export)
assert problems == ""
export = export.replace(b"\n", b"")
assert check_damaged(export) == (whole, "")
incomplete = whole + ["THE CHECK IS INCOMPLETE: 1 problem in reading the deals."]
problem = f"repeats: damaged.pbn:{16 * BOARDS * SESSIONS + 1}: the file ends inside this tag\n"
assert check_damaged(export + b'[Event "Club') == (incomplete, problem)
at = export.index(b"The hall", len(export) // 2)
line = 1 + export.count(b"\r", 0, at)
problem = f"repeats: damaged.pbn:{line}: this line has a zero byte, so the file may be damaged\n"
assert check_damaged(export[:at] + export[at:].replace(b"hall", bytes(4))) == (incomplete, problem)
