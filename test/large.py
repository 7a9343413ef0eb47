#!/usr/bin/env python3
"""Hides disguised boards in forty years of daily sessions, and checks that just those are found.

Each part runs in an empty folder, and writes the files that it needs. To run only some, name them.
"""
import collections
import functools
import os
import random
import subprocess
import sys
import tempfile
import time

SESSIONS, BOARDS = 40 * 365, 36
IS_SEAT = [bytes(owner == seat for owner in range(256)) for seat in range(4)]
LINES_PER_GAME = 16


def shuffled(rng):
    """Returns the seat of card 13 * suit + rank, where the ace is rank 0."""
    return bytes(rng.sample([0, 1, 2, 3] * 13, 52))


def disguised(deal, rng):
    turns, suits = rng.randrange(4), rng.sample(range(4), 4)
    return bytes((seat + turns) % 4 for suit in suits for seat in deal[13 * suit:13 * suit + 13])


@functools.cache
def from_each_seat(ace, *lengths):
    return [bytes([(ace - seat) % 4, *lengths[seat:], *lengths[:seat]]) for seat in range(4)]


def aces_and_shape(deal):
    """Returns what two deals share just if they match with all but the aces ignored."""
    suits = [deal[first:first + 13] for first in range(0, 52, 13)]
    views = zip(*(from_each_seat(suit[0], *map(suit.count, range(4))) for suit in suits))
    return b"".join(min(map(sorted, views)))


def game(number, deal):
    hands = [["", "", "", ""] for _ in range(4)]
    for card, seat in enumerate(deal):
        hands[seat][card // 13] += "AKQJT98765432"[card % 13]
    written = " ".join(".".join(hand) for hand in hands)
    return (f'[Event "Club pairs"]\n[Site "The hall"]\n[Date "2026.01.05"]\n[Board "{number}"]\n'
            f'[West ""]\n[North ""]\n[East ""]\n[South ""]\n[Dealer "N"]\n[Vulnerable "None"]\n'
            f'[Deal "N:{written}"]\n[Scoring "MP"]\n[Declarer ""]\n[Contract ""]\n[Result ""]\n\n')


def in_pbn(deals):
    return "".join(game(at + 1, deal) for at, deal in enumerate(deals))


def line_of(session, board):
    """Returns the line of a board's Deal tag, in a file of all the sessions."""
    return LINES_PER_GAME * (BOARDS * session + board - 1) + 11


@functools.cache
def holding(suit, ranks):
    """Returns a hand's suit as LIN and as a record write it. `ranks` has a 1 for each that's held."""
    held = [rank for rank in range(13) if ranks[rank]]
    return ("SHDC"[suit] + "".join("AKQJT98765432"[rank] for rank in held),
            "".join(f"{13 * suit + rank + 1:02}" for rank in held))


def in_other_formats(deals):
    """Returns the texts by their endings."""
    lin, cards = [], []
    for at, deal in enumerate(deals):
        north, east, south, west = (
            [holding(suit, held[13 * suit:13 * suit + 13]) for suit in range(4)]
            for held in map(deal.translate, IS_SEAT))
        hands = ",".join("".join([suit[0] for suit in hand]) for hand in (south, west, north))
        lin.append(f"qx|o{at + 1}|pn|a,b,c,d|st||md|3{hands},|sv|o|mb|1N|mb|p|mb|p|mb|p|pg||\n")
        cards.append("".join([suit[1] for suit in north + east + south]))
    return {"lin": "".join(lin),
            "dup": "".join(record.ljust(156) for record in cards),
            "bri": "".join(record.ljust(128) for record in cards)}


def save(path, contents):
    os.makedirs(os.path.dirname(path) or ".", exist_ok=True)
    with open(path, "wb") as file:
        file.write(contents.encode() if isinstance(contents, str) else contents)


class Club:
    """Forty years of sessions, and an evening that reuses some of their boards."""

    def __init__(self):
        rng = random.Random(1)
        self.sessions = [[shuffled(rng) for _ in range(BOARDS)] for _ in range(SESSIONS)]
        self.texts = list(map(in_pbn, self.sessions))

        planned = [shuffled(rng) for _ in range(BOARDS)]
        planned[0] = self.sessions[0][0]
        planned[4:16] = [disguised(deal, rng) for deal in self.sessions[7000][20:32]]
        near = list(self.sessions[-1][35])
        low_card = next(card for card in range(5, 12) if near[card] != near[12])
        near[12], near[low_card] = near[low_card], near[12]
        planned[35] = disguised(near, rng)
        self.tonight = in_pbn(planned)

    @functools.cached_property
    def other_formats(self):
        return list(map(in_other_formats, self.sessions))

    def save_sessions(self, folder):
        for session, text in enumerate(self.texts):
            save(f"{folder}/{session:05}.pbn", text)

    def export(self, line_end):
        """Returns all the sessions as one PBN file's bytes."""
        return "".join(self.texts).encode().replace(b"\n", line_end)


TONIGHT_AGAINST = ["tonight.pbn", "--ignore-low", "9", "--archive"]
REPEATS = [
    "EXACT REPEATS: all 52 cards match",
    "tonight.pbn board 1 repeats archive/00000.pbn board 1",
    "tonight.pbn boards 5-16 repeat archive/07000.pbn boards 21-32, a run of 12",
    "NEAR REPEATS: these match only if cards from 2 to 9 are ignored",
    "tonight.pbn board 36 repeats archive/14599.pbn board 36",
]
CHECKED = "Checked 36 planned boards and 525,600 archived boards."
TOTALS = [
    "Planned boards that repeat exactly: 13",
    "Planned boards that repeat only if cards from 2 to 9 are ignored: 1",
]
CHECKED_ALONE = "Checked 525,600 planned boards and 0 archived boards."
LINE_AFTER_EXPORT = LINES_PER_GAME * BOARDS * SESSIONS + 1


def left_out(files):
    return f"Left out {files:,} files with the same name and deals as another."


def run(arguments, expected_code, expected_problems=""):
    """Returns all the report's lines."""
    start = time.monotonic()
    done = subprocess.run([os.environ["PROGRAM"], *arguments], capture_output=True, text=True)
    print(f"  {' '.join(arguments)}: {time.monotonic() - start:.2f} s")
    assert (done.returncode, done.stderr) == (expected_code, expected_problems), done
    return done.stdout.splitlines()


def check(arguments, expected_code):
    """Returns the report's lines, apart from those about each pair."""
    return [line for line in run(arguments, expected_code) if line and not line.startswith(" ")]


def a_file_for_each_session(club):
    club.save_sessions("archive")
    save("tonight.pbn", club.tonight)
    lines = check([*TONIGHT_AGAINST, "archive"], 1)
    assert lines == [*REPEATS, CHECKED, *TOTALS], lines

    lines = check(["archive"], 0)
    assert lines == [CHECKED_ALONE, "No repeats."], lines

    # Every board is both planned and archived here, and each that's chosen repeats itself.
    lines = check(["archive", "--boards", "35-99", "--archive", "archive"], 1)
    assert lines[1:] == [
        f"archive/{session:05}.pbn boards 35-36 repeat archive/{session:05}.pbn boards 35-36, a run of 2"
        for session in range(SESSIONS)
    ] + [
        "Checked 29,200 planned boards and 525,600 archived boards.",
        "Skipped 496,400 planned boards not chosen by --boards.",
        "Planned boards that repeat exactly: 29,200",
    ], lines[-10:]


def chance_matches(club):
    """With only the aces counting, the shapes still keep the chance matches few enough to list."""
    club.save_sessions("archive")
    shapes = collections.Counter(aces_and_shape(deal) for deals in club.sessions for deal in deals)
    pairs = sum(line.startswith("  near: ") for line in run(["archive", "-l", "K"], 1))
    assert pairs == sum(n * (n - 1) // 2 for n in shapes.values()), pairs


def one_large_export(club):
    """The export is read in pieces, from inside a folder too, and its last board has no deal."""
    save("export/all.pbn", club.export(b"\r\n") + b'[Board "99"]\r\n')
    save("export/next.pbn", club.tonight)
    problem = f"repeats: export/all.pbn:{LINE_AFTER_EXPORT}: board 99 has no Deal tag\n"
    exact = [("exact", 1, 0, 1)] + [("exact", board, 7000, board + 16) for board in range(5, 17)]
    for arguments, expected_pairs in [
        (["export"], exact),
        (["export/next.pbn", "--archive", "export/all.pbn", "--ignore-low", "9"],
         exact + [("near", 36, SESSIONS - 1, 36)]),
    ]:
        lines = run(arguments, 2, problem)
        assert "export/next.pbn boards 5-16 repeat export/all.pbn boards 21-32, a run of 12" in lines
        pairs = [line.rpartition(")")[0] for line in lines if "(line " in line]
        assert pairs == [
            f"  {kind}: board {board} (line {line_of(0, board)})"
            f" is board {earlier} (line {line_of(session, earlier)}"
            for kind, board, session, earlier in expected_pairs
        ], pairs


def a_long_run(_club):
    """A run of 7 MB crosses the pieces that both of its files are read in."""
    rng = random.Random(2)
    deals = [shuffled(rng) for _ in range(25_000)]
    save("long.pbn", in_pbn(deals))
    save("longer.pbn", in_pbn([shuffled(rng) for _ in range(500)] + deals))
    for arguments in (["longer.pbn", "--archive", "long.pbn"], ["long.pbn", "longer.pbn"]):
        lines = check(arguments, 1)
        assert lines[1:-2] == [
            "longer.pbn boards 501-25500 repeat long.pbn boards 1-25000, a run of 25000"
        ], lines[:10]

    lines = check(["longer.pbn", "--archive", "long.pbn", "--boards", "7001-24000"], 1)
    assert lines[1:-1] == [
        "longer.pbn boards 7001-24000 repeat long.pbn boards 6501-23500, a run of 17000",
        "Checked 17,000 planned boards and 25,000 archived boards.",
        "Skipped 8,500 planned boards not chosen by --boards.",
    ], lines[:10]


def twins_of_each_session(club):
    club.save_sessions("archive")
    for session, texts in enumerate(club.other_formats):
        for ending, text in texts.items():
            save(f"archive/{session:05}.{ending}", text)
    save("tonight.pbn", club.tonight)

    lines = check([*TONIGHT_AGAINST, "archive"], 1)
    assert lines == [*REPEATS, CHECKED, left_out(43_800), *TOTALS], lines
    lines = check(["archive"], 0)
    assert lines == [CHECKED_ALONE, left_out(43_800), "No repeats."], lines


def twins_of_the_export(club):
    save("joined/all.pbn", club.export(b"\r\n"))
    for ending in ("lin", "dup", "bri"):
        save(f"joined/all.{ending}", "".join(texts[ending] for texts in club.other_formats))
    save("tonight.pbn", club.tonight)

    lines = check([*TONIGHT_AGAINST, "joined"], 1)
    assert lines[2] == "tonight.pbn boards 5-16 repeat joined/all.pbn boards 21-32, a run of 12", lines
    assert lines[-4:] == [CHECKED, left_out(3), *TOTALS], lines
    lines = check(["joined/all.bri", "joined/all.dup", "tonight.pbn"], 1)
    assert lines[2] == "tonight.pbn boards 5-16 repeat joined/all.dup boards 252021-252032, a run of 12"

    # The DUP file numbers the deals by their records, so it checks those that its twins don't choose.
    lines = check(["joined", "--boards", "30-360000", "--archive", "tonight.pbn"], 1)
    chosen = sum(30 <= at % BOARDS + 1 or 30 <= at + 1 <= 360_000 for at in range(SESSIONS * BOARDS))
    assert lines[1:-1] == [
        "joined/all.dup boards 252021-252029 repeat tonight.pbn boards 5-13, a run of 9",
        "joined/all.pbn boards 30-32 repeat tonight.pbn boards 14-16, a run of 3",
        f"Checked {chosen:,} planned boards and 36 archived boards.",
        f"Skipped {SESSIONS * BOARDS - chosen:,} planned boards not chosen by --boards.",
        left_out(2),
    ], lines


def a_damaged_export(club):
    """The export gives the same report with CRs alone, and has a problem where it's cut or zeroed."""
    def report(text, problem=""):
        save("damaged.pbn", text)
        return run([*TONIGHT_AGAINST, "damaged.pbn"], 2 if problem else 1, problem)

    save("tonight.pbn", club.tonight)
    whole = report(club.export(b"\r\n"))
    export = club.export(b"\r")
    assert report(export) == whole

    incomplete = whole + ["THE CHECK IS INCOMPLETE: 1 problem in reading the deals."]
    problem = f"repeats: damaged.pbn:{LINE_AFTER_EXPORT}: the file ends inside this tag\n"
    assert report(export + b'[Event "Club', problem) == incomplete

    at = export.index(b"The hall", len(export) // 2)
    line = 1 + export.count(b"\r", 0, at)
    problem = f"repeats: damaged.pbn:{line}: this line has a zero byte, so the file may be damaged\n"
    assert report(export[:at] + export[at:].replace(b"hall", bytes(4)), problem) == incomplete


PARTS = {part.__name__: part for part in [
    a_file_for_each_session,
    chance_matches,
    one_large_export,
    a_long_run,
    twins_of_each_session,
    twins_of_the_export,
    a_damaged_export,
]}


def main():
    club, top = Club(), os.getcwd()
    for name in sys.argv[1:] or PARTS:
        print(name)
        with tempfile.TemporaryDirectory(dir=top) as folder:
            os.chdir(folder)
            PARTS[name](club)
            os.chdir(top)


if __name__ == "__main__":
    main()
