# Repeated Bridge Deal Finder

Checks a club's upcoming deals against its archive and against each other. It finds a repeat even if
the seats were rotated or the suits exchanged, groups reused boards into runs, and says what to do
to the earlier deal to get the planned one.

    stet build -o tmp/repeats
    tmp/repeats demo/tonight.pbn --archive demo/archive --ignore-low 9

```text
EXACT REPEATS: all 52 cards match

demo/tonight.pbn boards 2-4 repeat demo/archive/march.pbn boards 4-6, a run of 3
  exact: board 2 (line 8) is board 4 (line 16) unchanged
  exact: board 3 (line 12) is board 5 (line 20) with these changes
    seats: North to East, East to South, South to West, West to North
  exact: board 4 (line 16) is board 6 (line 24) with these changes
    seats: North to South, East to West, South to North, West to East
    suits: spades to hearts, hearts to spades

NEAR REPEATS: these match only if cards from 2 to 9 are ignored

demo/tonight.pbn board 6 repeats demo/archive/april.pbn board 1
  near: board 6 (line 24) is board 1 (line 4) with these changes
    low cards: S3 West to East, S2 East to West

Checked 6 planned boards and 12 archived boards.
Planned boards that repeat exactly: 3
Planned boards that repeat only if cards from 2 to 9 are ignored: 1
```

Name PBN files, or folders, which are searched at any depth for `*.pbn`. The least that a file needs
is a line for each deal, such as
`[Deal "N:AKQ.JT9.876.5432 JT9.876.5432.AKQ 876.5432.AKQ.JT9 5432.AKQ.JT9.876"]`.

| Option | What it does |
|-|-|
| `-a`, `--archive PATH` | Names past deals, and can be repeated. They aren't compared with each other. To do that, name them as planned: `tmp/repeats demo/archive` |
| `--fixed-seats` | Doesn't look for rotated seats |
| `--fixed-suits` | Doesn't look for exchanged suits |
| `-l`, `--ignore-low RANK` | Also finds near repeats, ignoring who holds the cards from 2 up to RANK. Above 9, expect matches by pure chance in a large archive |

It exits with 0 if there are no repeats, and 1 if there are some. If a file or a deal can't be read,
it says which on standard error, checks the rest, and exits with 2, as it does for a wrong option.

## Speed
Each card's owner is packed into two bits. Vector shuffles make a deal's four rotations and sort
their suits to reach a standard form (src/standard_form.stet), which is looked up among the planned
boards. On four cores, an evening's 36 boards were checked against forty years of daily sessions
(525,600 deals in 14,600 files, 148 MB) in 0.08 s and 13 MB. Each file is read whole, and every
matching pair is held until it's printed, so `-l K` on that archive takes over 1 GB.

## What's proved
- Four hands are accepted just when they have every card once and thirteen each, and the packed deal
  records each card's owner. Reading the hands from text is only tested.
- When two deals are compared under a list of changes, they're linked just when one of the changes
  matches all the cards that count, and the link has such a change. It's called exact only if all 52
  cards match, and near only if no change in the list matches all 52. Making that list, choosing the
  pairs to compare, and printing the link are only tested.
- No run mixes exact and near repeats, and the runs hold as many repeats as were found.

## What's only tested
- That no repeat is missed. The standard form, the search and the whole command are compared with a
  plain version that tries every change on every pair, card by card (src/model.tests).
- That runs are in order and as long as they can be, and that following the printed changes turns
  the earlier deal into the planned one.
- Reading PBN, where the fast paths are compared with plain ones, and that a file or a deal that
  can't be read rules out the all-clear.
