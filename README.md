# Repeated Bridge Deal Finder

Checks a club's upcoming deals against its archive and against each other. It finds a repeat even if
the seats were rotated or the suits exchanged, groups reused boards into runs, and says what to do
to the earlier deal to get the planned one.

    stet build -o tmp/repeats
    tmp/repeats demo/tonight.pbn --archive demo/archive --ignore-low 9

```text
EXACT REPEATS: all 52 cards match

demo/tonight.pbn boards 2-4 repeat demo/archive/march.pbn boards 4-6, a run of 3
  exact: board 2 (line 8) is board 4 (line 16) unchanged
  exact: board 3 (line 12) is board 5 (line 20) with these changes
    seats: North to East, East to South, South to West, West to North
  exact: board 4 (line 16) is board 6 (line 24) with these changes
    seats: North to South, East to West, South to North, West to East
    suits: spades to hearts, hearts to spades

NEAR REPEATS: these match only if cards from 2 to 9 are ignored

demo/tonight.pbn board 6 repeats demo/archive/april.pbn board 1
  near: board 6 (line 24) is board 1 (line 4) with these changes
    low cards: S3 West to East, S2 East to West

Checked 6 planned boards and 12 archived boards.
Planned boards that repeat exactly: 3
Planned boards that repeat only if cards from 2 to 9 are ignored: 1
```

Name PBN files, or folders, which are searched at any depth for `*.pbn`. The least that a file needs
is a line for each deal, such as
`[Deal "N:AKQ.JT9.876.5432 JT9.876.5432.AKQ 876.5432.AKQ.JT9 5432.AKQ.JT9.876"]`.

| Option | What it does |
|-|-|
| `-a`, `--archive PATH` | Names past deals, and can be repeated. They aren't compared with each other. To do that, name them as planned: `tmp/repeats demo/archive` |
| `--fixed-seats` | Doesn't look for rotated seats |
| `--fixed-suits` | Doesn't look for exchanged suits |
| `-l`, `--ignore-low RANK` | Also finds near repeats, ignoring who holds the cards from 2 up to RANK. Above 9, expect matches by pure chance in a large archive |

It exits with 0 if there are no repeats, and 1 if there are some. If a file or a deal can't be read,
it says which on standard error, checks the rest, and exits with 2, as it does for a wrong option.

## Speed
These times are for 400 years of daily sessions (5,256,000 deals, 2.3 GB) on four cores with AVX-512,
with the files in the system's cache. Forty years take about a tenth as long, and under 8 MB.
`--ignore-low 9` adds up to a tenth, and a processor with only AVX2 about a fifth.

| Checking | As 146,000 files | As one file |
|-|-|-|
| An evening's 36 boards against it | 0.45 s, 8 MB | 0.21 s, 4 MB |
| A year's 13,140 boards against it | 0.47 s, 8 MB | 0.21 s, 5 MB |
| The archive against itself | 0.47 s, 45 MB | 0.27 s, 41 MB |

Over half of that time is the system's, in opening and copying the files.

1. Folders are listed and read on all cores (src/sources.stet, src/reading.stet). So is a large
   file, a window at a time (src/large_files.stet).
2. Vector code finds the games (src/games.stet), and checks eight deals at once, packing each card's
   owner into two bits (src/tidy_deals.stet). Unusual text takes a slower, general path.
3. Vector shuffles rotate each deal's seats and sort its suits to reach a standard form
   (src/standard_form.stet), which is boiled down to a fingerprint of five bytes.
4. Only the planned boards' fingerprints are kept, and the archive is sifted by them. The few planned
   boards whose fingerprints are shared are read again (src/screening.stet).
5. The boards that are left are matched by their whole standard forms (src/repeats.stet).

A pipe is read whole, and makes the program keep every planned board. Every matching pair is held
until it's printed, so an evening against forty years with `-l K` takes over 1 GB.

## What's proved
- Four hands are accepted just when they have every card once and thirteen each, and the packed deal
  records each card's owner. That holds for one deal and for eight at once. Reading the hands from
  text is only tested.
- When two deals are compared under a list of changes, they're linked just when one of the changes
  matches all the cards that count, and the link has such a change. It's called exact only if all 52
  cards match, and near only if no change in the list matches all 52. Making that list, choosing the
  pairs to compare, and printing the link are only tested.
- No run mixes exact and near repeats, and the runs hold as many repeats as were found.

## What's only tested
- That no repeat is missed. The standard form, the search and the whole command are compared with a
  plain version that tries every change on every pair, card by card (src/model.tests). So are the
  fingerprints, and the screening is tested to keep every board whose fingerprint is shared.
- That runs are in order and as long as they can be, and that following the printed changes turns
  the earlier deal into the planned one.
- Reading PBN, whole or in pieces, which is compared with a plain reader (src/plain_pbn.stet), and
  that a file or a deal that can't be read rules out the all-clear.
