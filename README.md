# Repeated Bridge Deal Finder

This command is for the director of a bridge club. It checks the deals that are planned for a session against
the club's archive and against each other, so that nobody plays a deal that they've seen before. It finds a
repeat even if the seats were rotated or the suits exchanged. It groups reused boards into runs, and says what
to do to the earlier deal to get the planned one.

## Checking an evening's deals
Run these in the project's folder. The first builds the command, and the second checks the sample evening
against the sample archive.

    stet build -o tmp/repeats
    tmp/repeats demo/tonight.pbn --archive demo/archive --ignore-low 9

```text
EXACT REPEATS: all 52 cards match

demo/tonight.pbn boards 2-4 repeat demo/archive/march.pbn boards 4-6, a run of 3
  exact: board 2 (line 8) is board 4 (line 16) unchanged
  exact: board 3 (line 12) is board 5 (line 20) with these changes
    seats: North to East, East to South, South to West, West to North
  exact: board 4 (line 16) is board 6 (line 24) with these changes
    seats: North to South, East to West, South to North, West to East
    suits: spades to hearts, hearts to spades

NEAR REPEATS: these match only if cards from 2 to 9 are ignored

demo/tonight.pbn board 6 repeats demo/archive/april.pbn board 1
  near: board 6 (line 24) is board 1 (line 4) with these changes
    low cards: S3 West to East, S2 East to West

Checked 6 planned boards and 12 archived boards.
Planned boards that repeat exactly: 3
Planned boards that repeat only if cards from 2 to 9 are ignored: 1
```

The command exits with 0 if there are no repeats, and with 1 if there are some, as there are here. If a file or a
deal can't be read, it says which on standard error, checks the rest, says that the check is incomplete, and
exits with 2. It also exits with 2 for a wrong option.

Before you trust "No repeats.", compare the counts of boards with what you expect. [Limits](#limits) says why.

## Options
| Option | What it does |
|-|-|
| `-a`, `--archive PATH` | Names one file or folder of past deals, and can be repeated. Past deals aren't compared with each other. To do that, name them as planned, as in `tmp/repeats demo/archive` |
| `--boards FROM-TO` | Checks only the planned boards with these numbers, both ends included, in every planned file. A single number, as in `--boards 7`, chooses just that one |
| `--fixed-seats` | Doesn't look for rotated seats |
| `--fixed-suits` | Doesn't look for exchanged suits |
| `-l`, `--ignore-low RANK` | Also finds near repeats, in which the cards from 2 up to RANK may differ, but every hand has as many cards in every suit, as in "AKxx". So `-l 2` finds none. With `Q` or `K`, expect some matches by pure chance in a large archive |

The planned names must stand together, or else nothing is read. So `tonight.pbn -a old/*.pbn` is refused, where
`-a old` was meant. But `-a old/*.pbn tonight.pbn` can't be told from a real request, and checks all the old
files but the first as planned.

With `--boards 25-48`, the other planned boards are skipped. They're never listed as repeats, or as what
another board repeats, and the summary counts them on a line of their own. A board's number is the one
that the report would show. In PBN that's the first number in its Board tag, so `A13` is board 13. The range
may reach beyond a file's boards. A skipped board that stands between two chosen ones still parts a run.
The archive is searched in full, whatever its numbers. The check is incomplete if boards were skipped and
none was chosen, or if any deal can't be read, even one outside the range.

## Files
You can name files or folders. A folder is searched at any depth for the endings below, in either case, and its
other files are only counted in the summary. A file that you name with any other ending is read as PBN. Lines
may end with LF, CR LF or CR, and a file may mix them.

| Ending | Format | A board is shown with its |
|-|-|-|
| `.pbn` | Portable Bridge Notation | line |
| `.lin` | An online evening, of which only the keys `md`, `qx` and `ah` matter | line |
| `.dup`, `.bri` | A dealing machine's set, with 156 or 128 bytes for each board, numbered from 1 | record |

The least that a PBN file needs is a line for each deal, such as
`[Deal "N:AKQ.JT9.876.5432 JT9.876.5432.AKQ 876.5432.AKQ.JT9 5432.AKQ.JT9.876"]`.

A PBN file has a problem if it holds a zero byte, as a crash can leave, or if it ends inside a tag. It also has
one if a stray quote, as in `[Site "C:\Bridge\"]`, makes a Deal tag on the same line part of a string. The
deals that can be read, before and after the damage, are still checked.

An archived file is read once, however often it's reached and however its path is spelled, so
`-a past -a past/2025` is the same as `-a past`. A copy is another file.

A set that's saved in several formats side by side, such as `may.pbn` and `may.dup`, counts once. Such
*twins* are both planned or both archived, have the same folder and name, are read without a problem,
and hold exactly the same deals in the same order. Only the first of PBN, LIN, DUP and BRI is checked,
and the summary says how many files were left out. Files that differ at all in their deals are each
checked in full.

Twins may number their deals differently. A deal that `--boards` chooses in any of them is checked and
counted once, in the first that chooses it, with that file's name and number. A deal that none chooses
counts once as skipped. A later twin is left out just when it has no deal to check.

## Limits
Each of these can end in a wrong "No repeats." The first three kinds usually show in the counts of boards.

**A deal can be passed over without a word.**
- In PBN, text outside a Deal tag isn't a deal. That goes for a game in a closed comment, and for a mistyped tag
  such as `[Dael "N:…"]` in a game with no Board tag.
- If a comment has lost its closing brace, a later `}` can stand in for it, as in `[Event "Pairs :-}"]`. The
  deals between the two then count as part of the comment, unless another `{` stands among them.
- A stray quote can make a comment of a `;` in a later value, which hides the rest of its line, as in
  `[Site "C:\"] [Event "a;b"] [Deal "…"]`.
- A LIN deal with no `qx` is passed over if its key is mistyped as two other letters.

**A PBN file that was cut short can look whole.** That happens if it's cut between tags, in a `;` or `%` comment,
or after a `]` in a tag's value.

**A board can have a number that you don't expect, so that `--boards` skips it.**
- DUP and BRI boards always count from 1, so `--boards 25-48` skips a second session that's saved only in
  those formats.
- A LIN heading numbers the deal before it, so a file with each `ah` before its `md`, and no `qx`, is
  numbered one too high.
- A stray quote can hide just a Board tag. Its deal then takes the next number, or the next game's tag if
  no blank line parts them.

**Some changes during a check go unnoticed,** so leave the files alone until it ends.
- A file that's moved from one of the archive's folders to another can be missed.
- A planned file that's only renumbered can be cleared, though the boards that were counted weren't checked.
- A large PBN file that's swapped for another, and then swapped back, can lose deals.

## What's proved
Each proof is about one step of the check, and says that its answer is right if it gives one, not that it
never crashes. That every board and problem is carried from one step to the next, with its own file's name
and its place there, is only tested. So "no repeat is missed" isn't proved of the command as a whole.
A *fingerprint* and a *standard form* are explained under [How it works](#how-it-works).
`stet prove --list-claims` lists the claims, and the longer arguments are in src/proofs.

- **Deals.** A deal is accepted only if it has every card once and thirteen in each hand, and each card is
  read into the hand that it's written in. Only East's hand in LIN, and West's in DUP or BRI, can be left
  to hold the rest. A good PBN deal is never refused. For the other formats, that's only tested.
- **PBN files.** Each game is a board, a problem, or the board before at another table. A game needs a
  Board or a Deal tag outside any comment or string, and other text is passed over. A string, or a `;`
  or `%` comment, never hides a tag that begins a later line. The fast reader and the plain one both
  follow these rules (src/pbn_rules.stet), and find the same boards, and problems among the games on
  the same lines. Those are the same if every line ends with CR as if it ends with LF. For CR LF, for a
  mixture and for LIN, that's only tested.
- **Damaged PBN files.** If the reader comes to a tag that the file ends in, or to a string that closes on
  the quote of `[Deal "` with no `]` next, there's a problem on that line. A file with a zero byte has a
  problem if it's read whole. For one that's read in pieces, and for the zero's line, that's only tested.
- **Large PBN files.** Reading a file in pieces finds the same games as reading it whole, wherever it's
  divided. If the file doesn't change meanwhile, the pieces hold its real bytes, with no gap or overlap.
- **Other files.** Each record of a DUP or BRI file, even a short last one, is a board or a problem
  under its own number, and a board comes only from a whole record. Unless a LIN file has a problem,
  each `md` among its `key|value|` pairs is the deal of one of its boards. Finding the pairs is only tested.
- **Twins.** Among the files that are compared, two are twins just when they're in different formats, have
  exactly the same deals in the same order, and have no problem. A deal that's chosen in any file is
  marked to be checked in the first twin that chooses it, and in no later one. One that none chooses is
  marked as skipped just in the first. A file is left out just when it has an earlier twin and no deal to
  check. A problem is recorded if any of the files has one or can't be read. Choosing the files to
  compare, by folder and name, and acting on the marks, are only tested.
- **Standard forms.** Two deals have the same standard form just when an allowed change of seats and
  suits matches all the cards that count and all sixteen suit lengths. They then have the same
  fingerprint too. The vector code gives the same forms and fingerprints as the plain version.
- **Screening.** Fingerprints narrow down the boards to search. An archived board is kept if a planned
  board has its fingerprint. A planned board is marked to be read again just if another planned board, or
  a kept archived one, has its fingerprint. Reading it again is only tested.
- **The search.** It's given all the boards that the screening returns. Among those, it finds every repeat
  of an archived board or of an earlier planned one. Each that it finds has an allowed change that matches
  all the cards that count and all sixteen suit lengths. It's classed as exact only if all 52 cards match,
  and as near only if no allowed change matches all 52.
- **Runs.** They hold just the repeats that were found. In both files, a run's boards are next to each
  other and numbered one after another, and no run mixes exact and near repeats. No two runs could be
  joined, provided that no pair of boards was found twice.
- **Chosen boards.** In every pair that's handed to the report, the repeat is in the range of `--boards`,
  and the board that it repeats is in the range or archived. The steps that count boards and drop them treat
  each as checked if it's in the range, and as skipped if it isn't, unless it's marked as left to a twin.
  A problem is recorded if some are counted as skipped and none as checked. That no chosen board is lost
  elsewhere, and that the printed counts are right, is only tested.
- **The all-clear.** The check ends with 0, and chooses "No repeats." as its last line, just when no
  repeat was found and no problem was recorded. A recorded problem makes it end with 2. The step that
  takes in a whole file's boards records one if there are none, or if the file's reader found a problem.
  That every file that can't be opened or read becomes a problem is only tested.

## What's only tested
The whole command is compared with a plain version that tries every change on every pair, card by card
(src/model.tests). These jobs have only tests:

- Understanding the options, and listing the files and folders, with the problems met there.
- That each archived file is read once, and none is taken for another. One test draws overlapping names
  in several spellings, and works out from the true paths what has to be read.
- Carrying boards and problems from one step to the next: reading every listed file, moving a large
  file's pieces to their lines and positions, reading it whole if that fails, and reading the marked
  boards again. One test fails each of the disk's calls in turn, and expects the whole report or one that
  says it's incomplete.
- That the same boards give the same repeats and runs in any formats, and which reader and record size
  a file's ending picks.
- A LIN file's pairs, lines and board numbers, which are compared with a plain version, and that a bad
  key, an unfinished pair or a board with no deal is a problem.
- Which files are compared as twins, and that those that are kept have their own places. One test draws
  files, spells their names in several ways, and works out from the rules which have to be left out.
- That with `--boards` the whole command still finds every chosen board's repeats and runs, searches
  all of the archive, and prints the right counts. One test draws board numbers and a range, and
  compares those with the plain version's. Another draws twins that are numbered differently.
- That each pair is reported once, that no board repeats itself, and that the change shown is the
  simplest. (A planned file that's named again does repeat itself.)
- Noticing a comment that has lost its closing brace, or a part of a file that's in UTF-16. The tests
  write known deals, damage or join the files, and expect every deal or a problem. Others cut or zero a
  file at every place, or draw stray quotes, and expect the deals around the damage too.
- The report's words: its labels and totals, and that following the printed changes turns the earlier
  deal into the planned one.
- That src/pbn_rules.stet is what PBN means, that both PBN readers word a problem alike, and that usual
  files take the fast paths.

## What's checked as it runs
Planned boards that are read again must still have the fingerprints that they had. A large PBN file's size,
identity and time of change must be the same after it's read as before.

## How it works
1. The names are turned into a list of files, each with its format (src/sources.stet). The files are read on
   all cores (src/reading.stet), and so is a large PBN file, a window at a time (src/large_files.stet).
2. Each format's reader returns boards and problems (src/contents.stet). In PBN, lone CRs are first turned into
   LFs (src/lone_crs.stet). Vector code then finds the games (src/games.stet, src/fast_games.stet), and checks
   eight deals at once, packing each card's owner into two bits (src/tidy_deals.stet). Unusual text takes a
   slower, general path. Once all of a file has been read, src/flaws.stet decides what's wrong with it.
3. Vector shuffles rotate each deal's seats and sort its suits to reach a standard form
   (src/standard_form.stet), which is boiled down to a fingerprint of five bytes. Ignored low cards are
   put in order of seat, so that the form keeps just how many each hand has.
4. Only the planned boards' fingerprints are kept (src/kept.stet), and the archive is sifted by them. The few
   planned boards whose fingerprints are shared are read again (src/screening.stet). Those that `--boards`
   skips are only dropped then (src/choices.stet), so the option saves no reading.
5. The boards that are left are matched by their whole standard forms (src/repeats.stet), joined into runs
   (src/runs.stet) and reported (src/report.stet).

A module's tests are in the .tests file beside it. Those of the whole command are in src/behavior, with a file
for each subject, apart from the command line's, which are in src/main.tests. The scripts in test/ run the built
program. `stet prove` proves the claims, and `stet test --scripts` runs all the tests. NOTES.md has the finer rules.

## Speed
These times are for 400 years of daily sessions (5,256,000 deals, 2.3 GB of PBN) on four cores with
AVX-512, with the files in the system's cache. Forty years take about a tenth as long, and under
8 MB. `--ignore-low 9` adds about a tenth at most, and a processor with only AVX2 about a third.

| Checking | As 146,000 files | As one file |
|-|-|-|
| An evening's 36 boards against it | 0.49 s, 8 MB | 0.23 s, 4 MB |
| A year's 13,140 boards against it | 0.49 s, 8 MB | 0.22 s, 5 MB |
| The archive against itself | 0.52 s, 45 MB | 0.24 s, 41 MB |

Over half of that time is the system's, in opening and copying the files.

A LIN, DUP or BRI file is read whole, on one core, and so is a PBN file that has one of those beside it
under the same name (src/namesakes.stet). Forty years saved in all four formats take 0.4 s and 20 MB as
58,400 files, or 1.3 s and 240 MB as one file in each.

A pipe is read whole, and makes the program keep every planned board. Every matching pair is held
until it's printed. Forty years against themselves take well under a second up to `-l Q`. With `-l K`,
they have about 200,000 chance matches, which take under 2 s and 150 MB, and print 200 MB. That grows
with the square of the archive.
