# Notes

## Rules that must always hold
1. A deal is accepted only if it has every card once, and thirteen in each hand.
2. No repeat is missed or made up. A pair is reported just when one allowed change matches the cards that
   count and all sixteen suit lengths, and the changes that are shown turn the earlier deal into the planned one.
3. A match that ignores low cards is never called exact, and an exact one is never called anything else.
4. A run has only boards that repeat, in order, and is never cut short without a reason.
5. The all-clear is never given if a file, or a deal in any of the four formats, couldn't be read. That includes
   a PBN file that holds a zero byte, ends inside a tag, or has a Deal tag whose opening quote closes an
   earlier string.
6. Naming part of the archive again changes nothing in the answer, and no archived file goes unread because it
   was taken for another.
7. The same boards give the same repeats and runs in any format, and a file gives the same answer whether its
   lines end in LF, CR LF or CR.
8. A twin never hides a problem or a deal, even one that `--boards` chooses in only one of the twins.
9. A board that `--boards` skips is never listed as a repeat, or as what another board repeats.

## Other rules
These are the rules that neither SPEC.md nor README.md gives.

### Repeats and runs
- A mirror image isn't a repeat, as when East and West have swapped hands and North and South haven't.
- A run is two or more boards that are next to each other, and numbered one after another, in both files. Its
  boards may be renumbered, and each may have its own change. They're all exact or all near, so a near repeat
  in a reused set splits the run. A run also ends where the next deal is checked in another twin.
- Every matching pair is reported, however many there are. Of two planned boards, the one that's named or
  listed later is the repeat. The totals count each planned board once, as exact if any of its matches is.
- If several changes match a pair's high cards and suit lengths, the one shown moves the fewest low cards, then
  the fewest suits, and then turns the fewest seats clockwise. Low cards are named as they are after the seats
  and suits have changed.

### Names, files and folders
- Options other than `--archive` may come between two planned names, and `--archive` may come on both sides.
- A file with no deals is a problem. So is a named folder with no deal files, unless it, or every file in it,
  was reached before in the archive.
- Inside a folder, a link is a problem even if it's also named, and so is a pipe with a deal file's name that
  isn't. A link or a pipe that's named on the command line is read.
- A file has the name and the format that it's first reached under, even if that name is a link's. An archived
  file also has that place in the order, even if it's only read because a later option names it outright. It
  then isn't counted as passed over.
- Archived files are told apart by their real paths, so two hard links are two files. One that's reached
  through two mounts, or whose real path can't be found, may be read twice. A name that can't be looked up is
  one problem for each spelling, apart from `./` and extra slashes.
- A file that's both planned and archived, or is planned twice, repeats itself. Leaving it out would clear a set
  that was picked from the archive by mistake. A twin that's planned twice, and has no deal to check, is left
  out twice and counted twice.
- Part of a planned file may be read twice. If its deals have changed in between, the check starts again and
  reads each file once. If it's only renumbered, the repeats go by its new numbers, and the counts of chosen and
  skipped boards by its old ones.

### PBN and LIN
- One or more CRs just before an LF are part of that one line end. So is a CR before an LF in UTF-16 or UTF-32.
- A board with no number, or one of 2^32 or more, takes the number after the one before it. A sign is no part of
  a number. A misdeal, a hidden deal or a board with no deal is a problem, and is numbered like any other board.
- Deals in a row with the same number and the same cards are one board that was played at several tables, unless
  a board that can't be read comes between them.

### PBN
- The dealer, the vulnerability and every other tag but Board and Deal play no part in a board. A Board tag's
  number needn't be in quotes. A deal with an unknown hand is a problem.
- A comment that's never closed, or a tag in UTF-16, is a problem, and the rest of the file is unread. A comment
  in braces that holds both a Deal tag and another `{` counts as never closed. A tag is in UTF-16 (or UTF-32) if
  the character after its `[` is, so other zero bytes there are read past.
- A file's zero bytes are one problem, on the line of the first, which is listed after the file's others. They
  aren't another problem if that line has one already, or if the file is reported as UTF-16.
- A Deal tag that's cut short is one problem, and its deal is still checked if it has its closing quote. A game
  that's cut in another tag, between its Board and its Deal, also has no deal, which is a second problem.
- Each deal that a stray quote hides is one problem, and ends its game. A string that ends as in
  `[Event "A new [deal"]`, with a `]` after its quote, hides none.

### LIN
- A deal is on the line of its `md` key. It takes the first number in its own `qx`, or else in the first `ah`
  that has one before the next `qx` or `md`.
- East holds the remaining cards if East's hand is missing or has no cards, as in `SHDC`. A suit's letter may
  come twice in a hand. A deal with no dealer's digit, a fifth hand (even an empty one), white space or `10` for
  a ten is a problem.
- A bad key or an unfinished pair is one problem, and the rest of the file is unread. A `qx` that's still
  waiting for its deal there isn't a second problem.

### DUP and BRI
- A bad record is one problem, as in `may.bri: record 3: HK is dealt twice`. So is a short last one, even if it
  has all its cards or is only a line break.

### Choosing boards
- A deal that can't be read counts as neither chosen nor skipped.
- That no board is chosen is one problem for the whole plan. One file may have none if another has some.
- FROM and TO are digits alone, and may be 0, have leading zeros or be of any size. If `--boards` is given
  twice, the last one counts, as with `-l`.

### Twins
- Twins are found by all their deals, before any board is skipped.
- Their folder and name are those of the real path, so a link stands for what it leads to. If a real path can't
  be found, the spelling is used, and twins may then each be checked in full.
- The ending is what follows a name's last dot, so `may.txt` or `may`, named outright, can be a twin of
  `may.lin`. Case counts in the rest of the name, so `May.pbn` can't.
