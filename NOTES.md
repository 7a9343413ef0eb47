# Notes

## Open questions
- Should a stray quote be a problem on any line that has a Deal tag after it? It can also turn a `;` in a
  later value into a comment, as in `[Site "C:\"] [Event "a;b"] [Deal "…"]`. No string closes at that Deal
  tag, so for now it's passed over like any other deal in a comment.
- Should a Board tag that a stray quote hides be read, or be a problem? For now its deal is numbered as if
  it had none, so `--boards` may skip it.

## Rules that must always hold
1. A deal is accepted only if it has every card once, and thirteen in each hand.
2. No repeat is missed: whatever a plain search through all the allowed changes finds is reported.
3. No repeat is made up: the change that I'm shown really turns the earlier deal into the planned one.
4. A match that ignores low cards is never called exact, and an exact one is never called anything else.
5. A run has only boards that repeat, in order, and is never cut short without a reason.
6. I'm never given the all-clear if a file, or a deal in any of the four formats, couldn't be read.
7. A near repeat is reported just when one allowed change matches the cards that count and all sixteen
   suit lengths, and the change that I'm shown does that.
8. Naming part of the archive again changes nothing in the answer, and no archived file goes unread
   because it was taken for another.
9. The same boards give the same repeats and runs, whichever formats they're in.
10. Leaving out a twin never hides a deal or a problem.
11. A board that `--boards` skips is never listed as a repeat, or as what another board repeats.
12. A deal that `--boards` chooses in any planned file is checked, whatever twins it has.
13. I'm never given the all-clear for a PBN file that holds a zero byte, ends inside a tag, or has a Deal
    tag whose opening quote closes an earlier string.
14. A file gives the same answer whether its lines end in LF, CR LF or CR.

## Other rules
- A mirror image isn't a repeat, as when East and West have swapped hands and North and South haven't.
- A run is two or more boards that are next to each other, and numbered one after another, in both
  files. Its boards may be renumbered, and each may have its own change. They're all exact or all
  near, so a near repeat in a reused set splits the run.
- Every matching pair is reported, however many there are. Of two planned boards, the one that's
  named or listed later is the repeat. The totals count each planned board once, as exact if any of
  its matches is.
- If several changes match a pair's high cards and suit lengths, the one shown moves the fewest low
  cards, then the fewest suits, and then turns the fewest seats clockwise. Low cards are named as they
  are after the seats and suits have changed.
- Dealer, vulnerability, date and every other tag but Board and Deal play no part.
- In PBN and LIN, a CR alone ends a line just as an LF does, and a file may mix them. One or more CRs
  just before an LF are part of that one line end. So is a CR before an LF in UTF-16 or UTF-32.
- A board takes the first number in its Board tag, even one that isn't in quotes, and a sign is no part
  of it. If there's none, or it's 2^32 or more, the board takes the number after the one before it.
- Games in a row with the same board number and the same deal are one board, played at several tables.
- These make the check incomplete: a misdeal, a deal with an unknown hand, a board with no deal, a
  comment that's never closed, a tag in UTF-16, a bad key or an unfinished pair in LIN, a bad or short
  record, a file with no deals, a named folder with no deal files, and, inside a folder, a link or a
  pipe with a deal file's name. A link or a pipe that's named on the command line is read.
- A comment in braces that holds both a Deal tag and another `{` counts as never closed. The rest of
  a file is unread after such a comment, or a tag in UTF-16.
- A PBN file's zero bytes are one problem, on the line of the first, which is listed after the file's
  others. They aren't another problem if that line has one already, or if the file is reported as UTF-16.
  A tag is in UTF-16 (or UTF-32) if the character after its `[` is, so other zero bytes there are read past.
- A Deal tag that's cut short is one problem, and its deal is still checked if it has its closing quote.
  A game that's cut in another tag, between its Board and its Deal, also has no deal, which is a second.
- Each deal that a stray quote hides is one problem, ends its game, and is numbered like a misdeal. A
  string that ends as in `[Event "A new [deal"]`, with a `]` after its quote, hides none.
- A deal file is named `*.pbn`, `*.lin`, `*.dup` or `*.bri`, in either case. Other files in a folder are
  counted in the summary, and not read. One that's named on the command line is read as PBN. The format
  goes by the name that a file is first reached under, even if that's a link's.
- If an archive option comes between two planned names, nothing is read, and the exit code is 2. Other
  options may come between them, and archive options may come on both sides.
- An archived file has the name and the place in the order where it's first reached, even if it's only
  read because a later option names it outright. It then isn't counted as passed over.
- A named folder needs no deal files if it, or every file in it, was reached before in the archive.
- Archived files are told apart by their real paths, so two hard links are two files. One that's
  reached through two mounts, or whose real path can't be found, may be read twice. A name that can't
  be looked up is one problem for each spelling, apart from `./` and extra slashes. A link inside a
  folder is a problem even if it's also named.
- A file that's both planned and in the archive, or is planned twice, repeats itself. It isn't left
  out for that, since that would clear a set that was picked from the archive by mistake.
- Part of a planned file may be read twice. If its deals have changed in between, the check starts
  again and reads each file once.

### Choosing boards
- What can't be read is a problem even if its number is outside the range (rule 6). It counts as
  neither chosen nor skipped.
- Twins are found by all their deals, before any board is skipped. A run ends where the next deal is
  checked in another twin.
- That no board is chosen is one problem for the whole plan. One file may have none if another has some.
- FROM and TO are digits alone, and may be 0, have leading zeros or be of any size. If `--boards` is
  given twice, the last one counts, as with `-l`.
- If a planned file is only renumbered between its two readings, the repeats go by its new numbers, and
  the counts of chosen and skipped boards by its old ones.

### LIN
- A deal is on the line of its `md` key. It takes the first number in its own `qx`, else in the first
  `ah` that has one before the next `qx` or `md`, else the number after the one before. A misdeal or a
  board with no deal counts as the one before. As in PBN, a number of 2^32 or more counts as none.
- Deals in a row with the same number and cards are one board, unless a problem comes between them.
- East holds the remaining cards if East's hand is missing or has no cards, as in `SHDC`. A suit's
  letter may come twice in a hand. A deal with no dealer's digit, a fifth hand (even an empty one),
  white space or `10` for a ten is a problem.
- A bad key or an unfinished pair is one problem, and the rest of the file is unread. A `qx` that's
  still waiting for its deal there isn't a second problem.

### DUP and BRI
- Boards are numbered by their records, from 1. A bad record is one problem, as in
  `may.bri: record 3: HK is dealt twice`. So is a short last one, even if it has all its cards or is
  only a line break.

### Twins
- Twins are both planned or both archived, in one folder, in different formats, with the same name
  before the ending, no problems, and exactly the same deals in the same order. A file is left out just
  if it has a twin that comes earlier in PBN, LIN, DUP and BRI, and has no deal to check.
- The folder and the name are those of the file's real path, so a link stands for what it leads to. If
  a real path can't be found, the spelling is used, and twins may then each be checked in full.
- The ending is what follows a name's last dot, so `may.txt` or `may`, named outright, can be a twin of
  `may.lin`. Case counts in the rest of the name, so `May.pbn` can't.
- A twin that's planned twice is left out twice, and counted twice. If it has deals to check, those
  repeat themselves.
