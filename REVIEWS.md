# Reviews

## 2027-01-09, at 3734e82 (after `--boards`)
**I found no bug.** Five gaps that README.md or NOTES.md already name can end in a wrong "No repeats.",
so they're listed below for the owner to decide.

### What I tried, on the built program
- About 21,000 drawn commands against a model of my own, comparing the whole report and the exit code.
  They mixed the four formats, twins, overlapping archive names, pipes, files of several megabytes, LF, CR LF
  and CR, shuffled board numbers, symmetric deals, `--boards` and the other options. None differed.
- About 25,000 files with a few bytes damaged, some of them where a large file is cut into pieces. None
  crashed it, and each large one gave the same answer as a file and as a pipe.
- The edges of `--boards`; names in Latin-1, or with line breaks; links, loops and named pipes; the report
  piped back in; a full output; a low limit on open files.
- Forty years in one file and in 14,600 folders, with 29,200 names on the command line, and with `-l K`;
  and up to 120 MB of junk, blank lines or comments. No run took over 5 s.
- A file replaced, cut short or removed during a check. Only gaps 3 and 4 gave a wrong answer.

I didn't try files that the user may not read, or a processor other than this machine's.

### Gaps for the owner, likeliest to hurt first
1. **`--boards` can skip a whole file without naming it.** `ev/evening.pbn` has boards 25-48, its twin
   `ev/evening.dup` has them as records 1-24, and `ev/side.pbn` has fresh boards 1-24. Twelve of the
   evening's deals are in `old.pbn`. `ev -a old.pbn --boards 1-24` checks only `side.pbn`, says "No repeats."
   and exits with 0. With the DUP file and `side.pbn` alone, it reports the twelve. Likewise, a second
   session that's saved only as DUP is numbered from 1, so `--boards 25-48` skips all of it, and that's no
   problem if another planned file has such boards. Only the counts show it. Should a planned file with
   no chosen board be named, or be a problem? (The twins' part is the open question in NOTES.md.)
2. **`--boards` can go by numbers that the director doesn't see in the file.** With Board tags `A13` to
   `A48`, the boards are numbered 1-36. So `--boards 13-24` checked `A25` to `A36`, and said "No repeats.",
   though `A13` to `A24` were all archived. And where lines end with a bare CR, a game with no Board tag takes
   the next game's tag: an untagged deal, and then boards 25 and 26, were numbered 25, 26 and 26.
   `--boards 25` missed board 25's repeat, which it finds if the lines end with LF.
3. **A planned file that's renumbered during a check can be cleared unchecked.** Its boards 1-12 were
   archived. During `--boards 1-12`, I replaced it with the same deals numbered 13-60. The answer was
   "Checked 12 planned boards", "No repeats." and 0. The old file has twelve repeats, and the new one has no
   board chosen, so neither deserves the all-clear.
4. **A large PBN file that's swapped out and back during a check can lose deals.** Two versions of a 49 MB
   archive both had two of the planned deals, one at its end and one at its start. I moved the second into
   the first's place for a few milliseconds, and then moved the first back. 21 of 200 runs said
   "No repeats." and exited with 0. Replacing it just once gave the right answer in all of 200 runs.
5. **Some deals are passed over without a word.** Each of these hid a repeat, and got the all-clear:
   a comment with no closing brace, if a later tag has a `}`, as in `[Event "Pairs :-}"]`; a LIN file joined
   to the end of a PBN file; `[Dael "…"]` with no Board tag; and `mf|…|` for `md|…|` with no `qx`. An earlier
   ticket accepts that text outside a Deal tag, or in a closed comment, isn't a deal.

## 2027-01-09, at b691580 (a second look, where the first didn't go)
**I found no bug.** Four more gaps can end in a wrong "No repeats.", so they're listed for the owner too.
The five above still stand, since no code has changed.

### What I tried, on the built program
- 4,800 drawn checks against a model of my own, comparing every pair's files, numbers, lines and label, on
  1 to 16 cores. The PBN was as results and commentaries have it: several tables, `#` values, auctions, score
  tables, long comments that quote deals, and tags in Shift-JIS or GBK. None differed.
- Other x86 processors: 200 of those checks again with only AVX2 (under valgrind), and 600 on the code for
  processors without it (chosen in gdb). The reports were the same.
- About 5,400 runs with system calls made to fail by strace, as for a file or folder that may not be read,
  a bad disk or a stale mount. A file that couldn't be read was never lost in silence. A real path that
  couldn't be found had files counted twice, as NOTES.md says, and a folder that was said to be deleted as it
  was listed counted as empty. If no thread can be started, it stops with 102, and prints no report.
- Pipes that stall for 150 s, a 70 s pause, stop signals, closed or full streams, 200,000 problems with a slow
  reader, standard input from a file or a here-document, and 47 odd names for files, folders and twins.
- A 4.6 GB file as planned, archived, piped and beside a LIN file; 300,000 files in one folder; and forty years
  on one line, with bare CRs, with no Board tags or with thirteen tables a board. No run took over 6 s. Folders
  nested 2,500 deep are a problem, and not a crash.

I didn't try ARM, another system, or a disk that ignores case.

### More gaps for the owner, likeliest to hurt first
6. **A PBN file that's cut short or partly zeroed can get the all-clear.** `old.pbn` has 36 boards with the
   fifteen usual tags (10,575 bytes), and its last deal is planned again. I cut it at 1,482 places, most in
   the middle of a tag, and 632 gave "No repeats." and 0. With zero bytes from 4,096 on, as a crash can leave,
   it gave "14 archived boards" and "No repeats." With just bytes 4,096 to 8,191 zeroed, ten repeats were
   lost in the same way. A zeroed end was always a problem in LIN and DUP, and so was a cut inside a pair or
   a record. I don't call it a bug, since those deals are no longer in the file, and other text is passed over
   by design. But only the count shows it, which nobody knows for a whole archive. Should a file that ends
   inside a tag, or has a run of zero bytes, be a problem under rule 6?
7. **A LIN file whose headings come before their deals is numbered one too high.** With
   `ah|Board 25|md|…|` up to `ah|Board 48|md|…|` and no `qx`, the boards are 26-49, as the ticket's rule has it.
   Board 48 was archived. `--boards 25-48` checked 23 boards, skipped that one, and said "No repeats."
   This is another way into gap 2.
8. **A stray quote hides a whole game that's on the same line.** After a good first game,
   `[Site "C:\Bridge\"] [Board "2"] [Deal "…"]` is passed over without a word, and its repeat gets the
   all-clear. So is that game after `[Event "12" Cup"]`. Its Board and Deal tags are sound, but count as inside
   a string. With a line for each tag, it's read.
9. **A file that's moved between two of the archive's folders during a check can be missed.** With 14,600
   other files, I moved `past/inbox/x.pbn`, which had the repeat, to another folder of `past`, once, in the first
   12 ms. Of 300 runs, 27 found the repeat, 257 said that the check was incomplete, and 16 said "No repeats."

Two smaller things end with a problem, and so mislead nobody. The `._may.dup` that a Mac leaves beside
`may.dup` is read as deals, and gave 27 problems. And if `latest` is a link to `past/may.dup`, then
`-a latest -a past` reads that file only as PBN, and finds no deals, though `-a past -a latest` finds its repeat.
