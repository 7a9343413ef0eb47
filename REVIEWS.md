# Reviews

## 2027-01-09, at 3734e82 (after `--boards`)
**I found no bug.** Five gaps that README.md or NOTES.md already name can end in a wrong "No repeats.",
so they're listed below for the owner to decide.

### What I tried, on the built program
- About 21,000 drawn commands against a model of my own, comparing the whole report and the exit code.
  They mixed the four formats, twins, overlapping archive names, pipes, files of several megabytes, LF, CR LF
  and CR, shuffled board numbers, symmetric deals, `--boards` and the other options. None differed.
- About 25,000 files with a few bytes damaged, some of them where a large file is cut into pieces. None
  crashed it, and each large one gave the same answer as a file and as a pipe.
- The edges of `--boards`; names in Latin-1, or with line breaks; links, loops and named pipes; the report
  piped back in; a full output; a low limit on open files.
- Forty years in one file and in 14,600 folders, with 29,200 names on the command line, and with `-l K`;
  and up to 120 MB of junk, blank lines or comments. No run took over 5 s.
- A file replaced, cut short or removed during a check. Only gaps 3 and 4 gave a wrong answer.

I didn't try files that the user may not read, or a processor other than this machine's.

### Gaps for the owner, likeliest to hurt first
1. **`--boards` can skip a whole file without naming it.** `ev/evening.pbn` has boards 25-48, its twin
   `ev/evening.dup` has them as records 1-24, and `ev/side.pbn` has fresh boards 1-24. Twelve of the
   evening's deals are in `old.pbn`. `ev -a old.pbn --boards 1-24` checks only `side.pbn`, says "No repeats."
   and exits with 0. With the DUP file and `side.pbn` alone, it reports the twelve. Likewise, a second
   session that's saved only as DUP is numbered from 1, so `--boards 25-48` skips all of it, and that's no
   problem if another planned file has such boards. Only the counts show it. Should a planned file with
   no chosen board be named, or be a problem? (The twins' part is the open question in NOTES.md.)
2. **`--boards` can go by numbers that the director doesn't see in the file.** With Board tags `A13` to
   `A48`, the boards are numbered 1-36. So `--boards 13-24` checked `A25` to `A36`, and said "No repeats.",
   though `A13` to `A24` were all archived. And where lines end with a bare CR, a game with no Board tag takes
   the next game's tag: an untagged deal, and then boards 25 and 26, were numbered 25, 26 and 26.
   `--boards 25` missed board 25's repeat, which it finds if the lines end with LF.
3. **A planned file that's renumbered during a check can be cleared unchecked.** Its boards 1-12 were
   archived. During `--boards 1-12`, I replaced it with the same deals numbered 13-60. The answer was
   "Checked 12 planned boards", "No repeats." and 0. The old file has twelve repeats, and the new one has no
   board chosen, so neither deserves the all-clear.
4. **A large PBN file that's swapped out and back during a check can lose deals.** Two versions of a 49 MB
   archive both had two of the planned deals, one at its end and one at its start. I moved the second into
   the first's place for a few milliseconds, and then moved the first back. 21 of 200 runs said
   "No repeats." and exited with 0. Replacing it just once gave the right answer in all of 200 runs.
5. **Some deals are passed over without a word.** Each of these hid a repeat, and got the all-clear:
   a comment with no closing brace, if a later tag has a `}`, as in `[Event "Pairs :-}"]`; a LIN file joined
   to the end of a PBN file; `[Dael "…"]` with no Board tag; and `mf|…|` for `md|…|` with no `qx`. An earlier
   ticket accepts that text outside a Deal tag, or in a closed comment, isn't a deal.
