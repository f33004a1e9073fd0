# Reviews

## 2027-01-07, at adf95cf
**No bug was found.** All of this was tried on the built program:

- The 24 given cases, and examples/final.txt.
- 1,877 random games and 300 circuits of them, against a new second-by-second model. They mixed
  `lineup`, `sub`, goals and penalties at one stoppage, with short teams, caps and overtime.
  Breaches, lineup and player tables, standings and exit codes all agreed. Each game also gave the
  same record when it was mistyped and corrected.
- 1,000 logs with no `lineup` line, against the build from before that event. None differed.
- `lineup` lines at a period's break, at a penalty's last second, in corrections, and malformed.
- 10,000 logs with damaged words, and also huge numbers and control characters. None crashed it.
- A log cut short at every byte, doubled, or read through a link or a slow pipe. Odd file names, a
  folder, a record piped back in, and full or closed output.
- Logs of about 120,000 lines and a circuit of 2,016 games, each under 0.2 s. A player with 20,000
  penalties waiting took 0.7 s.

### For the owner to decide
These break no rule in README.md or NOTES.md, but could hurt a user. The worst is first.

1. **A name can still hide a breach.** `player HAW 12 2 ½ Jo` makes a 2.0 called "½ Jo", and
   `Jo // not +female` gives Jo the allowance. With either, a lineup of 8.5 got the all-clear at a
   limit of 8.0. README.md's own examples, which the owner has accepted, behave as it says.
2. **A game that wasn't played counts as a draw.** If a forfeit or a called-off game is typed as
   `P1 8:00 end`, each team gets 1 point in the standings. No line awards a game to a team.
3. **A mistyped code or number escapes Roster differences.** With `HWK` for `HAW` throughout one
   log, the standings have two rows called Harbour Hawks. If Ravi Nair is number 7 and a 3.0 in one
   log, and number 17 and a 2.5 in the next, he is two players. Neither gets a notice.
4. **Two logs of one game can count twice.** Adding `P4 0:00 lineup OWL 3 8 10 14` to a copy of
   examples/final.txt, before its `end`, only repeats a lineup. But a circuit of both gives the
   Hawks two wins. The owner has accepted this.
5. **A mistyped overtime adds time.** After a tie, `OT11 1:00 goal HAW` and `OT11 0:00 end` give
   "Final, 65:00 played", and the lineups are credited with ten overtimes that have no event.
6. **NOTES.md's two open questions** are still open, and the program does as they say. In both, it
   departs from the ticket's words in order to keep an earlier rule.
