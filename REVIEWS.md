# Reviews

## 2027-01-07, at adf95cf
**No bug was found.** All of this was tried on the built program:

- The 24 given cases, and examples/final.txt.
- 1,877 random games and 300 circuits of them, against a new second-by-second model. They mixed
  `lineup`, `sub`, goals and penalties at one stoppage, with short teams, caps and overtime.
  Breaches, lineup and player tables, standings and exit codes all agreed. Each game also gave the
  same record when it was mistyped and corrected.
- 1,000 logs with no `lineup` line, against the build from before that event. None differed.
- `lineup` lines at a period's break, at a penalty's last second, in corrections, and malformed.
- 10,000 logs with damaged words, and also huge numbers and control characters. None crashed it.
- A log cut short at every byte, doubled, or read through a link or a slow pipe. Odd file names, a
  folder, a record piped back in, and full or closed output.
- Logs of about 120,000 lines and a circuit of 2,016 games, each under 0.2 s. A player with 20,000
  penalties waiting took 0.7 s.

### For the owner to decide
These break no rule in README.md or NOTES.md, but could hurt a user. The worst is first.

1. **A name can still hide a breach.** `player HAW 12 2 ½ Jo` makes a 2.0 called "½ Jo", and
   `Jo // not +female` gives Jo the allowance. With either, a lineup of 8.5 got the all-clear at a
   limit of 8.0. README.md's own examples, which the owner has accepted, behave as it says.
2. **A game that wasn't played counts as a draw.** If a forfeit or a called-off game is typed as
   `P1 8:00 end`, each team gets 1 point in the standings. No line awards a game to a team.
3. **A mistyped code or number escapes Roster differences.** With `HWK` for `HAW` throughout one
   log, the standings have two rows called Harbour Hawks. If Ravi Nair is number 7 and a 3.0 in one
   log, and number 17 and a 2.5 in the next, he is two players. Neither gets a notice.
4. **Two logs of one game can count twice.** Adding `P4 0:00 lineup OWL 3 8 10 14` to a copy of
   examples/final.txt, before its `end`, only repeats a lineup. But a circuit of both gives the
   Hawks two wins. The owner has accepted this.
5. **A mistyped overtime adds time.** After a tie, `OT11 1:00 goal HAW` and `OT11 0:00 end` give
   "Final, 65:00 played", and the lineups are credited with ten overtimes that have no event.
6. **NOTES.md's two open questions** are still open, and the program does as they say. In both, it
   departs from the ticket's words in order to keep an earlier rule.

## 2027-01-07, a second review, at feb8dbe
**One small bug was found, which changes no figure or verdict.** This review looked where the first
didn't:

- README.md's `stet release` command in a fresh clone, and the program that it builds.
- 1,772 random games in 400 circuits, against a new model of the score by period, "On court now",
  the play by play, Games, Roster differences, and a circuit's lineups and players in their order.
  They had tabs, CR LF, byte-order marks, accented codes and tags in mixed case, and codes such as
  `none`, `fix` and `P1`, but no `sub` lines or penalties. All agreed.
- Every Unicode character that a name can have, and logs in UTF-16 and Latin-1, which are refused.
- Chains of voids, miscounted corrections, joined lines, and doing what a message says to do.
- Typing at a terminal, signals while it reads, and a stall of 130 s in its input, its output or its
  messages. Nothing was lost, even of 50,000 messages, and no partial record was printed.
- A circuit of 3,000 files, with only 32 allowed open and an empty environment. It took 0.2 s.

Below, line numbers are those of examples/final.txt.

### Bug
1. **The list of corrections garbles a line that was typed with tabs.**
   - Input: `sed '33s/ /\t/g' examples/final.txt | tmp/main`. A roster pasted from a spreadsheet has
     such tabs too, and it happens for a `void` as well as for a `fix`.
   - Right answer: `Line 36 changed line 33 from 'P1 0:40 goal HAW 4' to 'P1 0:40 goal HAW 11'`.
     SPEC.md asks for a clean record, and a tab parts words everywhere else, even in the new text of
     that same fix. NOTES.md's rule on U+FFFD is for control characters in names.
   - What it did: `Line 36 changed line 33 from 'P1�0:40�goal�HAW�4' to 'P1 0:40 goal HAW 11'`.

### For the owner to decide
These are in addition to the first review's. The worst is first.

1. **A circuit doesn't show that its logs have different limits.** With `limit 8.5` typed on line 4,
   the Owls' breach is gone. A circuit of that log and a legal game at 8.0 gives the all-clear and
   exits with 0. It has no notice, and the report shows neither limit.
2. **The advice for a repeated goal can strike out a good line.** Add `fix 43 P3 5:05 goal OWL 3`,
   where 42 was meant. The message says "Type 'void 43'", but line 43 is a substitution. With that
   void the log is accepted, and the Owls' breach grows from 1:35 to 14:20. `void 50` was the cure.
3. **Two roster lines joined together can hide a breach.** End line 26 with
   `player OWL 15 2.0 Ann Lee +female`. Number 14 is then "Yuki Mori player OWL 15 2.0 Ann Lee" and
   has Ann's allowance, so the game gets the all-clear. That needs number 15 never to play. A goal
   joined to a player's line is lost in the same way.
4. **A lone CR at either end of a line is accepted,** though one further inside is refused. Put two
   before the LF of the blank line 28. An editor that counts a lone CR as a break then has the
   Hawks' first goal on line 30, but `void 30` strikes out the Owls' goal.
5. **A penalty typed twice is served twice,** whereas a goal typed twice is refused. With line 31
   repeated, Kofi Mensah has 0:44 in the box and not 0:14. Two penalties at once can be real.
6. **"Either case" doesn't hold for Turkish İ and ı.** `İZM` in one log and `izm` in another are two
   teams in the standings. With `allowance kadın 0.5`, `+KADIN` is refused, and `Ayşe KADIN` is
   taken as a name, with no allowance and no warning.
