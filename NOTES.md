# Notes

## Open questions
There are none.

## Rules that must always hold
1. Every lineup that played over its limit is reported, and no other is. Points are exact halves.
2. My `sub` and `lineup` lines at one stoppage are judged together, never a line at a time.
3. A player serving a penalty still counts toward the limit.
4. Each team's lineup times add up to the game time played, to the second.
5. Every goal is credited to exactly one lineup of each team, so the balances add up to the score.
6. A corrected log gives the same game as one that was typed right the first time.
7. A log that contradicts itself gets no record, and I'm told which line to look at.
8. No record credits a team with two goals at the same period and clock.
9. No record rests on a limit or a cap above 18.0, an allowance above 2.0 or a class above 4.5.
10. Every total of a circuit is the sum of the records of the games that count, each once. So a game
    that wasn't played adds nothing to any points or total, and a team's lineups add up to its
    playing time, and to its goals for and against in the standings.
11. The order of a circuit's files changes no total and no place.
12. Every breach in any game's record is in the circuit's report.
13. After a `lineup` line is accepted, the players on court are the ones that it names.
14. A circuit whose logs differ in limit or cap always says so.
15. A log gives the same record whether spaces or tabs part its words.

## Other rules
Reading a log:
- The log has to be UTF-8, and its lines end with LF or CR LF. Another line break, such as a lone
  CR, is refused inside a line or at either end of it, even in a comment or on a blank line. A
  correction can't mend either mistake. One CR at the very end of the log is accepted.
- The file `-` is standard input, for one game or in a circuit.
- Header, roster and `start` lines hold for the whole game, wherever they're typed.
- Points start at 0.0, even for a class. A clock shows at most 99:59, and a game has at most 99
  periods and 99 overtimes.
- A player's number is a whole number, so 07 is 7, and 00 is 0.
- A +tag with no allowance in the header is refused. Two allowances for one tag can't share a class,
  and the cap can't be below the limit.
- A player's name can't have a + in it, since `Vogt+female` most likely means a tag.
- In the checks on a name, any Unicode space parts words, such as a no-break space. A word that's a
  tag is refused even if the tag's classes leave the player out.
- Fixing or voiding a blank line or a comment is refused.

The game:
- The lines of one stoppage are applied in the order typed, so each has to fit who is on court and
  in the box at that point. Only the limit waits for the end of the stoppage.
- A goal typed between two substitutions with the same clock splits them, and the lineup that it's
  credited to is judged, even for 0:00.
- A substitution that no play follows before `end` isn't judged.
- A substitution can't bring on a player that it takes off, and each `none` after `off` has to be a
  place that was empty before the line.
- A breach that's left and resumed within one stoppage is listed once.
- What a lineup over the limit costs is for the officials. The record reports it, and its time and
  goals count as they were played.
- Penalties carry over between periods. `release` ends all of a player's, and is refused for a
  player who is already out of the box.
- To replace a player in the box after an injury or an ejection, the scorer releases the player,
  makes the substitution, and gives the substitute what's left of the penalty.
- A goal with no scorer is refused if the team has nobody on court who is out of the box.

Records and messages:
- Mistakes are reported a stage at a time: corrections, unknown lines, header, teams, players,
  starting lineups, then events.
- A mistake in a corrected or inserted line is reported at the line of the correction.
- The message for a repeated goal says, of each of the two goals that comes from a `fix`, which line
  that replaced and how to undo it. The earlier goal comes first.
- A record or a message quotes a fixed or voided line as it was first typed, however often it was
  fixed, and with one space between its words.
- A control character in a name is printed as U+FFFD.

A circuit:
- Its messages list every log's mistakes first. Then each repeat of a game among the other logs is
  named, with the first file that has that game.
- A team that no log names is shown by its code. `team ELK ELK` does give a name.
- Under Roster differences, names are compared exactly, so a change of case is a difference.
  Allowances are compared by what they add, and not by their tags. A log whose roster leaves the
  player out isn't a difference, and has no row.
- Lineups with the same time are compared place by place, so `1 2 3 none` comes after `1 2 3 14`,
  and before `1 2 4 5`.
