# Notes

## Open questions
There are none.

## Rules that must always hold
1. Every lineup that played over its limit is reported, and no other is. Points are exact halves.
2. My substitutions at one stoppage are judged together, never a line at a time.
3. A player serving a penalty still counts toward the limit.
4. Each team's lineup times add up to the game time played, to the second.
5. Every goal is credited to exactly one lineup of each team, so the balances add up to the score.
6. A corrected log gives the same game as one that was typed right the first time.
7. A log that contradicts itself gets no record, and I'm told which line to look at.
8. No record credits a team with two goals at the same period and clock.
9. No record rests on a limit or a cap above 18.0, an allowance above 2.0 or a class above 4.5.
10. Every total of a circuit is the sum of the records of the games that count, each once. So a
    team's lineups add up to its playing time, and to its goals for and against in the standings.
11. The order of a circuit's files changes no total and no place.
12. Every breach in any game's record is in the circuit's report.
13. After a `lineup` line is accepted, the players on court are the ones that it names.
14. A circuit whose logs differ in limit or cap always says so.
15. A game that wasn't played adds nothing to any points or total.
16. A log gives the same record whether spaces or tabs part its words.

## Other rules
- A scorer types the format that README.md defines.
- An allowance raises the team's limit for each player in the lineup who has its tag. A player's
  different tags add up, and the header may cap the total.
- A stoppage ends when the clock runs or a goal is scored. So a goal typed between two substitutions
  with the same clock splits them, and the lineup that it's credited to is judged, even for 0:00.
- In the rules on stoppages and the box, a `lineup` line that changes the team is a substitution.
- A `lineup` line that leaves out a player who is in the box is refused, as a `sub` would be. Typing
  only the three in sight would hide a breach.
- An unfinished game runs up to its last event, even if that only repeats a lineup.
- A player in the penalty box can't be substituted, and goes on counting toward the limit. After an
  injury or an ejection, the scorer releases the player, makes the substitution, and gives the
  substitute what's left of the penalty.
- The other team's goal ends the oldest penalty that's being served, unless it's marked `full`.
- Overtime without a tie is refused, as it most likely means that a goal is missing.
- What a lineup over the limit costs is for the officials. The record reports it, and its time and
  goals count as they were played.
- Header, roster and `start` lines hold for the whole game, wherever they're typed.
- The lines of one stoppage are applied in the order typed, so each `sub` has to name players who
  are on or off court at that point, and each `lineup` everyone who is in the box. Only the limit
  waits for the end of the stoppage.
- A substitution can't bring on a player that it takes off, and each `none` after `off` has to be a
  place that was empty before the line.
- A substitution that no play follows before `end` isn't judged.
- A breach that's left and resumed within one stoppage is listed once.
- Points start at 0.0, even for a class. A clock shows at most 99:59, and a game has at most 99
  periods and 99 overtimes.
- A player's number is a whole number, so 07 is 7, and 00 is 0.
- A +tag with no allowance in the header is refused. One whose classes leave the player out adds
  nothing. Two allowances for one tag can't share a class, and the cap can't be below the limit.
- A player's name can't have a + in it, since `Vogt+female` most likely means a tag.
- In the checks on a name, any Unicode space parts words, such as a no-break space. A word that's a
  tag is refused even if the tag's classes leave the player out.
- A player's penalties are served one after the other, and carry over between periods. `release`
  ends them all, and is refused for a player who is already out of the box.
- A goal with no scorer is refused if the team has nobody on court who is out of the box.
- Fixing or voiding a blank line or a comment is refused. An inserted line stays even if the line
  that it follows is voided, and several after one line keep the order they were typed in.
- A mistake in a corrected or inserted line is reported at the line of the correction.
- The message for a repeated goal says, of each of the two goals that comes from a `fix`, which line
  that replaced and how to undo it. The earlier goal comes first.
- A fixed or voided line is quoted with one space between its words, in a record or a message.
- A line that was fixed more than once is quoted as it was first typed. Voiding its last fix brings
  back the one before.
- Mistakes are reported a stage at a time: corrections, unknown lines, header, teams, players,
  starting lineups, then events. Of the events that couldn't have happened, only the first is.
- The log has to be UTF-8, and its lines end with LF or CR LF. Another line break, such as a lone
  CR, is refused inside a line or at either end of it, even in a comment or on a blank line. A
  correction can't mend either mistake. One CR at the very end of the log is accepted.
- Other control characters in names are printed as U+FFFD.
- In a circuit, `-` is standard input, as it is for one game.
- A circuit's messages list every log's mistakes first. Then each repeat of a game among the other
  logs is named, with the first file that has that game.
- Two logs with the same record are refused as one game, even if it's a game that doesn't count.
- A difference in the logs' `allowance` lines doesn't bring up Limit differences.
- A team that no log names is shown by its code. `team ELK ELK` does give a name.
- Under Roster differences, names are compared exactly, so a change of case is a difference.
  Allowances are compared by what they add, and not by their tags. A log whose roster leaves the
  player out isn't a difference, and has no row.
- A circuit's lineups with the same time are compared place by place, so `1 2 3 none` comes after
  `1 2 3 14`, and before `1 2 4 5`.
