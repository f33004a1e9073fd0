# Notes

## Open questions
SPEC.md is a short brief, so these were decided here. The owner may want them otherwise.

- **What does a scorer type?** The brief gives no format. README.md defines one.
- **What is an allowance?** It raises the team's limit for each player in the lineup who has its
  tag. A player's different tags add up, and the header may cap the total.
- **Where does a stoppage end?** When the clock runs or a goal is scored. So a goal typed between
  two substitutions with the same clock splits them, and the lineup that it's credited to is judged.
- **Can a player in the penalty box be substituted?** No: the log is refused, since the player has
  to go on counting toward the limit. After an injury or an ejection, the scorer releases the
  player, makes the substitution, and gives the substitute what's left of the penalty.
- **What does a lineup over the limit cost?** That's for the officials. The record reports it, and
  its time and goals count as they were played.

## Rules that must always hold
1. Every lineup that played over its limit is reported, and no other is. Points are exact halves.
2. My substitutions at one stoppage are judged together, never a line at a time.
3. A player serving a penalty still counts toward the limit.
4. Each team's lineup times add up to the game time played, to the second.
5. Every goal is credited to exactly one lineup of each team, so the balances add up to the score.
6. A corrected log gives the same game as one that was typed right the first time.
7. A log that contradicts itself gets no record, and I'm told which line to look at.
