# Notes

## Open questions
- SPEC.md doesn't say who wins a round. Here the reader wins when its guess matches, so "a loss" in
  the report always means a round in which the player was guessed.

## Rules that must always hold
1. The reader doesn't cheat: its guess is fixed before I choose, and my choice can't change it.
2. Updating or evicting one entry of the table leaves every other entry as it was.
3. Every figure that I'm told about my habits is what I'd get by recounting the game by hand,
   whatever collides in the table.
4. However long we play, the table stays the same size, and a few million rounds take seconds.
5. If I have a habit, the reader profits from it and the report names it. If I have none, it wins
   about half the rounds, and luck is seldom passed off as a habit.
