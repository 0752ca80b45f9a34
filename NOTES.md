# Notes

## Open questions
- **Should a latecomer rest first?** SPEC.md gives rests to those who have rested least, and someone
  who has just arrived has rested least. The program follows it to the letter, so a latecomer may
  rest more than one round running, until level with the others.
- **May the organizer overrule the order of rests?** It's taken as a rule, so a swap that breaks it
  is refused. A player who wants to sit out can be marked away for that round.

## Rules that always hold
1. If I'm here, I have one seat or one rest in the round. If I'm away, I have neither.
2. Every table has exactly four, and no more than three of us rest.
3. I never rest while someone who has rested less than I have gets to play.
4. A suggested swap never leaves us with more repeated partnerships.
5. Nothing that's done to the next round changes a round that we've already played.
6. If I've won more than I've lost, I'm above everyone who hasn't, however many games they've played.
7. The scores aren't lost when the program stops.
