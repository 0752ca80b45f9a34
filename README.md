# Domino Night Partners

A full-screen terminal program for the organizer of a domino club. It seats those who are here two
pairs to a table, rotates partners and opponents, shares out the rests and keeps individual
standings.

    stet build                 # writes tmp/main
    tmp/main                   # opens the club in the folder domino-club, or starts one
    tmp/main tuesdays          # the same, in a folder that you name
    tmp/main --print           # prints the next round's table list, for a pipe to a printer

## Running a night
The keys 1 to 5 choose a screen, and the arrows move around it. `u` undoes, and `q` quits. Every
change is saved as it's made.

| Screen | Keys |
|-|-|
| 1 Players | `a` adds players, Space marks one here or away, `r` renames, `n` begins a new night |
| 2 Seats | Space on two players swaps them, `a` `b` `c` take a suggested swap, `s` swaps until nothing helps, `d` draws new seats, `p` writes the list to tables.txt in the club's folder, `g` starts the round |
| 3 Scores | Enter takes a table's points, `x` erases them, Left and Right change round, `p` writes that round's list, `b` takes back the last round if it has no scores |
| 4 Standings | `t` switches between tonight and all nights |
| 5 Rounds | Each player's partner and result in each round. Left and Right scroll |

Mark who is here, press `2`, then `d` to mix the first round, and `g` when they sit down. That fixes
the round's seats and draws the next, which follows people as they come and go. A repeated
partnership turns yellow and shows which game of theirs it would be, and `vs*` marks a table with
repeated opponents:

    Table 1    Goyo        &    Dani         vs*  Lázaro       &    Ñico
    Table 2    Iván        &    Caridad      vs*  Kiko         ×2   Beto
    Resting    Fela             Mirta

    a  Swap Dani and Kiko: partnerships -1, opponents -2

The standings go by a rating, (won + half of tied + 1) / (games + 2), and then by the average margin
of points. The extra win and loss keep one lucky game from beating five wins in six.

## What's proved
- Everyone who is here has exactly one seat or rest in the next round, and nobody else has any.
  Every table has four, and at most three rest. A round starts with just those seats.
- Nobody rests while someone who has rested less tonight has a seat.
- A suggested swap, or a run of them, never raises the number of pairs who have already been
  partners tonight, and each suggestion's figure for that is exact.
- Swapping, drawing and marking attendance never change a round that has started. Entering a score
  changes only that table's score, and a round that has a score can't be taken back.
- In comparing two players' records, a winning record beats one that isn't, however many games each
  has. With as many ties, more wins or fewer losses is better. Adding up and sorting the records is
  only tested.

A saved club is checked against the first two when it's opened, and is refused if it breaks them.

## What's only tested
- That the first suggestion is the best single swap, and the counts of repeated opponents. These
  are compared with a plain count on random nights.
- That the draw avoids repeats. It's a search, so it may miss the best lineup.
- The screens and keys, undo and the printed list.
- Saving, including after a kill, a power cut or a full disk.

The tests play a night of 203 players and 20 rounds in the built program.
