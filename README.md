# Domino Night Partners

This is a full-screen terminal program for the organizer of a domino club. It seats those who are
here two pairs to a table, rotates partners and opponents, shares out the rests and keeps individual
standings as players come and go.

## Running a night
Build the program, and open a club in a new folder. If you name no folder, it uses domino-club.

    stet build
    tmp/main tuesdays

1. Press `a`, and type Ana, Beto, Caridad, Dani and Elena, with Enter after each. Press Enter once
   more to finish. All five are now marked as here.

2. Press `2` to see the seats. You could mix them with `d`, but this example leaves them as they
   are. Press `p`, and the list to print is written to tuesdays/tables.txt:

       Domino night 1, round 1

       Table 1  Ana & Beto  ____ - ____  Caridad & Dani

       Resting: Elena

3. Press `g` when they sit down. That fixes the round's seats, draws the next round and shows the
   scores screen.

4. When the game ends, press Enter, and type 150 and 87, with Enter after each:

       Table 1                   Ana & Beto  150 - 87   Caridad & Dani

5. Press `4` to see the standings:

       # Player                       Games  Won Tied Lost  Rating  Margin/game
       1 Ana                              1    1    0    0   66.7%        +63.0
       1 Beto                             1    1    0    0   66.7%        +63.0
       3 Caridad                          1    0    0    1   33.3%        -63.0
       3 Dani                             1    0    0    1   33.3%        -63.0
       - Elena                            0    0    0    0       -            -

6. Go back to step 2 for the next round, or press `q` to quit. Every change is saved as it's made,
   in tuesdays/club.json.

Rests go first to those who have rested least. From round 2 on, the seats screen shows a repeated
partnership in yellow, with `×2` for a second game, and marks repeated opponents with `vs*`. It
suggests swaps that reduce them.

The standings go by a rating, (won + half of tied + 1) / (games + 2), and then by the margin of
points per game. The extra win and loss keep one lucky game from beating five wins in six.

`tmp/main tuesdays --print` prints the next round's list, for a pipe to a printer.

## Keys
The keys 1 to 5 choose a screen, and the arrows move around it. Esc cancels a question, `u` undoes a
change, and `q` quits.

| Screen | Keys |
|-|-|
| 1 Players | `a` adds players, Space marks one here or away, `r` renames one, and `n` begins a new night. |
| 2 Seats | Space on two players swaps them. `a`, `b` or `c` takes a suggested swap, and `s` swaps until no suggestion is left. `d` draws new seats, `t` sets how many tables the club has, `p` writes the list, and `g` starts the round. |
| 3 Scores | Enter takes a table's points, and `x` erases them. `s` lets someone who is resting sit in for a player who has to leave. Left and Right change the round, `p` writes its list, and `b` takes back the last round if it has no scores. |
| 4 Standings | `t` switches between tonight and all nights. |
| 5 Rounds | Left and Right scroll through each player's partners and results. |

## Limits
- Rests and repeats count over one night, and start from nothing on the next.
- A latecomer has rested least, and so rests first until level with the others. That can take more
  than one round running, and a limit on tables lengthens the wait, since the others have rested
  more.
- Any crowd that's a whole multiple of the seats plays in fixed shifts that never meet, unless you
  swap by hand. You can do that between shifts that have rested equally.
- A swap that breaks the order of rests is refused. If someone wants to sit out, mark them away for
  that round.
- A swap isn't suggested if it raises how often the pairs have already played together, even when it
  leaves fewer repeated partnerships.
- A substitute is refused if someone else who rests in that round has rested more, even someone who
  has since gone home. The screen says who.
- Undo goes back only to when the program started, so sitting in can't be undone after quitting.
  There's no redo.
- An arrival, a departure, sitting in, a new limit or taking back a round moves as few as it can,
  even if someone then rests twice running. `d` draws new seats, which avoid that if the order of
  rests allows.
- The draw may miss the best seats, and it looks only one round ahead, since people come and go. So
  five players over five rounds usually get two repeated partnerships, where a plan for the whole
  night would have none.
- One scored game is enough for a rank in the standings.
- Two names that differ only by an invisible character, as a pasted one may, are two players who
  look the same. Rename one of them. A saved club opens whatever characters its names have.
- A pasted list becomes one name.
- A shortened name is sure to keep its initial only when there's a namesake. As a last resort it
  ends in a number, as in "Maximi…#2" for the second player who was added to the club.
- The screens are meant for at least 60 columns by 24 rows. At 80 columns the seats screen needs 12
  rows to show a table, and more under a warning or in a narrower window. With fewer it says "Window
  too small".
- Quit before you restore a backup, or the program may save over it. It first copies that version to
  replaced-1.json, or the next free number, but one that comes during the save itself can be lost.
- If the club's folder is removed, the club can only be printed on stopping, and closing the
  terminal then loses it.

## If a file is refused
A saved club is refused, and left as it is, if any of these is so:
- The next round's players aren't exactly those who are here.
- A started round has too few players, an unknown one, one in two places or the wrong number of
  scores. Who was here for it isn't recorded apart from its places, so that can't be checked.
- Someone rests out of turn, in the next round or in a started one of any night.
- Two names differ only in case and spacing.
- A limit isn't a whole number from 1 to 99. A club or a round that has no `"limit"` has no limit.

After an edit by hand, these short messages mean that someone rests while a player who had rested
less that night has a seat. Those who rest are the ones left over at the end of a round's list,
after the fours that its limit allows.

| `breaks a rule on` | The rest that's out of turn is in |
|-|-|
| `"rounds"` | a round that has started tonight |
| `"rounds" and "next"` | the next round |
| `"earlier_nights"` | a round of an earlier night |

## What's proved
These hold for every club:
- Everyone who is here has exactly one seat or rest in the next round, and nobody else has any.
  Every table has four, and there are as many tables as the players and the limit allow.
- Nobody rests while someone who has rested less that night has a seat. Of those who have rested
  equally, the draw seats the ones who have waited longest.
- A suggested swap never adds to the number of repeated partnerships, and never moves someone who
  has just rested from a seat to a rest.
- Swapping, drawing, marking attendance and changing the limit never change a round that has
  started. Entering a score changes only that score, and a scored round can't be taken back.
- When someone arrives, leaves or sits in, or a round is taken back, no more players at the next
  round's remaining tables lose their seats than the order of rests requires.
- A substitute gets the leaver's seat. No other seat of that round changes, nor any score.
- Each player's record is that of their own scored games, and the standings are in the order given
  above. Whoever has won more than they've lost is above everyone who hasn't.
- No change removes a player, or gives two players the same name.

The proofs stop short of the screen and the disk. They also leave out undo, which puts back an
earlier club, and so can remove a player or a round.

## What's only tested
- That each key makes the right change, and that the screens and the printed list show it, is only
  tested. That includes undo, shortened names, and which games the standings screen counts.
- So is the search for fewer repeats: that the best swap is suggested, that the draw avoids repeats,
  and the counts of repeated opponents.
- So are which names count as the same, their alphabetical order, and which of those who have rested
  equally has to give up a seat.
- Saving is tested with kills, power cuts, a failing disk and a club.json that something replaces.

`stet prove --thorough` checks the proofs, and `stet test --thorough --scripts` runs the tests.
NOTES.md has the finer rules.
