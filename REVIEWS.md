# Reviews

## 2027-01-07, at e76c9e5
Two bugs, both small. Neither loses a score or gives a wrong standing.

### Bugs
**1. A departure that breaks up the last table can unseat someone for no need.**

Input: add Ana, Beto, Caridad, Dani, Elena, Fela, Goyo, Hilda, Iván, Juana, Kiko, Lázaro and Mirta,
and start round 1, in which Mirta rests. Mark Ana away, and swap round 2's seats to these. Then mark
Fela away.

    Table 1    Beto    & Elena   vs  Hilda & Kiko
    Table 2    Caridad & Fela    vs  Iván  & Lázaro
    Table 3    Mirta   & Dani    vs  Goyo  & Juana

Right answer: Mirta, the only one who has rested, takes Fela's seat. Dani, Goyo and Juana rest, and
table 1 stays as it is. README.md says that a departure "moves as few as it can", and NOTES.md says
so too. NOTES.md does offer the seat to Juana first, but she has the same rests and wait as Beto, so
she could give it up to Mirta.

The program: Juana gets Fela's seat, and Mirta gets Beto's. So table 1 changes too, and Beto rests.

    Table 1    Mirta   & Elena   vs  Hilda & Kiko
    Table 2    Caridad & Juana   vs  Iván  & Lázaro
    Resting    Beto, Dani, Goyo

With round 2 left as it was drawn and a random second leaver, this happened in 10 of 40 tries.

**2. A shortened name can lose the initial that tells two players apart.**

Input: at 80 columns, add Juan Carlos, Juan Carlos P, José Luis, José Luis G and Ana. The program
itself tells the second of two namesakes to "Add an initial". Press `2`, and then `g` and `5`.

Right answer: a form that keeps the initial, such as "J Carlos P" or "J Luis G". NOTES.md says that
a name "is shortened so that it can't be taken for another, by initials if need be".

The program: the seats screen shows Juan Carlos P as "Juan Carlos…", which is the other player's
whole name, at the same table as "Juan Carlos". The rounds screen has "J Carlos…" beside "J Carlos",
and shows José Luis G as "José Lui…" beside "José Luis". Only the ellipsis says who is meant.

### For the owner to decide
I saw each of these. They look deliberate, or the rules leave them open, but each could hurt.

1. **A substitute who is offered is often refused.** With 11 players and no one coming or going, two
   of the three who rest in round 4 are refused. If the third has gone home, nobody may sit in, and
   the game stays with the leaver, which is what the ticket set out to end. The ticket has no such
   condition. These are the two open questions in NOTES.md.
2. **Quitting doesn't notice that club.json was replaced or deleted.** Score a game, put an older
   club.json in place or delete the file, and press `q`. The program exits with 0 and no warning,
   and the score is in no file. That suits restoring a backup, but not a slip or a folder that
   syncs. Only a further change would have saved the club and kept the other version.
3. **A wrong sit-in can't be reversed after a restart.** Have Juana sit in for Ana, score table 2,
   quit and reopen. There's nothing to undo, `b` is refused, and Ana isn't offered even once she's
   here again. The only way in the program is to erase all of the round's scores and take it back.
4. **With a limit, a latecomer can wait all night.** With 12 players at one table, one who came
   after round 6 rested in rounds 7 to 13, and was to rest in 14. The 12 played in three shifts that
   never met, repeating partners. README.md gives both limits.
5. **"No single swap would help." can show when one would lower the count of repeats.** Ana and Beto
   face Caridad and Dani, each pair for the second time, and Ana has had three games with each of
   Caridad and Dani. Swapping Beto and Caridad takes "Repeated partnerships" from 2 to 1, but makes
   a fourth game for one pair. NOTES.md rules that swap out, and README.md doesn't mention it.
6. **Two that were settled earlier.** A pasted "Ana" with an invisible character is a second Ana.
   One `u` too many removes a score, with no redo.

### What else I tried
All of it was in the built program, on a terminal, and showed no fault.

- Sitting in: for a substitute, then taking the round back, undoing that and restarting. Other keys
  while a question is open, and the list of substitutes in windows from 80 by 24 down to 20 by 8.
- 60 runs of 700 random steps, with bursts of keys, clicks, pastes and resizes, and with long,
  Chinese, Arabic and emoji names. None panicked, and each saved club read back.
- club.json empty, cut short, doubled, or with a repeated or unknown field or a bad score. The file
  cut short or its folder removed while the club was open, a second copy through a link, and
  `--print` piped into the program.
- Size: 1,000 nights of 40 players, 52 nights of 200 at 5 and at 25 tables, and 500 players at 99
  tables. Opening took at most about 2 s, and no step took a second.

## 2027-01-07, at e8fa2e4
A second look at the same code, where the review above didn't go. No new bug. Its two bugs are still
open, and the first can be reached in two more ways.

### Bug 1 above also comes from taking a round back, and from sitting in
Input: with the nine from Ana to Iván, Iván rests in round 1, and round 2 is started as below. Only
Iván had rested before it.

    Table 1    Beto & Caridad  vs  Dani & Elena
    Table 2    Iván & Fela     vs  Goyo & Hilda
    Resting    Ana

- Mark Ana and Elena away, and take the round back. The program seats Iván & Caridad against Dani &
  Hilda, and Beto rests.
- Or mark Hilda away, swap round 3 to the same tables with Ana in Hilda's seat, and have Ana sit in
  for Elena. In round 3 the program seats Iván & Caridad against Dani & Ana, and Beto rests.

Right answer, both times: Iván takes Elena's seat and Beto keeps his, since Beto has rested as often
as Hilda, and as Ana once she has sat in. README.md says that each of these "moves as few as it
can". On 120 random nights, I saw a needless move only when the last table broke up.

### For the owner to decide
I saw each of these. An owner could have wanted them, but each could hurt.

1. **Retyping a refused score can give the game to the losers.** For a game won 150 - 87, type `15o`
   and `87`, each with Enter. The refusal doesn't say which pair is wrong. Type `150` and `87`
   again, and it's saved as 150 - 8787, with the losers first in the standings. The first 87 was
   kept, in view, and the second was added to it. The same happens after an Enter too many on
   opening the question. The notice does give the score, but no score is ever questioned as too
   high.
2. **The printed tables aren't wrapped, though those who rest are.** Alejandro Rodríguez and
   Alejandra Rodríguez against María de los Ángeles Pérez and Francisco Javier González make a line
   of 119 columns, so a printer of 80 would cut or fold the second pair.
3. **The number in a shortened name has no key.** At 80 columns the rounds screen gives Alejandro
   and Alejandra Rodríguez, as partners, as "Alejan…#1" and "Alejan…#2". Their own rows and the
   players screen have no number, so nothing says which is which.
4. **Only the seats screen says "Window too small".** At 53 columns or fewer the standings have
   ranks and figures but no names, even for Ana. At 80 by 5 the scores screen has no table, and
   Enter still asks for a score.
5. **A list pasted into "Add players" is one player.** Kiko, Lázaro and Mirta on three lines become
   "Kiko Lázaro Mirta". That shows before Enter, and `u` undoes it.
6. **A club.json that's a link out of its folder doesn't open.** Nothing is lost, but the message
   tells the organizer to edit package.stet. A link to the whole folder works.
7. **Replacing the club's folder while it's open lets a second copy in.** Rename the folder, copy it
   back, and open it again. Each copy then lacks the scores typed in the other. The one that saves
   second warns, and keeps the other's version in replaced-1.json.

### What else I tried
All of it was in the built program, on a terminal, and showed no fault.

- 120 random nights of 6 to 18 players, with arrivals, departures, limits, sit-ins, scores and
  rounds taken back. Tonight's standings and the started rounds on the rounds screen agreed with a
  separate count from club.json.
- 312 draws for 5 to 16 players, against trying every lineup. Each had the fewest repeated
  partnerships that the order of rests and waits allows.
- Ctrl-C, SIGHUP, SIGKILL and a closed terminal just after a score. A failing save, followed by `q`,
  Ctrl-C, a signal or the folder's return. The score was saved or printed each time.
- The score question: Esc and reopening, Tab, arrows, "150-87", and a click or the wheel behind it.
- Folders with spaces, accents, `..` or bytes that aren't UTF-8, one club inside another, and wrong
  arguments. `--print` on a club.json with a byte order mark, CRLF, Latin-1, control characters in
  names or an unknown player.
- Names that differ by case, a decomposed Ñ or a no-break space, and one of 5,000 characters. Dumb,
  VT100 and Linux terminal types, and NO_COLOR.
- Forgetting `n` for months: one night of 400 rounds with 40 players, and one of 100 rounds with
  200. Opening took at most about a second, and no key took half a second.
