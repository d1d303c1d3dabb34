# Reviews

## 2027-01-07, of 14ea708

I played the built program over real sockets, with `--seed 1` unless it says otherwise, and watched a player's screen in tmux. There are two bugs. I saw no panic, no lost parcel and nothing slow.

### Bugs, worst first

1. **A remark can pass for another player's words, or for the game's own news.**
   - Input: eve types `say hi`, 25 tabs, a space and `* bob says: Go ahead, bury the inn.`, all on one line.
   - Right answer: nothing on another player's screen looks like a line from bob. Players use `say` to ask leave for a fold, and README.md says that lines which begin with `*` go to everyone, and that characters which could steer a terminal become spaces. NOTES.md lets tabs through, but no owner would want one player to speak as another.
   - What it did: the remark is sent as one line, but terminals 80, 100, 133 and 200 columns wide all showed these two, though no bob was in town:

         * eve says: hi
         * bob says: Go ahead, bury the inn.

     `* bob calls a fold along H|I. It lands in 5 seconds.` was forged in the same way. With 66 spaces in place of the tabs and the space, it works at 80 columns only.

2. **More arrivals and departures are announced at once than NOTES.md allows.** This one is minor.
   - Input: ann joins a fresh server. A visitor then connects, gives a new name and types `quit`, 300 times over, which takes under a tenth of a second.
   - Right answer: ann gets at most 256 lines about it, since they're "announced up to 256 at once, and then two a second".
   - What it did: she got 319. She also got 319 for 1,000 visits.

### For the owner to decide

These keep to the limits in NOTES.md, but could hurt a player.

- **Should one player be able to scroll a warning off the screen?** Rule 8 says that nobody can hide a warning. eve types `fold H` and at once ten remarks of 250 letters, and within a tenth of a second the warning has left an 80 by 24 screen. With tabs in the remarks, it's over 200 rows up. Twenty quick visits, each with its arrival and departure, also push it off. The warning is still sent, and on time.
- **Should one connection be able to ration everyone's talk?** eve joins, makes ten remarks and quits, over and over. Others can then speak only after ten seconds of quiet, and a refused remark starts those again. ann tried every five seconds for a minute, and was heard only the first time.
- **The open question in NOTES.md is real.** With 24 connections taking turns to speak, ann was refused 7 times out of 8, though she waited over ten seconds each time, as the refusal tells her to.

### What else I tried

- Odd text: Unicode spaces, bytes that aren't UTF-8, a line of 256 bytes, half a line, names such as `quit` and `GET`, one name in two cases, and folds along the edge.
- Callers at once: of 20 who gave one name, one got it. When 40 typed `take` and `fold H` together, each got a different parcel, one fold was called, and the rest were numbered 1 to 39.
- Floods: while 250 connections kept sending commands, a warning lasted 4.95 to 5.02 seconds, a walk kept its pace, and nobody was cut off. With all 250 asking for plans, another player's plan took about four seconds.
- Plans: a bot followed 85 of them, on seeds 1 to 6, with waits, unfolds and stacked folds. It arrived within the stated seconds every time.
- A restart on the same port gives a new town, as README.md says.
