# Reviews

## 2027-01-07, of 14ea708

I played the built program over real sockets, with `--seed 1` unless it says otherwise, and watched a player's screen in tmux. There are two bugs. I saw no panic, no lost parcel and nothing slow.

### Bugs, worst first

1. **A remark can pass for another player's words, or for the game's own news.**
   - Input: eve types `say hi`, 25 tabs, a space and `* bob says: Go ahead, bury the inn.`, all on one line.
   - Right answer: nothing on another player's screen looks like a line from bob. Players use `say` to ask leave for a fold, and README.md says that lines which begin with `*` go to everyone, and that characters which could steer a terminal become spaces. NOTES.md lets tabs through, but no owner would want one player to speak as another.
   - What it did: the remark is sent as one line, but terminals 80, 100, 133 and 200 columns wide all showed these two, though no bob was in town:

         * eve says: hi
         * bob says: Go ahead, bury the inn.

     `* bob calls a fold along H|I. It lands in 5 seconds.` was forged in the same way. With 66 spaces in place of the tabs and the space, it works at 80 columns only.

2. **More arrivals and departures are announced at once than NOTES.md allows.** This one is minor.
   - Input: ann joins a fresh server. A visitor then connects, gives a new name and types `quit`, 300 times over, which takes under a tenth of a second.
   - Right answer: ann gets at most 256 lines about it, since they're "announced up to 256 at once, and then two a second".
   - What it did: she got 319. She also got 319 for 1,000 visits.

### For the owner to decide

These keep to the limits in NOTES.md, but could hurt a player.

- **Should one player be able to scroll a warning off the screen?** Rule 8 says that nobody can hide a warning. eve types `fold H` and at once ten remarks of 250 letters, and within a tenth of a second the warning has left an 80 by 24 screen. With tabs in the remarks, it's over 200 rows up. Twenty quick visits, each with its arrival and departure, also push it off. The warning is still sent, and on time.
- **Should one connection be able to ration everyone's talk?** eve joins, makes ten remarks and quits, over and over. Others can then speak only after ten seconds of quiet, and a refused remark starts those again. ann tried every five seconds for a minute, and was heard only the first time.
- **The open question in NOTES.md is real.** With 24 connections taking turns to speak, ann was refused 7 times out of 8, though she waited over ten seconds each time, as the refusal tells her to.

### What else I tried

- Odd text: Unicode spaces, bytes that aren't UTF-8, a line of 256 bytes, half a line, names such as `quit` and `GET`, one name in two cases, and folds along the edge.
- Callers at once: of 20 who gave one name, one got it. When 40 typed `take` and `fold H` together, each got a different parcel, one fold was called, and the rest were numbered 1 to 39.
- Floods: while 250 connections kept sending commands, a warning lasted 4.95 to 5.02 seconds, a walk kept its pace, and nobody was cut off. With all 250 asking for plans, another player's plan took about four seconds.
- Plans: a bot followed 85 of them, on seeds 1 to 6, with waits, unfolds and stacked folds. It arrived within the stated seconds every time.
- A restart on the same port gives a new town, as README.md says.

## 2027-01-07, of 3fc39db

The code is the same as in the review above, so its two bugs are still open. I looked where it didn't: at folding, the views, which plan is chosen, parcels and the limits on connections. I played the built program over real sockets, and found no new bug.

### For the owner to decide

These follow the rules as they're written, but could hurt a player. The worst is first, and each is on seed 1.

- **Should one player be able to close the other side of the paper?** It takes two folds to get there, and `unfold` needs no turn. eve types `unfold` whenever a fold lands. ann types `fold 1 away`, queues during its warning, and types `fold 5` 0.3 seconds into her turn. She's told that the last crease is about to open, and her fresh turn comes only when the sheet is flat again. That happened six times out of six, over two minutes. One parcel in four is for the other side.
- **Should a long remark cost a player their coins?** ann delivers a parcel, and types `say` and 127 Cyrillic letters, which is 258 bytes. She gets "That line is too long. Goodbye.", and comes back with 0 coins in place of 37. The ticket keeps the limit, but only `say` gives anyone a reason to reach it, and neither the help nor README.md gives its size.
- **Should `plan` tell me to wait for my turn during my turn?** cy types `fold 5`, and ann and then bob join the queue. In her turn, ann's `plan glasshouse` ends "Others are waiting to fold, so ask again in your turn." If she does as it says and waits, her ten seconds run out. The ticket for `plan` makes no exception for this.
- **Should a newcomer's first `take` find nothing?** Two visitors in a row each type `take`, `e` and `quit`. The next starts at the bakery, is told "To begin, type take", and gets "There's no such parcel here." So does the one after. Parcels left in the street count toward the town's limit.
- **Should "You are there already." stop a walk?** ann types `go chapel` and at once `go B1`, which her first step has reached. She gets that answer, and is then walked on to the chapel.
- **Rule 11 can be missed by a fraction of a second.** ann types `e`, and at once `plan C3` and `go C3`. The plan says 3 seconds, and in five tries she took 3.01 to 3.08. I don't count it as a bug, since a plan is meant to leave no time to spare, but the rule makes no such allowance.
- **Should `sheet` fit in 80 columns?** After `fold H`, `fold L` and `fold N`, it's 87 wide.

### What I tried

- Folding and the views: I wrote a model of piles of paper in Python, and compared it with 30 random games of seven minutes, on seeds 1 to 30, with up to five creases. It agreed on every `fold`, `unfold`, `try`, `sheet`, `stack`, `look` and distance in `jobs`, and on when each crease would open.
- Plans: for 1,487 from those games, a search of every way in that model gave the same answer, ties included. In 246 of them the fastest way buried where others were bound. One matched only when the model's clock was moved, by under a tenth of a second. No plan took over 0.12 seconds.
- Parcels: 200 bots took, dropped, delivered, folded, talked and hung up for 200 seconds, in 634 visits. Of 606 parcels, 393 were delivered once each and 213 were still in town. Everyone's coins added up.
- Connections: a silent player was cut off after 30 minutes, though news kept coming, and so was one with half a line. A silent visitor, and a player who stopped reading, went after a minute. A full town refused a newcomer, and later gave one a silent visitor's place. 24,000 visits that each asked for a plan, talked, folded and reset the connection left nobody behind, and the server under 6 MB.
- A server that was paused for 20 seconds during a warning landed the fold, and skipped nobody's turn. One that was stopped with 100 players waiting for plans said goodbye to them all.
- Scripts piped in with the sending side closed got all their plans, in order. Remarks that look like HTTP, joined emoji and Persian text came through unchanged.
