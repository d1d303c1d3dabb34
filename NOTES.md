# Notes

## What must always hold
1. I cross between layers only where my street directly touches another.
2. Undoing a fold puts every square back exactly: its position, its facing and its place in the stack.
3. Folding never changes which square I'm on, or which square a parcel is on.
4. The town behaves like one sheet of paper: it never tears, and no two squares are in the same place.
5. No fold catches me without its warning.
6. My destination is never buried for good: every crease relaxes.
7. No parcel is lost, copied or paid for twice.
8. Nobody else can flood me with news, and so get me disconnected or hide a warning: at most 12 lines of remarks, arrivals and departures come between a warning and its move.
9. Once I'm in the queue, nobody who wasn't ahead of me calls a fold until I've had my turn or left. During my turn nobody else folds or unfolds, and nobody can keep the turn for good.
10. If I make a plan's moves without delay, and nobody else folds, unfolds or queues, none is refused, and I arrive, and deliver at my destination, within its seconds, which may be out by a tenth.
11. However many players ask for plans, and however often, everyone's steps, folds and warnings keep their time.
12. Talking changes nothing in the town: no courier, parcel, crease or place in the queue.
13. Any two players who hear the same remarks hear them in the same order, and on an 80-column screen every row of one begins with its speaker's name.

## Other rules that a player would notice

### Folds
- A line is named by the printed grid, and a fold goes through every layer wherever that line now lies. The smaller part moves, or on a tie, the part to the table's west or north. A line along the edge of the folded sheet is refused. Any other can be folded, even if it's a crease already or the paper's own edge. Such a fold is announced by the first line that it really bends.
- During a fold's warning, other folds and unfolds are refused. It lands even if its caller has left.
- The first crease holds for 90 seconds, one folded through it for 60, and any further one for 30. None outlasts a crease beneath it, so they open last first. An unfold waits until the crease has held for 15 seconds, and a fold is refused if the crease beneath would open sooner than that.
- `try H` judges the edge, and over and away, by the sheet as it will lie when a fold can next be called, and by the square that I'm on now. Its distance "now" is on the present sheet. Its heading names the last crease that must open first, which is the lowest of any that open together, or else the fold that must land.
- The town is brought up to date ten times a second, and the sheet keeps to its times when the server is late. Any delay comes out of a crease's warning, or out of a new crease's 15 seconds, and one of over five seconds can skip the warning.
- Paper sags, so two squares touch whenever nothing lies between them. Nobody is crushed or trapped: streets can be walked, and parcels picked up, whatever lies against them.

### Turns
- Each name has at most one place in the queue, which it keeps if it's refused again. Whoever next takes that name doesn't inherit it.
- A `fold` that's refused for lying along the edge changes neither the queue nor a turn, and nor does `try`, or an `unfold` that the sheet itself refuses. The edge is looked at before a crease that's about to open, but not while a fold is waiting or it's someone else's turn, when any `fold` joins the queue.
- Whenever a fold could be called, it's the turn of the first in the queue, who alone is told. The ten seconds start then, so a late server never skips anyone. Once started, they keep to their time, as the sheet does.
- A player whose turn stops because the last crease is too near opening is told nothing, and it's then nobody's turn. Their own `unfold` stops it in that way, and doesn't use up their place.

### Plans
- A way's unfolds and folds must be ones that the sheet would then accept, whoever's turn it is, and each counts as made the instant that it can be. Creases that open together take one `wait`. `go` must be over by the time the sheet would next move.
- The fastest way takes the fewest seconds, rounded up. Ties go to fewer moves, then to fewer doors buried at the end, and then to the first move that differs, in this order: `wait`, `unfold`, A to P, 1 to 10, with each fold before its `away`.
- The door must be unburied at the end only if it's the address of my parcel, however I named the place. A square that has a door is called by its address.
- A way buries a door if that's open after its last `wait` or `unfold`, and buried after its folds. The kindest way is judged by its own waits and unfolds.
- A plan is from where I stand, even if I'm walking. At my own buried destination, it's "0 steps now".
- Players who ask for plans are answered in rotation, one plan each, and each player's in the order asked. An answer or a refusal is for the town as it is when it's given, except that where others are bound is read as its search begins.
- What I type after `plan` waits for its answer if that's the only plan being asked for. Otherwise it waits a quarter of a second at most, and then goes ahead of the answer. News never waits. With 100 of my plans unanswered, nothing more is read from me until one is. Those still unanswered when I leave are dropped.

### Talking
- Only its speaker is told that a remark was refused. It isn't sent later, and holds up none of their other commands. A remark has at most nine lines, and one that's too fast is told to wait a second even if it needs several.
- A remark is broken at the last ordinary space that fits, or within a word if there's none, and the spaces at the break are dropped. A word can fill its line exactly, and an accent or an emoji's parts stay together unless they're wider than a line.
- Where terminals disagree about a width, the wider counts, so each part of a joined emoji does. Characters of ambiguous width, such as Cyrillic letters, take one column.
- The characters that become spaces are control characters, line and paragraph separators, and marks that change the direction of text. Then any kind of space is taken off the ends.
- I count as quiet once I've been in town for ten seconds without trying to make a remark. One that's refused only because the sheet is about to move doesn't count as a try.
- Each warning has its own 12 lines, and where two overlap, a line has to fit under both. An `unfold` is a warning only if its crease opens in five seconds. Otherwise the 12 start when the crease slackens. A short remark can still fit after a long one was refused.

### Couriers
- A name is 1 to 16 letters or digits, in any case, and is free again when its player leaves. Coins last as long as the connection.
- A newcomer starts on the side with fewer couriers, at its quietest door. Couriers never block each other.
- Walking round a crease isn't a crossing: the street is unbroken there, and leads onto the next square of the same side. No street leads round the paper's edge.
- The compass and the squares' names are printed on the paper, so folds don't change them. Both sides are drawn with column A on the left.
- Up to 100 typed steps wait their turn, and one that's blocked drops the rest. `go` uses crossings, and finds its route again at each step.

### Parcels
- A courier carries one parcel. Whoever delivers it gets all the pay. One who drops it or leaves town puts it down where they stand.
- A parcel pays a coin for each step of the walk on a flat sheet. One in four is for the other side, and pays 50.
- A door with no parcel waiting gets a new one, unless the town has as many parcels as it has doors and couriers together.

### Connections
- The town holds 256 connections. Once 192 are taken, an Internet address that has 128 gets no more. When it's full, a newcomer takes the place of a visitor who has typed nothing in their first five seconds.
- Arrivals and departures are announced up to 256 at once, and then two a second. A server's first 64 don't count toward that, so its first player can hear of 319 at once. The rest go unannounced, though `who` is always right. The game's own news is never dropped.
- A line that isn't UTF-8 isn't a command, even if it begins with `say`. One that's too long is treated as too long, even if it's blank or isn't UTF-8. A line's ending doesn't count toward its size.
- A player is disconnected after 30 minutes without typing (one minute before giving a name), or for not reading what they're sent: when 64 KB is waiting beyond what their connection holds, or it takes nothing for a minute.
