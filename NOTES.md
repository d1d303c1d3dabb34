# Notes

## What must always hold
1. I cross between layers only where my street directly touches another.
2. Undoing a fold puts every square back exactly: its position, its facing and its place in the stack.
3. Folding never changes which square I'm on, or which square a parcel is on.
4. The town behaves like one sheet of paper: it never tears, and no two squares are in the same place.
5. No fold catches me without its warning.
6. My destination is never buried for good: every crease relaxes.
7. No parcel is lost, copied or paid for twice.
8. Nobody else can flood me with news, and so hide a warning or get me disconnected.
9. Once I'm in the queue, nobody who wasn't ahead of me calls a fold until I've had my turn or left.
10. Nobody can keep the turn for good.
11. If I make a plan's moves without delay, and nobody else folds, unfolds or queues, none is refused, and I arrive, and deliver at my destination, within its seconds, which may be out by a tenth.
12. However many players ask for plans, and however often, everyone's steps, folds and warnings keep their time.
13. Talking changes nothing in the town: no courier, parcel, crease or place in the queue.
14. Any two players who hear the same remarks hear them in the same order.
15. Nobody else can fold or unfold during my turn.
16. On an 80-column screen, every row of a remark begins with its speaker's name.
17. At most 12 lines of remarks, arrivals and departures come between a warning and its move.

## Other rules that a player would notice

### Folds
- A line is named by the printed grid, and a fold goes through every layer wherever that line now lies. The smaller part moves, or on a tie, the part to the table's west or north. A line along the edge of the folded sheet is refused. Any other can be folded, even if it's a crease already or the paper's own edge. Such a fold is announced by the first line that it really bends.
- One fold can be waiting at a time. During its warning, other folds and unfolds are refused. It lands even if its caller has left.
- While a fold is waiting, `try H` shows its fold on the sheet as it will lie once that one lands. That sheet decides the edge, and over and away for the square that the courier is on now. The distance "now" is on the present sheet.
- If a crease must open before a fold can next be called, `try H` shows its fold on the sheet as it will then lie, and names the last crease to open. That goes for a waiting fold's own crease too, and the landing then isn't mentioned. Of creases that open together, the lowest is the last.
- The first crease holds for 90 seconds, one folded through it for 60, and any further one for 30. None outlasts a crease beneath it, so they open last first.
- Everyone is warned five seconds before a crease opens.
- Every crease holds for at least 15 seconds. An unfold waits for that, and a fold is refused if the crease beneath would open sooner.
- The sheet keeps to its times when the server is late. The town is brought up to date ten times a second. Any delay comes out of a crease's warning, or out of a new crease's 15 seconds, and one of over five seconds can skip the warning.
- Only roofs or water bury a door. One with a street against it stays open.
- Paper sags: two squares touch whenever nothing lies between them.
- Nobody is crushed or trapped. Streets can be walked, and parcels picked up, whatever lies against them.

### Turns
- Each name has its own place in the queue, even if one person has several.
- A `fold` that's refused because a fold is waiting, the last crease is about to open or it's someone else's turn puts its player at the back of the queue, unless they're in it already. So does an `unfold` that the sheet would have accepted, in someone else's turn. No other refused `unfold` does, and nor does `try`.
- A refusal for a line along the edge changes neither the queue nor a turn. While a fold is waiting or it's someone else's turn, the line isn't looked at, so any `fold` joins the queue. The edge is looked at before a crease that's about to open.
- Whenever a fold could be called, it's the turn of the first in the queue, who alone is told. They leave the queue by calling a fold, or when their ten seconds end.
- If the last crease becomes too near opening during a turn, its player stays first, is told nothing, and gets a fresh ten seconds when a fold can next be called. That goes for their own `unfold` too, which doesn't use up their place. Until then it's nobody's turn.
- A turn's ten seconds start when its player is told, so a late server never skips anyone. Once started, they keep to their time, as the sheet does.
- `pass` and leaving town give up a place or a turn. Whoever next takes that name inherits no place.

### Plans
- A way is any number of `wait` and `unfold`, then up to two folds, then `go`. `wait` lasts until the sheet next moves by itself, and creases that open together take one `wait`. An unfold or a fold must be one that the sheet would then accept, whoever's turn it is. `go` takes a second for each step, and must be over by the time the sheet would next move.
- A plan leaves no time to spare: it counts each move as made the instant that it can be. So in practice a fold can be refused, or a walk can miss its crossing, and `help plans` says to ask again.
- The fastest way takes the fewest seconds, rounded up. Ties go to fewer moves, then to fewer doors buried at the end, and then to the first move that differs, in this order: `wait`, `unfold`, A to P, 1 to 10, with each fold before its `away`.
- The door must be unburied at the end only if it's the address of my parcel, however I named the place. A square that has a door is called by its address.
- A way buries a door if that's open after its last `wait` or `unfold`, and buried after its folds. The kindest way is judged by its own waits and unfolds.
- A plan is from where I stand, and doesn't stop me if I'm walking. At my own buried destination, it's "0 steps now".
- Players who ask for plans are answered in rotation, one plan each, and each player's in the order asked. An answer or a refusal is for the town as it is when it's given, except that where others are bound is read as its search begins.
- What I type after `plan` waits for its answer if that's the only plan being asked for. Otherwise it waits a quarter of a second at most, and then goes ahead of the answer. News never waits. With 100 of my plans unanswered, nothing more is read from me until one is. Those still unanswered when I leave are dropped.

### Talking
- A remark goes to everyone who has given a name, or else it's refused, and only its speaker is told. A refused remark isn't sent later, and holds up none of its speaker's other commands.
- A remark is broken at the last space that fits, or within a word if there's none, and the spaces at the break are dropped. Only the ordinary space counts. A word can fill its line exactly, and an accent or an emoji's parts stay together unless they're wider than a line.
- Where terminals disagree about a width, the wider counts, so each part of a joined emoji does. Characters of ambiguous width, such as Cyrillic letters, take one column.
- Each line counts as one remark toward the limits on talk. A remark has at most nine, and its refusal says to wait a second even if it needs several.
- The last 10 of the town's 40 are kept for players who have been in town for ten seconds, and haven't tried to make a remark in that time. So talking without pause, or coming back under new names, doesn't silence them. A remark that's refused only because the sheet is about to move doesn't count as a try.
- The owner accepts that someone who keeps rejoining, or paces many connections, can crowd out others' remarks.
- Each warning has its own 12 lines, and where two overlap, a line has to fit under both. An `unfold` is a warning only if its crease opens in five seconds. Otherwise the 12 start when the crease slackens. A short remark can still fit after a long one was refused.
- Each character that could steer a terminal or start a new line becomes a space: tabs and other control characters, line and paragraph separators, and marks that change the direction of text. Then any kind of space is taken off the ends.
- A line that isn't UTF-8 isn't a command, even if it begins with `say`.

### Couriers
- A name is 1 to 16 letters or digits, in any case, and is free again when its player leaves. Coins last as long as the connection. There are no accounts, and nothing is saved.
- A newcomer starts on the side with fewer couriers, at its quietest door. Couriers never block each other.
- Walking round a crease isn't a crossing: the street is unbroken there, and leads onto the next square of the same side. No street leads round the paper's edge.
- The compass and the squares' names are printed on the paper, so folds don't change them. Both sides are drawn with column A on the left.
- Up to 100 typed steps wait their turn, and one that's blocked drops the rest. `go` uses crossings, and finds its route again at each step.

### Parcels
- A courier carries one parcel. It's delivered as soon as they stand at its door and that isn't buried, and whoever delivers it gets all the pay.
- A parcel pays a coin for each step of the walk on a flat sheet. One in four is for the other side, and pays 50.
- A door with no parcel waiting gets a new one, unless the town has as many parcels as it has doors and couriers together.

### Connections
- The town holds 256 connections. Once 192 are taken, an Internet address that has 128 gets no more. When it's full, a newcomer takes the place of a visitor who has typed nothing in their first five seconds.
- Arrivals and departures are announced up to 256 at once, and then two a second, so long as they fit under a warning. A server's first 64 don't count toward that, so its first player can hear of 319 at once. The rest go unannounced, though `who` is always right. No other news is ever dropped.
- A line's ending doesn't count toward its size. One that's too long gets the same answer even if it's blank or isn't UTF-8.
- A player is disconnected after 30 minutes without typing (one minute before giving a name), for a line of over 4,096 bytes (256 before giving a name), or for not reading what they're sent: when 64 KB is waiting beyond what their connection holds, or it takes nothing for a minute.
