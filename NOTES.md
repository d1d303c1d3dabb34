# Notes

## Open questions
- **Should players take turns to fold?** Taken as no: the first call wins. So a program that calls folds as fast as it can gets nearly all of them, and a person beside it may get none. The alternative is a queue of calls, whose lines would be chosen before the sheet that they fold is known.
- **Is walking round a crease "crossing between layers"?** Taken as no. The street is unbroken there, so a courier follows it round the bend, onto the next square of the same side. Every other change of layer needs two streets that lie face to face.
- **What buries a destination?** Taken as roofs or water lying against its door. A door with a street against it stays open, or every shortcut would bury the place that it leads to.
- **What if the server is held up past a warning?** Taken as: the sheet keeps to its times. The town is brought up to date ten times a second, so a landing, or the warning that a crease will open, is normally at most a tenth of a second late. Any delay comes out of that warning, or out of a new crease's 15 seconds, and one of over five seconds can skip the warning. Players flooding the server with commands haven't come near that. The alternative is to stop the game's clock during a stall, which keeps every warning but lets a crease outlast its 90 seconds.
- **Should anything outlast the server, or a connection?** Taken as no. There are no accounts, and nothing is saved.

## What must always hold
1. I cross between layers only where my street directly touches another.
2. Undoing a fold puts every square back exactly: its position, its facing and its place in the stack.
3. Folding never changes which square I'm on, or which square a parcel is on.
4. The town behaves like one sheet of paper: it never tears, and no two squares are in the same place.
5. No fold catches me without its warning.
6. My destination is never buried for good: every crease relaxes.
7. No parcel is lost, copied or paid for twice.
8. Nobody else can flood me with news, and so hide a warning or get me disconnected.

## Other rules that a player would notice

### Folds
- A line is named by the printed grid, and a fold goes through every layer wherever that line now lies. The smaller part moves, or on a tie, the part to the table's west or north. A line along the edge of the folded sheet is refused. Any other can be folded, even if it's a crease already or the paper's own edge. Such a fold is announced by the first line that it really bends.
- One fold can be waiting at a time. During its warning, other folds and unfolds are refused. It lands even if its caller has left.
- `try H` shows that fold on the sheet as it lies now, even while it would be refused because another is waiting or a crease is about to open.
- The first crease holds for 90 seconds, one folded through it for 60, and any further one for 30. None outlasts a crease beneath it, so they open last first.
- Everyone is warned five seconds before a crease opens.
- Every crease holds for at least 15 seconds. An unfold waits for that, and a fold is refused if the crease beneath would open sooner.
- Paper sags: two squares touch whenever nothing lies between them.
- Nobody is crushed or trapped. Streets can be walked, and parcels picked up, whatever lies against them.

### Couriers
- A name is 1 to 16 letters or digits, in any case, and is free again when its player leaves. Coins last as long as the connection.
- A newcomer starts on the side with fewer couriers, at its quietest door. Couriers never block each other.
- No street leads round the paper's edge.
- The compass and the squares' names are printed on the paper, so folds don't change them. Both sides are drawn with column A on the left.
- Up to 100 typed steps wait their turn, and one that's blocked drops the rest. `go` uses crossings, and finds its route again at each step.

### Parcels
- A courier carries one parcel. It's delivered as soon as they stand at its door and that isn't buried, and whoever delivers it gets all the pay.
- A parcel pays a coin for each step of the walk on a flat sheet. One in four is for the other side, and pays 50.
- A door with no parcel waiting gets a new one, unless the town has as many parcels as it has doors and couriers together.

### Connections
- The town holds 256 connections. Once 192 are taken, an Internet address that has 128 gets no more. When it's full, a newcomer takes the place of a visitor who has typed nothing in their first five seconds.
- Arrivals and departures are announced up to 256 at once, and then two a second. The rest go unannounced, though `who` is always right. No other news is ever dropped.
- A player is disconnected after 30 minutes without typing (one minute before giving a name), for a line of over 256 bytes, or for not reading what they're sent: when 64 KB is waiting beyond what their connection holds, or it takes nothing for a minute.
