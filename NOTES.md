# Notes

## Open questions
- **Is walking round a crease "crossing between layers"?** Taken as no. The street is unbroken there, so a courier follows it round the bend, onto the next square of the same side. Every other change of layer needs two streets that lie face to face.
- **What buries a destination?** Taken as roofs or water lying against its door. A door with a street against it stays open, or every shortcut would bury the place that it leads to.
- **Should anything outlast the server, or a connection?** Taken as no. There are no accounts, and nothing is saved.

## What must always hold
1. I cross between layers only where my street directly touches another.
2. Undoing a fold puts every square back exactly: its position, its facing and its place in the stack.
3. Folding never changes which square I'm on, or which square a parcel is on.
4. The town behaves like one sheet of paper: it never tears, and no two squares are in the same place.
5. No fold catches me without its warning.
6. My destination is never buried for good: every crease relaxes.
7. No parcel is lost, copied or paid for twice.
