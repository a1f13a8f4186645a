# Notes

## Open questions
- **How does she show that she recalled an item?** The spec says that keys are read singly, so she says the item to herself, reveals it, and answers yes or no. Nothing checks her word for it.
- **Which lists are ordered?** All of them. A list of loose facts is walked in the order of its file too.
- **Does a shut door stop her?** No, since the walk has to visit every due item. A door shows that its room is known, and she goes round one that stays shut.

## Rules that must always hold
1. Adding or removing material never moves one of my items from its landmark, or loses its reminder.
2. Every item has a landmark of its own, which is like no other and looks the same on every visit.
3. Today's walk visits every item that's due, and takes each list in its order.
4. An item that I miss comes back sooner than it would have if I'd remembered it.
5. Once I've placed an item, it stays hidden until I've had my try at recalling it.
6. A room's door is open just when I've recalled all that was due there.
7. My house is still there next time, whatever stopped the program.
