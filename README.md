# The Memory House

A study aid for the terminal. It builds a house with a landmark for each line of a list or each sentence of a speech. You walk through once, picture each item at its landmark, and add a reminder of your own. On later walks you recall what belongs there before it's revealed. A room that you know opens its door, and one that you've forgotten gathers dust.

```
                        ┌─────┐
                        │/\/^\│                                           ╔════╗
                        └─────┘                                           ║║║║║║
              |>              +^+^+              _o_             (        ║║║║║║
             /|\              |<*>|            .'|||'.            ) _o_   ║║║║║║
            /_|_\            o|___|o           || v>||          \\ /   \, ║o║║║║
          \---'---/          |_____|           |||||||           \(  *  D ║║║║║║
          ~\_____/~          ||   ||           '==,=='             \___/  ║║║║║║
/___________  ✓  _____________  ?  _____________  ?  ___________/_  ?  _________
_________/_______________/____  O  ______/_______________/_______________/______
__/_______________/___________ /|\ _______________/_______________/_____________
___________/_______________/__ / \ ________/_______________/_______________/____
╭ The ivory throne that whispers your name ────────────────────────────────────╮
│ What belongs here? Say it to yourself before you look.                       │
```

## Running it
Build it with `stet build`, and then:

    tmp/main examples/planets.txt                         # a list, with an item on each line
    tmp/main --split sentences examples/gettysburg.txt    # a speech
    tmp/main                                              # every day after that

Each list has a floor, named after its file. To change a list, edit its file and load it again. The house is saved in ~/.local/share/memory-house, or under XDG_DATA_HOME, or in the folder that `--house` names. Rooms are pictured on a screen of at least 80 by 22.

| Where | Keys |
|-|-|
| Outside | Enter starts today's walk. ↑ and ↓ choose a list, `p` practices all of it, and `x` removes it |
| At a new item | Enter writes a reminder, and Space goes on without one |
| At a hidden item | Space reveals it. `h` shows your reminder, and then the first letters |
| Once it's revealed | `y` if you had it, and `n` if you missed it. Enter changes the reminder |
| On a walk | ← and → move without answering, ↑ and ↓ scroll a long item, and Esc goes outside |

`q` quits. Each recall in a row earns an item a longer rest: 1, 2, 4, 7, 14, 30, 60, 120, 240 and then 365 days. A missed item stays due, and starts again from 1.

## What's proved
- **Nothing moves.** Loading a list leaves every item at its landmark with its reminder and its reviews, and leaves other lists alone. Each line gets a different landmark, and gets a new one only if no item of that list with the same text is left over. Removing a list changes no item. Which copy of a repeated line keeps which landmark is only tested.
- **Corrections are confined.** Just before a list is loaded, a line with a mended typo takes over its old item. An item whose text is still in the list is never chosen for that. Telling a typo from a new line is only tested.
- **The walk is complete and in order.** Today's walk has every item that's new or due, once, has no others, and takes each list in its order.
- **A miss comes back sooner** than a recall would have, whatever the item's history and the date. Answering again on the same day can't earn a longer rest than remembering would have.
- **A door is open** just when nothing in its room is new or due. Only due items are dusty, and waiting never clears dust.
- **Landmarks differ.** No two get the same object, color and quirk, unless a number tells them apart. The words and pictures for those are only tested.

## What's only tested
The screens and keys, including that an item stays hidden until you reveal it; cutting text into items; the local date; and saving, which is tried with kills, power cuts and a failing disk. A script runs the built program on lists of 50,000 lines.

A saved house is checked as it's read, and a damaged one is refused and left as it is.
