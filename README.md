# The Memory House

A study aid for the terminal. It builds a house with a landmark for each line of a list or each sentence of a speech. You walk through once, picture each item at its landmark, and add a reminder of your own. On later walks you recall what belongs there before it's revealed. A room that you know opens its door, and one that you've forgotten gathers dust.

```
                        ┌─────┐
                        │/\/^\│                                           ╔════╗
                        └─────┘                                           ║║║║║║
              |>              +^+^+              _o_             (        ║║║║║║
             /|\              |<*>|            .'|||'.            ) _o_   ║║║║║║
            /_|_\            o|___|o           || v>||          \\ /   \, ║o║║║║
          \---'---/          |_____|           |||||||           \(  *  D ║║║║║║
          ~\_____/~          ||   ||           '==,=='             \___/  ║║║║║║
/___________  ✓  _____________  ?  _____________  ?  ___________/_  ?  _________
_________/_______________/____  O  ______/_______________/_______________/______
__/_______________/___________ /|\ _______________/_______________/_____________
___________/_______________/__ / \ ________/_______________/_______________/____
╭ The ivory throne that whispers your name ────────────────────────────────────╮
│ What belongs here? Say it to yourself before you look.                       │
```

## Running it
Build it with `stet build`, and then:

    tmp/main examples/planets.txt                         # a list, with an item on each line
    tmp/main --split sentences examples/gettysburg.txt    # a speech
    tmp/main                                              # every day after that

Each list has a floor, named after its file. To change a list, edit its file and load it again. The house is saved in ~/.local/share/memory-house, or under XDG_DATA_HOME, or in the folder that `--house` names. Rooms are pictured on a screen of at least 80 by 22.

| Where | Keys |
|-|-|
| Outside | Enter starts today's walk. ↑ and ↓ choose a list, `p` practices all of it, `r` runs through it reciting, `w` does that for its items with weak words, and `x` removes it |
| At a new item | Enter writes a reminder, and Space goes on without one. ← and → move without placing it |
| At a hidden item | Space reveals it, and `r` starts a recital. `h` shows your reminder, and then the first letters. ← and → move without answering |
| In a recital | Type the first letter of each word. Tab gives you the word, and `?` shows your reminder. ← and → move without recording anything |
| At the verdict | Space records it. Backspace throws the recital away, and you answer `y` or `n` |
| Once it's revealed | `y` if you had it, and `n` if you missed it. Enter changes the reminder |
| On a walk | ↑ and ↓ scroll a long item, and Esc goes outside |
| At a report | ↑ and ↓ scroll it, and Esc goes outside |

`q` quits, except in a recital or at its verdict. Each recall in a row earns an item a longer rest: 1, 2, 4, 7, 14, 30, 60, 120, 240 and then 365 days. A missed item stays due, and starts again from 1.

## Lead-ins
At a hidden item, the card starts with the last eight words of the line before it in its list, as in `After: …on a great battle-field of that war.` It isn't a hint, so it costs nothing and doesn't bar a recital. It stays until you reveal the item or reach the verdict, unless a small screen needs the space for your place in a recital.

A list's first item has none, nor does a new item. **Nor is there one while the line before is still waiting for you to recall it,** since that would give it away. That's a line that's placed and due, and that you haven't answered on this walk: you skipped it or only just placed it, or `w` passed it by.

## Reciting
A recital checks you word by word, and shows each word once you've typed it. Words are divided by spaces, hyphens and dashes, and an item's label isn't recited. Type all the letters and digits of a word that has a digit, and of every word in an item of three words or fewer. Case, accents, spaces and punctuation don't matter. **A wrong word with the right first letter isn't caught.**

A wrong key or Tab makes that word a slip. The item is recalled if at most one word in ten slipped, rounded down, and otherwise missed. You can't recite an item that has no words, or once `h` has shown its first letters.

The slips of an item's last recorded recital are its weak words. They're marked like [this] whenever you reveal it, until another recital or a correction replaces them. Outside, a list's sign says how many of its items have any, as in `2 weak`.

A run-through starts a recital at each hidden item. When it ends or you leave it, a report gives the words that you had right in its recorded recitals, and each item with a slip.

## Editing a list
- A file is refused if it has the name of a list in the house, and none of its lines is, or corrects, an item that the list has ever had. Rename the file to keep both, or remove the list with `x` first to replace it. One shared line is enough to make it the same list, so two files that both start with `Week 1` do replace each other. Nothing is refused if `--split` asks for a different cut.
- A nearly equal line counts as a correction, and takes the old line's landmark and reminder. That includes replacing `Henry VII` with `Henry VIII`. To avoid it, remove the one and add the other in separate loads.
- A repeated line that keeps its number keeps its landmark, unless the edit renumbers a line, or the whole list is back with the numbers that it last had. Removing `1914. War` and adding `1950. War` in one load looks like renumbering, so do those in separate loads.
- In a speech, a sentence that's added after `plan B.` joins it, since `B.` reads as an initial. The two become a new item, and the old one is put away. A blank line between them brings it back.

## What's proved
The proofs are about what the screen and the command line call, from the lines that were cut from a file to the house in memory. Each covers the calls that return, so none rules out a panic.

- **Nothing moves.** No landmark is ever emptied, or given to another list. Loading a list leaves other lists alone, and changes no item's text, reminder, reviews or weak words, apart from the corrections below. Each line gets a different landmark, and gets a new one only if no item of that list with the same text is left over. A new item has no reminder, reviews or weak words, so it's on your next walk. A list is cut up as it was before, unless you ask otherwise. Removing a list changes no item.
- **Repeated lines keep their order.** If you only remove lines, the rest are at landmarks that the list already passed, in the same order. If you only add lines, no item is put away. Either may also renumber lines, but moving a numbered line is neither. However you cut down a list from its first version, and however often, even renumbering what's left, loading that version again is accepted, and gives every line its first landmark. Loading all of it with other numbers doesn't count as a cut. Otherwise, apart from the next rule, which copy of a repeated line gets which of its landmarks is only tested. That includes which copies a cut leaves, putting back just some of the lines, and the order of the copies after you add lines.
- **A numbered line stays when you add lines.** If you only add lines, and renumber none, each numbered line's landmark still has a line with that text and number. The exception is getting back just the numbers that were saved from an earlier, whole version. That a kept number holds through other edits is only tested, and so is the order of copies that share a number.
- **One list doesn't push out another.** After a load, a list still has at least one item that it has had before, unless you had removed it or asked for a different cut. A file that shares a line with the list is never refused for its name. If a file is refused for its name, the house is unchanged and nothing is saved. That a correction alone is enough is only tested.
- **Corrections are confined.** A correction changes only an item of the list that's being loaded, whose text has left that list. The item keeps its landmark and reminder, takes the text of a line that's new there, starts its reviews again, and has no weak words. Its old text isn't kept. Only adding or only removing lines corrects nothing. Telling a typo from a new line is only tested, and so is that the corrected item stays on the walk.
- **The walk is complete and in order.** Today's walk has every item that's new or due, once, has no others, and takes each list in its order. If you place, answer or recite each item, you stop at each of those in turn, whatever your answers are. Skipping or going back moves you by just one stop.
- **An answer goes to the item that you revealed,** and changes nothing else. Placing an item and writing a reminder also change just the item at your stop.
- **A placed item is hidden** on its card until you reveal it or finish reciting it at that stop. Before that, the card has only its lead-in, the hints that you ask for and the words that you've recited. That the screen shows this card and no more, and what an outline leaves out, are only tested.
- **A lead-in is the end of the line just before,** in the same list as it's now loaded. A hidden item's card has one until you reveal it or reach the verdict, unless there's no such line, or that line is placed and due and you haven't answered it on this walk. Working it out only reads the house, and moving between stops changes nothing there. That it has just eight words, and how it fits on the screen, are only tested.
- **A recital shows nothing ahead.** It starts with no words shown, and gets further only by a right key or Tab. What it shows doesn't depend on the words that you haven't begun, or on how many there are. Cutting an item into words, which keys a word takes, and how much of a half-typed word shows are only tested.
- **A verdict counts as `y` or `n` would,** for the item that you recited, and changes no other. It's recalled just when at most one word in ten slipped. Nothing else that you do in a recital changes the house.
- **Weak words are your last recorded slips.** A wrong key or Tab makes just the word that you're at a slip, once, and nothing else makes one. Recording a verdict replaces the item's weak words with those slips, and only that or a correction changes them. `w` sets out for just the list's items that have some, in order. The marks on the screen and the report are only tested.
- **A miss comes back sooner** than a recall would have, whatever the item's history and the date. Answering again on the same day can't earn a longer rest than remembering would have.
- **A door is open** just when nothing in its room is new or due. A room with a missed or overdue item is dusty, and one with an open door isn't. Only due items are dusty, and waiting never clears dust.
- **Landmarks differ.** No two get the same object, color and quirk, unless a number tells them apart. The words and pictures for those are only tested.
- **Every change to the house is marked for saving.** That it then reaches the disk is only tested.

## What's checked as a house is read
A damaged house is refused and left as it is, and the message gives the file's path. That means one that isn't JSON of the right shape, or in which:
- a route names a landmark twice, one with no item, or another floor's item
- two floors have the same name, two items have the same landmark, or an item's floor is missing
- a floor's `full_route`, which records where its put-away lines belong, doesn't have each of its items once
- an item's `weak_words`, which count its words from 0, aren't words that it has, each once and in order

For those four, the message also says what the first fault is, and names the list or the landmark's number. Its wording is only tested. The program is proved never to build a house with one of the first three, and checks for the last each time that it records a verdict. There's no checksum, so damage that leaves a possible house, such as a changed letter or date, isn't noticed.

## What's only tested
- The screens and keys. A plain model follows generated keys, and checks which stop is on the screen and which item each key changed. Another follows recitals and run-throughs, and checks the words on the screen, the lead-in, the reviews and the weak words.
- Cutting text into items, and the local date.
- Saving, which is tried with signals, kills, power cuts and a failing disk.
- Speed. A script runs the built program on lists of 50,000 lines and more, including very repetitive ones.
