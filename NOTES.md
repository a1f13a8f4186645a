# Notes

## Open questions
- **Should a lead-in give away a line that she has still to recall?** The ticket gives one at every hidden item but a list's first, and rule 5 keeps a placed item hidden until she has had her try. Rule 5 wins, so there's no lead-in if the line before is placed and due, and she hasn't answered it on this walk. That happens when she has skipped it or only just placed it, or when `w` passes it by. The alternative is to make lead-ins an exception to rule 5.

## Rules that must always hold
1. Adding or removing material never moves one of my items from its landmark, or loses its reminder. When a list that I cut down is whole again, with no numbers or those that it had when it was last whole, each copy of a repeated line has its own landmark back.
2. Every item has a landmark of its own, which is like no other and looks the same on every visit.
3. Today's walk visits every item that's due, and takes each list in its order. My answer is recorded for the item on the screen, and no other.
4. An item that I miss comes back sooner than it would have if I'd remembered it.
5. Once I've placed an item, it stays hidden until I've had my try at recalling it.
6. A room's door is open just when I've recalled all that was due there.
7. My house is still there next time, whatever stopped the program. If it's been damaged so that it isn't a possible house, it's refused and left as it is.
8. A load that's refused leaves my house exactly as it was.
9. However I cut a list down, loading its first version again is accepted, and gives every line its first landmark.
10. Adding a line with a number that my list has never had, and changing nothing else, never moves another numbered line.
11. While I recite, no word is shown before I've typed it or asked for it.
12. A recorded verdict changes that item's reviews exactly as `y` or `n` would, and changes no other item.
13. An item's weak words are just those that I slipped on in its last recorded recital, unless it has been corrected since.
14. A lead-in is never anything but the end of the line just before, in the same list.
15. Seeing a lead-in changes nothing in my house.

## Other rules
- A list is known by its file's name, without the folder or the extension. Another file with that name updates the same list if one of its lines is an item that the list has ever had, or corrects one. Otherwise it's refused, unless she has removed the list or `--split` asks for a different cut. Only a line that's in the list now can be corrected, so one that's nearly equal to a put-away line isn't enough. Nor does a corrected line's old text count, since it isn't kept.
- Blank lines and spacing are ignored, and so is a line with only zero-width characters. A bullet or a number such as `3.` is shown with its item but isn't part of it, so renumbering moves nothing. In a speech, that goes only for a number with a full stop that opens a row and would otherwise be a sentence by itself.
- `--split` is remembered for each list. A sentence ends at a blank line, or at . ! ? or … before a space, unless a small letter follows or it's an initial or a title such as "Dr.". A speech is cut by its text alone, whatever items it already has.
- A file that's empty or isn't UTF-8 is refused, and then none of the files is loaded.
- Nothing is ever deleted, apart from a corrected line's old text, reviews and weak words. A removed line or list is put away, and has its landmarks, reminders, reviews and weak words if it comes back. A line that's moved to another list is a new item there.
- When an edit renumbers no line, a repeated line that keeps its number keeps its landmark. The one exception is a list that comes back whole, with no line put away, and with the very numbers that it had when it was last whole. Every copy then has its own landmark back. An added line may take a put-away copy's landmark.
- An edit renumbers a line if some text loses one number and gains another, or trades a number for none. Only the digits count, so changing a bullet, or `3.` to `3)`, renumbers nothing. A renumbering that turns a whole list back into its previous whole version is taken for an undo, and every copy is where it was then.
- Removing one date and adding another in a single load is a renumbering, since `1914. War, 1939. War` becoming `1939. War, 1950. War` looks just like `1. War, 2. War` becoming `2. War, 3. War`. So 1939 then takes 1914's landmark.
- A list isn't whole if a line has been dropped for good, since that can't be told from a cut. So in such a list a kept number always wins.
- Where numbers don't tell the copies of a line apart, one that stays is known by the unchanged lines before it, or else by those after it. If the text doesn't say which copies were removed, the earliest stay. A copy that comes back is known by where it was in the list, and then by the last line before it that isn't repeated. So swapping one verse for another that was put away swaps their refrains too, unless the refrain keeps its number.
- For copies without numbers, the return of the whole list wins over the rule that adding moves nothing. Say that `A R B R` is cut to `B R`, then to `R`, and then becomes `A R B`. That R keeps the second refrain's landmark, until the whole list comes back and each refrain returns to its own.
- A house that was saved before the places of put-away lines were recorded goes by the order of its landmarks. One that was saved with a numbered list cut down may not know the numbers that it had when it was whole, and then the kept number wins. Copies that had already traded landmarks stay as they are. Once a house has been saved again, an older build refuses it.
- A line that replaces a nearly equal one is a correction: at most one character in ten differs, or one in a line of four or more. It keeps the landmark and the reminder, but its reviews start again. Among copies of a line, it's the one with the same number that's corrected. Any larger edit makes a new item. It isn't a correction if the old text is still in the list, or if the list has ever had the new text.
- A room starts with four landmarks and has space for eight. An added line goes between its neighbors if there's space, and otherwise in a new room. The walk follows the list, so it may then leave a room and come back.
- Every list is ordered, so a list of loose facts is walked in the order of its file too.
- Unless she recites an item, she grades herself, and nothing checks her word that she recalled it.
- Punctuation that stands alone shows with the word before it, unless it opens a bracket or a quotation. A symbol such as `+`, `$` or `²` counts as punctuation. A half-typed word shows as far as its last typed letter. The label shows only at the verdict, and so do the marks.
- The room's picture gives way to a verdict whose item wouldn't fit below it.
- A letter such as ß or œ may be typed as itself or as its two plain letters.
- In a recital, Enter, Backspace and a paste do nothing. Nor does ← at the first stop, so the slips stand. `?` never shows the first letters, and a reminder stays until she leaves the stop. At the verdict, ← and → do nothing.
- A recital that's thrown away leaves the old weak words, and isn't in the report. A verdict can open a door, as `y` can, even in a run-through.
- In a run-through, an item with no words is asked for as on a walk, and going back to a stop starts its recital afresh. The stops of `w` are fixed when it starts. Quitting shows no report.
- If she goes back and recites an item twice in one run-through, both recitals count in the report's totals. The item is listed once, with every word that slipped either time, though its weak words are just the second recital's.
- First letters bar a recital only until she leaves the stop. If she comes back, the item is hidden afresh, and she may recite it.
- A line that's new or isn't due gives a lead-in even if she skipped it. So does one that has the same words as the hidden item, since each copy of a line is an item of its own.
- A lead-in is above the card's prompt, which parts it from the words that she types. In a recital it's shown whole or not at all. It gives way to her place, and to the first row of a reminder that she has asked for, but the rest of a long reminder gives way to it.
- The count of a list's items with weak words leaves out those that are put away.
- A shut door doesn't stop her. She goes round it.
- Today's walk takes the lists in the order that they were first loaded, and includes new items. An item that has just been placed is due at once.
- An item that's skipped, or revealed and not answered, keeps its date. A hint costs nothing.
- Recalling an item before it's due changes nothing, but missing it counts.
- A room has a film of dust after a miss or when an item is a day overdue, thick dust at 4 days, and cobwebs at 14.
- The notice of what was loaded stays until she chooses a list or starts a walk.
- A day begins at local midnight.
- Every refusal of a house gives the file's path, even if it's only open in another window.
- A saved house has no checksum, so that it can be mended by hand.
- A house can be open in only one window. A change is saved a moment after it's made. If that fails, the screen says so and it's tried again, and if the last try fails the program exits with 1.
