# Reviews

## 2027-01-09, of 2773bd4

Two bugs were found, both in the fields. None was found in the quantities, the layouts or the blockers.

### What was tried

The built page, in Chromium 156 in US English, by keys, mouse and touch.

- 400 drawn games against a new model written from README.md. It agreed on which could be finished, and on the quantities, colors and sheet counts of the 271 that could.
- 5,038 notes about extra pieces, through the rules alone. Every fix saved a sheet, and "the other N would take K" held when laid out afresh.
- Odd numbers and names, numbers left half typed, double clicks, the slider, Undo, and replacing a game and getting it back.
- Files that were cut short, empty, opened twice or began with a byte order mark. Two tabs, a frozen tab, and a tab of the build before, which said that it couldn't save and lost no number of colors.
- 120 parts, and ten parts of 15,000. No step took 2 seconds. A six-page PDF and a CSV were looked over.

A killed browser, and other browsers and languages, weren't tried.

### Bugs

**1. A number with a decimal comma is saved ten times too large, with no warning.**

- **Input.** In the example, edit Ships, type `2,5` over "Thickness (mm)" and press Enter. Fold the board in six, and finish.
- **Right answer.** It's refused with "takes a whole number", as a decimal point is, and as `1,5` is under "2 players". Sizes are whole millimeters, and much of the world writes two and a half that way.
- **What it did.** The field became 25, with no message. The specification asks for 55 ships of "up to 18 × 14 × 25 mm".
- **Likewise,** `63,5` makes a card 635 mm wide, and `22,5` makes a coin 225 mm, typed or pasted. Under "Plus, for each player", `1,5` is saved as 15 and `1/2` as 12. Typing `42,5` for the box's length makes it 425 mm, which lifts the example's blocker and lets it be finished.

**2. Ctrl+Z in a field doesn't undo the change: a finished request stays a draft, and the order can disagree with the field.**

- **Input.** Finish the example, with its board folded in six. Under Parts, type `7` in "Number of colors", press Enter, and then Ctrl+Z.
- **Right answer.** The field is blank, Ships orders 55 and the request is finished again. README.md says that Ctrl+Z undoes a change, and that undoing a change makes the request finished again. So does the ticket's case 7, of Undo.
- **What it did.** The field went blank, but Ships still ordered 77. It only went to 55 once the focus left, and the request stayed a draft. The Undo button then brought the 77 back.
- **Likewise,** typing a letter in a finished request's title and pressing Ctrl+Z restores the title, but leaves it a draft. There the Undo button does finish it again.

### For the owner to decide

Each of these was seen. README.md allows them, but they could hurt a user.

1. **Too few colors doesn't show under Checks.** With 2 colors for 2–4 players, four colors are ordered, and Checks says "Everything adds up". The only notice is beside the field. The ticket says that the number is how many colors the game comes in.
2. **A part in player colors can have no colored pieces.** Twenty pawns under "In every game", marked as in colors, go to the factory as 20 Neutral, with no warning. A new deck starts with 54 in that field.
3. **Two parts can have one name.** Two sizes of "Workers" give the rows "Workers, Red, 3" and "Workers, Red, 1" under "Pieces by color", with no size to tell them apart. Two colors also pass as different if they're "Dark red" with one space and with two, or differ by an invisible character.
4. **Two cards that are a job of their own get no note.** Beside 50 cards of 63 × 88 mm, two of 63 × 89 mm take a second sheet, and Checks says "Everything adds up". The brief asks for a note when two extra cards cost a whole sheet.
5. **The packed height can pass bits that can't go in.** Two blocks of 50 × 50 × 20 mm, with no rulebook, are "about 20 mm" high in a box of 80 × 80 × 25 mm. They'd have to be stacked, to 40 mm. And a lid that's 45 mm too high doesn't block finishing.
6. **The fix for extra tokens can drop spares for nothing.** In a new game, list 16 coins of 25 mm (16 needed), 26 gems of 30 mm (19 needed) and 13 hexagons of 70 mm (9 needed). It offers 19 gems and 12 hexagons, though 12 hexagons alone save the punchboard. About 1 in 70 of the drawn fixes cut a part needlessly.
7. **Replacing the game in one tab replaces it in all.** Once that tab is closed, no Undo brings it back. A tab that missed the change puts its next entry, such as a box, into the new game.
8. **A number that hasn't been entered yet** is lost by a reload. Typing 12 colors and going straight to "Next" keeps the number, but the click misses.
9. **Some blockers may be unwanted:** an oversized board of which none is ordered, and the address é@exämple.de.
