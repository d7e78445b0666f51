# Reviews

The four bugs below have since been fixed, and so has the deeper box that was called too shallow. The other points stay as built.

## 2027-01-09, of 2773bd4

Two bugs were found, both in the fields. None was found in the quantities, the layouts or the blockers.

### What was tried

The built page, in Chromium 156 in US English, by keys, mouse and touch.

- 400 drawn games against a new model written from README.md. It agreed on which could be finished, and on the quantities, colors and sheet counts of the 271 that could.
- 5,038 notes about extra pieces, through the rules alone. Every fix saved a sheet, and "the other N would take K" held when laid out afresh.
- Odd numbers and names, numbers left half typed, double clicks, the slider, Undo, and replacing a game and getting it back.
- Files that were cut short, empty, opened twice or began with a byte order mark. Two tabs, a frozen tab, and a tab of the build before, which said that it couldn't save and lost no number of colors.
- 120 parts, and ten parts of 15,000. No step took 2 seconds. A six-page PDF and a CSV were looked over.

A killed browser, and other browsers and languages, weren't tried.

### Bugs

**1. A number with a decimal comma is saved ten times too large, with no warning.**

- **Input.** In the example, edit Ships, type `2,5` over "Thickness (mm)" and press Enter. Fold the board in six, and finish.
- **Right answer.** It's refused with "takes a whole number", as a decimal point is, and as `1,5` is under "2 players". Sizes are whole millimeters, and much of the world writes two and a half that way.
- **What it did.** The field became 25, with no message. The specification asks for 55 ships of "up to 18 × 14 × 25 mm".
- **Likewise,** `63,5` makes a card 635 mm wide, and `22,5` makes a coin 225 mm, typed or pasted. Under "Plus, for each player", `1,5` is saved as 15 and `1/2` as 12. Typing `42,5` for the box's length makes it 425 mm, which lifts the example's blocker and lets it be finished.

**2. Ctrl+Z in a field doesn't undo the change: a finished request stays a draft, and the order can disagree with the field.**

- **Input.** Finish the example, with its board folded in six. Under Parts, type `7` in "Number of colors", press Enter, and then Ctrl+Z.
- **Right answer.** The field is blank, Ships orders 55 and the request is finished again. README.md says that Ctrl+Z undoes a change, and that undoing a change makes the request finished again. So does the ticket's case 7, of Undo.
- **What it did.** The field went blank, but Ships still ordered 77. It only went to 55 once the focus left, and the request stayed a draft. The Undo button then brought the 77 back.
- **Likewise,** typing a letter in a finished request's title and pressing Ctrl+Z restores the title, but leaves it a draft. There the Undo button does finish it again.

### For the owner to decide

Each of these was seen. README.md allows them, but they could hurt a user.

1. **Too few colors doesn't show under Checks.** With 2 colors for 2–4 players, four colors are ordered, and Checks says "Everything adds up". The only notice is beside the field. The ticket says that the number is how many colors the game comes in.
2. **A part in player colors can have no colored pieces.** Twenty pawns under "In every game", marked as in colors, go to the factory as 20 Neutral, with no warning. A new deck starts with 54 in that field.
3. **Two parts can have one name.** Two sizes of "Workers" give the rows "Workers, Red, 3" and "Workers, Red, 1" under "Pieces by color", with no size to tell them apart. Two colors also pass as different if they're "Dark red" with one space and with two, or differ by an invisible character.
4. **Two cards that are a job of their own get no note.** Beside 50 cards of 63 × 88 mm, two of 63 × 89 mm take a second sheet, and Checks says "Everything adds up". The brief asks for a note when two extra cards cost a whole sheet.
5. **The packed height can pass bits that can't go in.** Two blocks of 50 × 50 × 20 mm, with no rulebook, are "about 20 mm" high in a box of 80 × 80 × 25 mm. They'd have to be stacked, to 40 mm. And a lid that's 45 mm too high doesn't block finishing.
6. **The fix for extra tokens can drop spares for nothing.** In a new game, list 16 coins of 25 mm (16 needed), 26 gems of 30 mm (19 needed) and 13 hexagons of 70 mm (9 needed). It offers 19 gems and 12 hexagons, though 12 hexagons alone save the punchboard. About 1 in 70 of the drawn fixes cut a part needlessly.
7. **Replacing the game in one tab replaces it in all.** Once that tab is closed, no Undo brings it back. A tab that missed the change puts its next entry, such as a box, into the new game.
8. **A number that hasn't been entered yet** is lost by a reload. Typing 12 colors and going straight to "Next" keeps the number, but the click misses.
9. **Some blockers may be unwanted:** an oversized board of which none is ordered, and the address é@exämple.de.

## 2027-01-09, a second look, of a12f5d5

Two more bugs were found, one in the printed specification and one on a phone. The code hasn't changed since the review above, so its bugs are still open.

### What was tried

The built page, in Chromium 156, where the review above hadn't looked.

- About 80 PDFs on A4 and Letter, with the page breaks falling in different tables. Each was searched for lines that overlap, and several were looked at. They came from Chromium's own printing, without its dialog.
- 24 runs of 120 random entries and clicks, by mouse and by touch. None raised an error. Undoing them all gave the example's totals, redoing them gave the same game, and every step looked the same after a reload.
- Storage that's full, blocked or unreadable, each of which gets a notice. Going Back to a page after another tab's change.
- Three other time zones and locales, Japanese input, a Russian keyboard, broken Unicode and odd email addresses.
- Scrolling by wheel and by touch, sorting and paging the parts, a specification with 1,560 rows of colors, and Undo from one finished game to another.
- The packed height as the box or a deck grows, and 200 kinds of tokens with spares, where a keystroke took under 0.1 seconds.

A killed browser, other browsers, a real phone and a real printer weren't tried.

### Bugs

**1. The printed specification loses rows of the order, with no warning.**

- **Input.** In the example, fold the board in six and enter 7 colors. Add five bits, named Workers, Houses, Roads, Discs and Pawns, and mark each as in player colors. Finish, and save it as a PDF on A4.
- **Right answer.** "Pieces by color" has seven rows for Pawns, as it does on the page. README.md says that the specification has a row for each color, and this is the copy that goes to the factory.
- **What it did.** The table ends at "Pawns, Black", at the top of page 3. The next table is printed over the rows for White and Orange, and nothing shows that they're missing. The heading "Sample sheets for each game" is gone too. On Letter, Orange is gone and White is cut in half.
- **Likewise,** a new game with 60 parts, each 4 round tokens, loses its last part from "Components in each game" on A4, and the one before it can't be read. Even the example, with just its board folded in six, has "Please quote for" covered on A4 and half covered on Letter. Where the print runs crossed a page, the note on bleed and margin was partly covered. Rows were only seen to go from a table that ran over three pages. Other fonts may move the breaks.

**2. On a phone, a swipe to scroll the page changes the player counts if it starts on the slider.**

- **Input.** With touch emulated at 390 × 800, finish the example, with its board folded in six. From the top of the page, put a finger on the slider's track above the 3, and swipe straight up to scroll.
- **Right answer.** The page scrolls, and the request is still finished, for 1–5 players. The slider is as wide as the screen, and is on every step.
- **What it did.** The page scrolled "Plays with" out of sight, and saved the game as a draft for 1–3 players, with no message. Finished again, it orders 58 coins and 33 ships, where five players need 70 and 55. A swipe that started further right made it 1–10 players. Undo brings it back, if she notices before a reload.
- A bare `<input type="range">` moves the same way in this Chromium, so other phones' browsers may differ.

### For the owner to decide

Each of these was seen, and none is in the list above.

1. **The example's sender can go out on a real request.** Retitle the example and use its four fixes. The note that it's an example goes, and Request says "Every check has passed". The specification is from Mara Lindqvist, mara@example.com, unless she changes those fields.
2. **A deeper box can be too shallow where a shallower one isn't.** 112 poker cards and a 12-page rulebook are 18.1 mm high in a box of 190 × 130 × 20 mm. At 35 mm deep they're 35.5 mm, and the factory is told that they may stand above the box. One more card makes it 18.4 mm. And eight mats of 140 × 140 mm, with that rulebook, are 4.8 mm high as one part, but 16.8 mm as eight.
3. **A board can only be folded in half across its longer side.** One of 400 × 380 mm is blocked in a box of 430 × 195 × 50 mm, as 200 × 380 mm. Folded the other way it would fit, but the fixes are a third panel or another box.
4. **Undo's 200 steps can go in seconds,** since each tick of an arrow key in a number field is one. After removing Coins and raising the box's length by 210 ticks, Undo couldn't bring Coins back.
5. **A note that begins with a dash gets a stray mark in the CSV.** "- matte" becomes "'- matte". README.md allows it, but a list of notes is often written that way.

### More on Ctrl+Z

These belong with the first review's bug 2.

- **It can change a different field.** In the example, enter 40 for the box's depth, click "Fold it in six", click in "Rulebook pages" and press Ctrl+Z. The fold stays, and the focus jumps to the depth, which goes back to 70.
- **It does nothing** straight after adding a part, when the focus is in its empty name, or while a sheet is enlarged.
