# Reviews

## 2027-01-08, of 799cf7f

I drove the built page in Chromium with real keys, clicks and touches, at desktop and phone sizes. I tried:

- Notes at their limit, with emoji, combining marks, brackets and odd spaces, and the door's search by note.
- Near-namesakes, typing over a padrino, and withholding names of many shapes.
- Breaks, skips and warnings to the minute, across midnight and across a change of the clocks.
- Double taps, a second tab, a killed browser, no network, a copy that's cut short or opened twice, and the previous version of the page.
- 1,000 padrinos in 30 acts, where a check-in took 0.4 s.

### Bugs

Each starts from a fresh sample.

**1. A withheld name is read aloud with no warning, if it's a name such as H-E-B.**

- Input: add the padrino `H-E-B`, with the gift `el pastel de H-E-B` / `the cake from H-E-B` at Dinner and mariachi. Edit them, tick **Keep this donor anonymous**, and save.
- Right answer: the form says that the gift has the donor's name in it, as it does for `Soriana`. SPEC.md says that anonymous donors' names never appear, and README.md that the page looks for the name and shows her every match. This one matches letter for letter.
- What it did: it saved without a word. The next card says "For the cake from H-E-B, we thank someone who prefers not to be named", and the same in Spanish. `J&R` and `La Familia` go the same way. Nor is she told if a second `H-E-B` stays on the list by name.

**2. A double tap on a gift's bin removes two gifts.**

- Input: give Taller Argüelles two more gifts, `the ice` and `the cups`, and save. Edit them again, double-tap **Remove gift 1**, and save.
- Right answer: only the band goes, since that's the gift that she tapped. No other double tap that I tried did a second thing.
- What it did: the ice went too, so it's never announced. She can see that in the form before she saves, but nothing points it out.

### For the owner to decide

I saw each of these. They're documented, or could be meant, but could hurt someone.

1. **The search for a withheld name misses other forms of it.** Withholding `Maestra Xóchitl Ibarra` says nothing of a second entry, `Xóchitl Ibarra`, who is then on the next card. Nor is `the OBrien prizes` noticed for `Kevin & Itzel O'Brien`, or a withheld donor's own note inside another's, as in `mamá de SOH-cheel ee-BAH-rrah`. Should it look more widely?
2. **A family that's entered again with a space or an apostrophe missing is thanked twice.** `Familia DeLeón` is added beside `Familia De León` with no question, and so is `Kevin & Itzel OBrien` beside the sample's. The De Leóns were thanked in the hall, and were then among the absent on the last card. Should these count as namesakes, as `Familia Nunez-Pena` does?
3. **A typed note can be dropped without a word.** Give the thanked Maestra Xóchitl the note `SOH-cheel`. Type `Xóchitl Reyes` over her, clear the note, type `SOH-cheel` again, and choose **It's someone else**. The form showed that note, but the new padrino has none.
4. **Typing over an unthanked padrino asks nothing.** `Familia Reyes` typed over Doña Cuca Saldívar takes her off the list, and keeps her note, `KOO-kah`. Should it ask, as it does for a thanked one?
5. **One family's leaving spoils the whole card in hand.** If another tab marks Doña Cuca as gone while the dinner's card is being read, it can't be recorded. Don Chuy y doña Lupe and Carnicería El Torito come up again, though they may have been read.
6. **The version from before notes drops them silently** when it opens a new copy. A phone with no signal may still have that version, so reload it on a network first.
7. **A saved dance that can't be read is replaced without a question** by **Try a sample dance**. The page does say that it can't be read, and sets the text aside in storage, but has no way to get it back.
8. **On the night that the clocks go back, a break can come an hour late.** In Chicago on 2027-11-07, a 200-minute act with one break was introduced at 12:30 a.m. The break was announced after 160 minutes, and not 100.

## 2027-01-08, a second look, of f34c594

The code is the same as above, so both of those bugs are still open. I drove the released page in Chromium, and looked where that review didn't:

- The Program screen: dragging by mouse and finger, the act's editor, odd minutes, and half-typed times.
- Dead keys and a phone's composed typing, and names pasted with invisible marks.
- The table's search, sorting and pages, and the gifts' suggestions.
- Changing language with no network, and Back and Forward with a card in hand.
- Storage that's full or blocked, and copies that are re-encoded, doubled or edited by hand.
- Where the warnings are on a scrolled laptop and on small phones, and double taps where a row moves or a menu closes.
- About 1,500 random taps and entries in both languages. They raised no error, and each of the 93 cards recorded just the names that it showed.

### Bugs

**1. Dragging an act's editor reorders the program, and Cancel doesn't undo it.**

- Input: in a fresh sample, under **Program**, choose **Edit Dinner and mariachi**. With a mouse, drag the dialog's heading 40 pixels down, as if to move it out of the way. Choose **Cancel**.
- Right answer: the program is as it was, and the next card still introduces the dinner. She only touched the dialog, and she canceled it.
- What it did: the dinner's row moved behind the dialog, and was saved after the coronation. The next card ends "And now: The queen's coronation", and the birria's padrinos are off it. A drag on the dimmed page around the dialog does the same, and the new order outlasts a reload. She can see the row move and drag it back, but nothing asks or tells her. I couldn't make it happen with a finger.

### For the owner to decide

I saw each of these. All but the first start from a fresh sample.

1. **On a laptop, the warnings are out of sight while she works down the door's list.** At 1280 × 800, with that list scrolled to its end, a break came due and nothing in view said so. The leaving warning was off the top of the window too. On a phone, both stay in view. Should they on a wide screen?
2. **On a phone, the leaving warning can look complete when it isn't.** At 390 pixels wide, mark Florería Azucena and Familia Núñez Peña as leaving. It shows those two, and Doña Cuca Saldívar is wholly hidden below them, with only a thin scroll bar as a hint. **Thank them now** does take all three. Should it say how many there are?
3. **A gift that comes after the last card can't be thanked without repeating others.** Skip to the last card, read it, and add a padrino. The form says "Take it back to add someone", but taking it back says "Do this only if you didn't read it aloud". Doing so leaves its 12 padrinos to be thanked again. Should there be a card for a late gift?
4. **A family that's added at the door isn't checked in.** Add `Familia Zamora` under **At the door**, and they're "not here", and down for the last card, until she also finds them and checks them in. Should that form ask whether they're here?
5. **A dance that's made by editing the sample never follows the real clock.** Start the night over, and check in Doña Cuca, who leaves at 7:45. At 7:50 there's no warning, though the same dance gives one if it isn't marked as the sample. A line at the top does say that the clock follows the program, but the only way out erases her work. Should she be able to keep it as her own?
6. **Two quick presses of Enter on Skip this break skip two breaks,** where a double tap skips one. Give the dinner three breaks, and read its card first. Both skips can be taken back.
7. **More cases for the first two questions of the review above.** `Fam. Ortega Luna` and `La familia Ortega Luna` are added beside `Familia Ortega Luna` with no question. So is the very same name with a zero-width space pasted at its end. Withholding `Tacos Los Primos` doesn't notice the gift `#TacosLosPrimos`, nor `Familia Ruiz` the gift `el pastel de los Ruices`.
