# Reviews

## 2027-01-08, of 799cf7f

I drove the built page in Chromium with real keys, clicks and touches, at desktop and phone sizes. I tried:

- Notes at their limit, with emoji, combining marks, brackets and odd spaces, and the door's search by note.
- Near-namesakes, typing over a padrino, and withholding names of many shapes.
- Breaks, skips and warnings to the minute, across midnight and across a change of the clocks.
- Double taps, a second tab, a killed browser, no network, a copy that's cut short or opened twice, and the previous version of the page.
- 1,000 padrinos in 30 acts, where a check-in took 0.4 s.

### Bugs

Each starts from a fresh sample.

**1. A withheld name is read aloud with no warning, if it's a name such as H-E-B.**

- Input: add the padrino `H-E-B`, with the gift `el pastel de H-E-B` / `the cake from H-E-B` at Dinner and mariachi. Edit them, tick **Keep this donor anonymous**, and save.
- Right answer: the form says that the gift has the donor's name in it, as it does for `Soriana`. SPEC.md says that anonymous donors' names never appear, and README.md that the page looks for the name and shows her every match. This one matches letter for letter.
- What it did: it saved without a word. The next card says "For the cake from H-E-B, we thank someone who prefers not to be named", and the same in Spanish. `J&R` and `La Familia` go the same way. Nor is she told if a second `H-E-B` stays on the list by name.

**2. A double tap on a gift's bin removes two gifts.**

- Input: give Taller Argüelles two more gifts, `the ice` and `the cups`, and save. Edit them again, double-tap **Remove gift 1**, and save.
- Right answer: only the band goes, since that's the gift that she tapped. No other double tap that I tried did a second thing.
- What it did: the ice went too, so it's never announced. She can see that in the form before she saves, but nothing points it out.

### For the owner to decide

I saw each of these. They're documented, or could be meant, but could hurt someone.

1. **The search for a withheld name misses other forms of it.** Withholding `Maestra Xóchitl Ibarra` says nothing of a second entry, `Xóchitl Ibarra`, who is then on the next card. Nor is `the OBrien prizes` noticed for `Kevin & Itzel O'Brien`, or a withheld donor's own note inside another's, as in `mamá de SOH-cheel ee-BAH-rrah`. Should it look more widely?
2. **A family that's entered again with a space or an apostrophe missing is thanked twice.** `Familia DeLeón` is added beside `Familia De León` with no question, and so is `Kevin & Itzel OBrien` beside the sample's. The De Leóns were thanked in the hall, and were then among the absent on the last card. Should these count as namesakes, as `Familia Nunez-Pena` does?
3. **A typed note can be dropped without a word.** Give the thanked Maestra Xóchitl the note `SOH-cheel`. Type `Xóchitl Reyes` over her, clear the note, type `SOH-cheel` again, and choose **It's someone else**. The form showed that note, but the new padrino has none.
4. **Typing over an unthanked padrino asks nothing.** `Familia Reyes` typed over Doña Cuca Saldívar takes her off the list, and keeps her note, `KOO-kah`. Should it ask, as it does for a thanked one?
5. **One family's leaving spoils the whole card in hand.** If another tab marks Doña Cuca as gone while the dinner's card is being read, it can't be recorded. Don Chuy y doña Lupe and Carnicería El Torito come up again, though they may have been read.
6. **The version from before notes drops them silently** when it opens a new copy. A phone with no signal may still have that version, so reload it on a network first.
7. **A saved dance that can't be read is replaced without a question** by **Try a sample dance**. The page does say that it can't be read, and sets the text aside in storage, but has no way to get it back.
8. **On the night that the clocks go back, a break can come an hour late.** In Chicago on 2027-11-07, a 200-minute act with one break was introduced at 12:30 a.m. The break was announced after 160 minutes, and not 100.
