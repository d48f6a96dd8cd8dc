# Reviews

## 2027-01-08, at 4dd3e6b

Four bugs, of which the first is serious. None is in the rules on stretching, crops or flags.

I drove the built page in Chromium, and tried:

- The proved rules, on 3,753 rows of CSV from random albums, against separate arithmetic. They had
  pictures of 1 to 100,000 pixels a side, marks, moved crops, books and full pages. All held.
- Favorites on 243 mixed pages at three page sizes. They printed largest on every one.
- About 40 styles of list, odd names, photo files (one turned, one broken), and long captions.
- Marking, the sliders, reordering a book, keys behind a dialog, and replacing an album and undoing it.
- Two tabs at once, a saved album that's cut short, and storage that's full or blocked, which is
  reported.
- Printing proofs and crop lists to PDF, and albums of 3,000 pictures, where a step took up to 8 s.

### Bugs

1. **The crop list's Print button leaves out most of a long list, without warning.**
   - Input: in a new album, add 150 lines from `IMG_1000.JPG 4032 x 3024` to `IMG_1149.JPG 4032 x 3024`.
     Make pages for them, open Crop list, press **Print**, and save as PDF.
   - Right: all 150 rows. SPEC.md asks for a crop list for the printer, and README.md has a row for
     each print.
   - Seen: 11 sheets with 22 rows, 1A to 6B, and then headings over blank space. The top still says
     "38 pages" and "Nothing is flagged". With 90 pictures it printed 22 too, and with 80 all of them.
     The window was 1400 x 900.
   - To see it, press the button itself, as in Chromium with `--kiosk-printing
     --ozone-platform=headless` and no `--headless`. DevTools' `Page.printToPDF`, or `print()` from
     outside the page's code, gives every row. The Proofs screen's button prints every page.

2. **A caption breaks in the middle of an ordinary long word.**
   - Input: on the sample's page 1, add the title `AT OUR GREAT-GRANDMOTHER'S`, or the note
     `Four generations, with our great-great-granddaughter`.
   - Right: lines that break at a space or a hyphen, or else a flag. These are the book's printed
     words, and the note's long word is shorter than the line that it was cut from.
   - Seen: `AT OUR GREAT-G` / `RANDMOTHER'S`, and `Four generations, with our great-gr` /
     `eat-granddaughter`. The title `Unsere große Geburtstagsüberraschung` breaks as `Geburt` /
     `stagsüberraschung`. A proof has such breaks too, under "Nothing is flagged".

3. **A `×` in a picture's name is changed to `x`.**
   - Input: list the photo file `Print 10×15.jpg`, or type `Print 10×15.jpg 1800 x 1200`.
   - Right: that name, since the printer finds the file by it.
   - Seen: `Print 10x15.jpg`, in the album and the CSV file. If the name is corrected in its dialog,
     the same line can be added again, and both can be placed with no Repeat flag.

4. **The crop list shows two different names as one.**
   - Input: place `Beach day` and `Beach  day`, the second with two spaces.
   - Right: each as it's listed, as in a proof's key. README.md says that the crop list has every
     name whole.
   - Seen: both rows of the table read `Beach day`.

### For the owner to decide

- **Should names that look alike count as one picture?** `Beach day` and `beach  DAY` are accepted as
  two, and so are two names that differ by a zero-width space. One photo listed so gets no Repeat flag.
- **Should a line with a third number be refused?** `Beach,4032,3024,300`, as from a spreadsheet
  with a dpi column, is listed as `Beach,4032` of 3024 x 300, with commas or tabs. Its crops are then
  for the wrong size. `Beach 4032 x 3024 300` is refused.
- **Should the CSV file say that it alters some names?** To guard a spreadsheet, `-cover.jpg` is
  written as `'-cover.jpg`, and `0012` as `'0012`. A printer's script wouldn't find those files.
- **Should a mark that's typed outside its picture be refused?** On a picture 6000 wide, typing a
  Left of 7000 and pressing Enter saves a mark one pixel wide at 5999, and says nothing.
- **May a caption spill with no flag?** Its widths are estimates. The title `ШИШКИ ЖЖЁМ` ran 2.3 mm
  past each side of a hand-sized cell, which is into the next picture's space if the gap is 2 mm.
- **Should an unreadable album be offered back?** The warning goes at the first change to the sample.
  The damaged text stays in the browser's storage, but the page gives no way to get it.
- **Should a slider that rests at an end be able to set that end?** Mark 1709, 1000, 600, 1000 on the
  ticket's Lake. Across rests at 0 with 9 pixels cropped on the left, and Home and the left arrow do
  nothing. It has to be moved away and back.

## 2027-01-08, at 4fe8161

A second review of the same code, which looks where the first didn't. It found four more bugs. None
gives a wrong crop or flag, and the four above are still open.

I drove the built page in Chromium, with a window of 1400 x 900 unless a case says otherwise. These
held:

- 720 random steps with the mouse and the keys, in nine sessions. Undoing them all gave the first
  album, and redoing them the last. The page, the strip and the offers matched a reopened copy.
- A browser that's killed 0, 0.3 and 2 s after a change, and a page whose script loads slowly.
- By emulated touch: placing, swapping, dragging a gap and marking.
- Copies with a byte order mark, with odd values, doubled, empty or cut short. Keys pressed during a
  drag, Enter in an input method, and huge numbers in a mark's fields.
- Printing from dark mode, scrolling and sorting a crop list of 400 rows, and nine captions of 385
  Chinese characters on one page, where a step took under 2 s.

I didn't try other browsers, or a real phone.

### Bugs

1. **Swapping two pictures undoes gaps that were dragged by hand, all over the page.**
   - Input: on the sample's page 1, drag the gap under the title down by 120 pixels, so that the
     title's cell is 98.4 x 95.1 mm. Then drag Sailing at sunset onto Dog in the meadow. Both are on
     the other side of the page.
   - Right: the title and The lighthouse stay as they were set. README.md says that a page you've
     arranged "stays as it is until something joins it or leaves it", and the screen says "Yours is
     kept until you add or remove something".
   - Seen: all five items change size. The title's cell is 89.9 x 58.1 mm, and The lighthouse goes
     from 89.5 x 82.9 to 89.9 x 119.9 mm. Four of the six swaps that I tried there moved the gaps.
     Undo brings them back, but takes the swap back too.

2. **A Hebrew or Arabic caption is set left to right, which puts its parts in the wrong order.**
   - Input: add the note `סבא וסבתא ב-Paris בקיץ 2026.` ("Grandpa and Grandma in Paris in summer
     2026."), or `عيد ميلاد سعيد يا جدتي!`.
   - Right: the first word at the right end, and the closing mark at the left. These are the book's
     printed words.
   - Seen: read from the right, the first is ". in summer 2026 Paris Grandpa and Grandma in", on the
     page and in its proof. The second has its `!` before its first word. Neither is flagged.

3. **On a phone, the page is wider than the screen, and cuts off a picture's figures.**
   - Input: open the sample with touch emulated, at a width of 360, 390 or 412 pixels, and tap a
     picture on the page.
   - Right: it all fits across, as it does at 440. README.md provides for narrow windows.
   - Seen: the page is 433 pixels wide. At 390, the details read "166.6 × 108.4", "914" and
     "6000 × 3". The figure for Cropped away and the cross that closes the details are off the
     screen, until the page is slid sideways. The setup's button and the caption dialog run off too.

4. **One tiny flagged print at a page's right edge shrinks every printed proof.**
   - Input: on the sample's page 1, drag the gap left of Dog in the meadow as far right as it goes,
     and the gap right of The lighthouse 250 pixels right. Set the margin to 5 mm. The dog is now
     3.3 x 6.6 mm, and flagged Repeat. Print Proofs to PDF (I used `Page.printToPDF`).
   - Right: each page at its true size, 297 mm wide, as README.md says.
   - Seen: all three sheets are at 99.45%, so each page is 295.4 mm wide. With a margin of 6 they're
     at 99.75%, and with 8 they're right. Few albums will meet this.

### For the owner to decide

- **Should there always be an offer that crops little?** Three pictures of 4032 x 3024, on a new
  album's page, get two offers. They say "14% cropped" and "22% cropped", which are averages: the
  first picture loses 39% in one, and 59% in the other. One print of 178 x 133 mm beside two of
  87 x 65 mm would crop under 1% of each. That isn't offered, and dragging gaps can't make it.
- **Should a scroll that starts on a slider move the crop?** At 390 x 660 with touch, select All of
  us at the beach, and swipe up from near the left end of Down. The details scroll, and Down goes
  from automatic to 8, and is saved.
- **Should a typed mark wait for all four numbers?** For Sailing at sunset, type Width 3000, Height
  2500, Left 100 and Top 100, in that order. That area is inside the picture, but the fields end up
  as 2132 x 1924, with no message, so a crop may cut into what was meant.
- **Should a caption keep its pasted line breaks?** `Line one`, `Line two` and `Signed, Mum`, pasted
  on separate lines, print as `Line one Line two Signed, Mum`. A verse or an address loses its shape.
- **Should a title have a limit?** With one of 300 letters, or 98 Chinese characters, Save a copy
  gave no file in headless Chromium, and the page said nothing. With 200 letters it works.
