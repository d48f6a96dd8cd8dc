# Reviews

## 2027-01-08, at 4dd3e6b

Four bugs, of which the first is serious. None is in the rules on stretching, crops or flags.

I drove the built page in Chromium, and tried:

- The proved rules, on 3,753 rows of CSV from random albums, against separate arithmetic. They had
  pictures of 1 to 100,000 pixels a side, marks, moved crops, books and full pages. All held.
- Favorites on 243 mixed pages at three page sizes. They printed largest on every one.
- About 40 styles of list, odd names, photo files (one turned, one broken), and long captions.
- Marking, the sliders, reordering a book, keys behind a dialog, and replacing an album and undoing it.
- Two tabs at once, a saved album that's cut short, and storage that's full or blocked, which is
  reported.
- Printing proofs and crop lists to PDF, and albums of 3,000 pictures, where a step took up to 8 s.

### Bugs

1. **The crop list's Print button leaves out most of a long list, without warning.**
   - Input: in a new album, add 150 lines from `IMG_1000.JPG 4032 x 3024` to `IMG_1149.JPG 4032 x 3024`.
     Make pages for them, open Crop list, press **Print**, and save as PDF.
   - Right: all 150 rows. SPEC.md asks for a crop list for the printer, and README.md has a row for
     each print.
   - Seen: 11 sheets with 22 rows, 1A to 6B, and then headings over blank space. The top still says
     "38 pages" and "Nothing is flagged". With 90 pictures it printed 22 too, and with 80 all of them.
     The window was 1400 x 900.
   - To see it, press the button itself, as in Chromium with `--kiosk-printing
     --ozone-platform=headless` and no `--headless`. DevTools' `Page.printToPDF`, or `print()` from
     outside the page's code, gives every row. The Proofs screen's button prints every page.

2. **A caption breaks in the middle of an ordinary long word.**
   - Input: on the sample's page 1, add the title `AT OUR GREAT-GRANDMOTHER'S`, or the note
     `Four generations, with our great-great-granddaughter`.
   - Right: lines that break at a space or a hyphen, or else a flag. These are the book's printed
     words, and the note's long word is shorter than the line that it was cut from.
   - Seen: `AT OUR GREAT-G` / `RANDMOTHER'S`, and `Four generations, with our great-gr` /
     `eat-granddaughter`. The title `Unsere große Geburtstagsüberraschung` breaks as `Geburt` /
     `stagsüberraschung`. A proof has such breaks too, under "Nothing is flagged".

3. **A `×` in a picture's name is changed to `x`.**
   - Input: list the photo file `Print 10×15.jpg`, or type `Print 10×15.jpg 1800 x 1200`.
   - Right: that name, since the printer finds the file by it.
   - Seen: `Print 10x15.jpg`, in the album and the CSV file. If the name is corrected in its dialog,
     the same line can be added again, and both can be placed with no Repeat flag.

4. **The crop list shows two different names as one.**
   - Input: place `Beach day` and `Beach  day`, the second with two spaces.
   - Right: each as it's listed, as in a proof's key. README.md says that the crop list has every
     name whole.
   - Seen: both rows of the table read `Beach day`.

### For the owner to decide

- **Should names that look alike count as one picture?** `Beach day` and `beach  DAY` are accepted as
  two, and so are two names that differ by a zero-width space. One photo listed so gets no Repeat flag.
- **Should a line with a third number be refused?** `Beach,4032,3024,300`, as from a spreadsheet
  with a dpi column, is listed as `Beach,4032` of 3024 x 300, with commas or tabs. Its crops are then
  for the wrong size. `Beach 4032 x 3024 300` is refused.
- **Should the CSV file say that it alters some names?** To guard a spreadsheet, `-cover.jpg` is
  written as `'-cover.jpg`, and `0012` as `'0012`. A printer's script wouldn't find those files.
- **Should a mark that's typed outside its picture be refused?** On a picture 6000 wide, typing a
  Left of 7000 and pressing Enter saves a mark one pixel wide at 5999, and says nothing.
- **May a caption spill with no flag?** Its widths are estimates. The title `ШИШКИ ЖЖЁМ` ran 2.3 mm
  past each side of a hand-sized cell, which is into the next picture's space if the gap is 2 mm.
- **Should an unreadable album be offered back?** The warning goes at the first change to the sample.
  The damaged text stays in the browser's storage, but the page gives no way to get it.
- **Should a slider that rests at an end be able to set that end?** Mark 1709, 1000, 600, 1000 on the
  ticket's Lake. Across rests at 0 with 9 pixels cropped on the left, and Home and the left arrow do
  nothing. It has to be moved away and back.
