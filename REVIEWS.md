# Reviews

## 2027-01-09, of commit 3fec03c

Two bugs, both in reading a sheet's cells. None in the suspects, the chances or the hold list.

### What was tried

All of it was on the built page, in Chromium.

- 150 random investigations, dated and not, with samples recorded and removed, cartons added, each setting, and reloads. The counts of suspects and of inseparable groups, the leader's chance and the copied hold list all matched a separate model of README.md's rules.
- Odd cells: repeated headings, stray quotation marks, short rows, other spellings, markup, formulas and the years 0 and 9999. Also files in other encodings, one cut short, and the same file twice.
- Double clicks, Undo while another tab adds cartons, declining to replace a sheet, full storage, a damaged save, and a phone's screen.
- The largest sheets, with a result on every carton. They open in 2 to 10 s, and a hold list of 2,000 prints on 54 pages.

Below, each sheet is opened as her own, so at 20%. To *play* a cause is to answer 2 of 10 for each carton that it touches, and none of 10 for any other. The *dated example* has twelve cartons to a day, from 2027-01-04.

### Bugs

**1. A second row of headings becomes a carton, which can't be removed.** She gets one by pasting two days' cells, each with its headings.

In the example sheet, C-106 has 2 of 5. Play Glue G-212, and then add:

    carton,glue,press,mold,shift
    C-149,G-212,1,M1,Day
    carton,glue,press,mold,shift
    C-150,G-214,3,M3,Day

- *Right:* line 3 is refused or passed over, since it isn't a carton. Without it, Glue G-212 stays the only suspect, at 99%, and 13 cartons of 50 are held.
- *Seen:* "Found 3 cartons". The page then says "Test a few pairs from carton carton" and "glue and press and mold and shift are inseparable". If she skips it, the interview ends on "As far as these cartons can go", at 93%, holding 14 of 51, of which one is "carton". The only way back is to start again and lose her samples. The start page accepts such a row too. A `tested` column gets it refused.

It releases a bad carton if the second headings are in another order. With C-133 at 2 of 5, play Glue G-214 with Night shift, and add these four lines: `carton,glue,press,mold,shift`, `C-149,G-211,1,M1,Day`, `carton,shift,glue,press,mold` and `C-150,Night,G-214,1,M1`. C-150 should be held, or the cells refused. The page saves it with the glue "Night", and says "Added 3 cartons, and 0 of them are held."

**2. Ditto marks can still hide a row, and its failed sample, if the commas have spaces after them.**

    notes, carton, glue, press, mold, shift, tested, peeled
    damp, C-1, A, 1, M1, Day, 5, 0
    ", C-2, B, 1, M1, Day, 5, 3
    ", C-3, A, 2, M2, Day, 5, 0

- *Right:* it's refused at line 3, as it is without the spaces. README.md says that a sheet is refused where ditto marks would hide a row.
- *Seen:* "Found 2 cartons, 6 conditions and 2 results. Not used: notes." C-2, the only carton that failed, is gone with its sample, and isn't held.

### For the owner to decide

README.md names or allows each of these, but they could hurt her.

1. **A wrong or missing value can release a bad carton untested, with no warning.** In the example, C-133 has 2 of 5, and C-145's glue reads `#REF!`, `NULL`, `NA`, `G-2?` or `G-241` in place of G-214. Play Glue G-214 with Night shift. It ends at 95%, and releases C-145 without asking for it. A carton that's added with G-241 is released at once, and can't be corrected or added again. Should the page list new conditions before she confirms, and take a spreadsheet's errors as unknowns?
2. **"Mould M5" isn't mold M5,** though "mould" is accepted as the heading. Write that for C-148, give C-104 2 of 5, and play Mold M5. The verdict is "Press 4" at 99%, with no trial run advised, and the report lists nothing as inseparable on this sheet. It only adds that Press 4 is inseparable from "Mold M5 and, separately, Mold Mould M5". Likewise `01`, `Press1` and `Press #1` aren't press 1.
3. **A fault that isn't one of the suspects ends on a confident wrong answer.** With C-106 at 2 of 5, play three faults: Glue G-212, Mold M1 and Mold M4. It ends on the first two at 97%, and releases three bad cartons. With just C-106, C-111, C-127 and C-144 bad, it ends on Press 3 with Mold M1 at 97%, which explains one of the three cartons that failed, and releases C-144. Should the verdict warn when its leader can't explain several failures?
4. **A fault that begins partway through a day.** In the dated example, C-125 has 2 of 5, and C-122 to C-136 are bad. It ends on January 6 at 96%, and releases C-122 to C-124. The verdict warns of the days on either side, but they aren't held.
5. **A fault that only gives traces.** Give the example's first 24 cartons 5 of 100 if they had G-212, and otherwise none of 100, and answer every question as clean. After 70 questions it says "No explanation is supported", and releases four G-212 cartons, though every carton that failed had that glue.
6. **The verdict can advise a trial run that can't help.** In the dated example, C-116 has 2 of 5. Play Mold M5 on January 5 and 6, and add a trial run that parts it from press 4 on January 8. The spell was over by then, so nothing is asked. But the verdict's heading and the hold list now name Press 4 alone, and Mold M5 is only in a note. And if mold and shift are both n/a throughout and every carton fails, it advises a trial run to part them, and then refuses that run's cartons.

Also seen: pasted cells are refused for a quotation mark within a cell, such as `9"`, even in a column that isn't used. The page gives the line.
