# Reviews

## 2027-01-09, of commit 3fec03c

Two bugs, both in reading a sheet's cells. None in the suspects, the chances or the hold list.

### What was tried

All of it was on the built page, in Chromium.

- 150 random investigations, dated and not, with samples recorded and removed, cartons added, each setting, and reloads. The counts of suspects and of inseparable groups, the leader's chance and the copied hold list all matched a separate model of README.md's rules.
- Odd cells: repeated headings, stray quotation marks, short rows, other spellings, markup, formulas and the years 0 and 9999. Also files in other encodings, one cut short, and the same file twice.
- Double clicks, Undo while another tab adds cartons, declining to replace a sheet, full storage, a damaged save, and a phone's screen.
- The largest sheets, with a result on every carton. They open in 2 to 10 s, and a hold list of 2,000 prints on 54 pages.

Below, each sheet is opened as her own, so at 20%. To *play* a cause is to answer 2 of 10 for each carton that it touches, and none of 10 for any other. The *dated example* has twelve cartons to a day, from 2027-01-04.

### Bugs

**1. A second row of headings becomes a carton, which can't be removed.** She gets one by pasting two days' cells, each with its headings.

In the example sheet, C-106 has 2 of 5. Play Glue G-212, and then add:

    carton,glue,press,mold,shift
    C-149,G-212,1,M1,Day
    carton,glue,press,mold,shift
    C-150,G-214,3,M3,Day

- *Right:* line 3 is refused or passed over, since it isn't a carton. Without it, Glue G-212 stays the only suspect, at 99%, and 13 cartons of 50 are held.
- *Seen:* "Found 3 cartons". The page then says "Test a few pairs from carton carton" and "glue and press and mold and shift are inseparable". If she skips it, the interview ends on "As far as these cartons can go", at 93%, holding 14 of 51, of which one is "carton". The only way back is to start again and lose her samples. The start page accepts such a row too. A `tested` column gets it refused.

It releases a bad carton if the second headings are in another order. With C-133 at 2 of 5, play Glue G-214 with Night shift, and add these four lines: `carton,glue,press,mold,shift`, `C-149,G-211,1,M1,Day`, `carton,shift,glue,press,mold` and `C-150,Night,G-214,1,M1`. C-150 should be held, or the cells refused. The page saves it with the glue "Night", and says "Added 3 cartons, and 0 of them are held."

**2. Ditto marks can still hide a row, and its failed sample, if the commas have spaces after them.**

    notes, carton, glue, press, mold, shift, tested, peeled
    damp, C-1, A, 1, M1, Day, 5, 0
    ", C-2, B, 1, M1, Day, 5, 3
    ", C-3, A, 2, M2, Day, 5, 0

- *Right:* it's refused at line 3, as it is without the spaces. README.md says that a sheet is refused where ditto marks would hide a row.
- *Seen:* "Found 2 cartons, 6 conditions and 2 results. Not used: notes." C-2, the only carton that failed, is gone with its sample, and isn't held.

### For the owner to decide

README.md names or allows each of these, but they could hurt her.

1. **A wrong or missing value can release a bad carton untested, with no warning.** In the example, C-133 has 2 of 5, and C-145's glue reads `#REF!`, `NULL`, `NA`, `G-2?` or `G-241` in place of G-214. Play Glue G-214 with Night shift. It ends at 95%, and releases C-145 without asking for it. A carton that's added with G-241 is released at once, and can't be corrected or added again. Should the page list new conditions before she confirms, and take a spreadsheet's errors as unknowns?
2. **"Mould M5" isn't mold M5,** though "mould" is accepted as the heading. Write that for C-148, give C-104 2 of 5, and play Mold M5. The verdict is "Press 4" at 99%, with no trial run advised, and the report lists nothing as inseparable on this sheet. It only adds that Press 4 is inseparable from "Mold M5 and, separately, Mold Mould M5". Likewise `01`, `Press1` and `Press #1` aren't press 1.
3. **A fault that isn't one of the suspects ends on a confident wrong answer.** With C-106 at 2 of 5, play three faults: Glue G-212, Mold M1 and Mold M4. It ends on the first two at 97%, and releases three bad cartons. With just C-106, C-111, C-127 and C-144 bad, it ends on Press 3 with Mold M1 at 97%, which explains one of the three cartons that failed, and releases C-144. Should the verdict warn when its leader can't explain several failures?
4. **A fault that begins partway through a day.** In the dated example, C-125 has 2 of 5, and C-122 to C-136 are bad. It ends on January 6 at 96%, and releases C-122 to C-124. The verdict warns of the days on either side, but they aren't held.
5. **A fault that only gives traces.** Give the example's first 24 cartons 5 of 100 if they had G-212, and otherwise none of 100, and answer every question as clean. After 70 questions it says "No explanation is supported", and releases four G-212 cartons, though every carton that failed had that glue.
6. **The verdict can advise a trial run that can't help.** In the dated example, C-116 has 2 of 5. Play Mold M5 on January 5 and 6, and add a trial run that parts it from press 4 on January 8. The spell was over by then, so nothing is asked. But the verdict's heading and the hold list now name Press 4 alone, and Mold M5 is only in a note. And if mold and shift are both n/a throughout and every carton fails, it advises a trial run to part them, and then refuses that run's cartons.

Also seen: pasted cells are refused for a quotation mark within a cell, such as `9"`, even in a column that isn't used. The page gives the line.

## 2027-01-09, a second review, of commit b158b24

Two more bugs: a wrong verdict from a sheet of returns, and an investigation that's erased unasked. The code hasn't changed since the review above, so its findings are still open. *Play* and the *dated example* mean what they do there.

### What was tried

All of it was on the built page, in Chromium, where the first review didn't look.

- 120 random interviews, dated and not, with skips, traces and each setting. At each of 1,535 steps, the carton that was asked for, the chart's chances and "shared" marks, and the news of cartons coming off hold matched a separate model of README.md's rules. So did the last step's date warnings and downloaded file.
- Whole interviews for one bad mold, on six sheets of 300 to 2,000 cartons. Each found it, in 23 to 105 questions, and no answer took over 0.6 s.
- 400 interviews with a bench that errs, in which 1.5% of a sound carton's pairs peel. Where 20% of an affected carton's do, a bad carton was released in none of 100 on the example sheet, in none of 100 for one mold among 300 cartons, and in 3 of 100 for two molds. The other 100 are in gap 3.
- Returns, two headings for one column, wrapped headings, Sheet's search and filters, and scrolling and printing a hold list of 600 whose rows wrap.
- Back, a frozen tab, a question left open in one of two tabs, closing and killing the browser, seven Undos at once, a double tap, a held Enter key, another time zone and locale, dark mode and high contrast.

### Bugs

**1. A few stray returns end the interview before its first question, on the wrong cause.** Give the example sheet a `peeled` column and no `tested`, which README.md says are returns. Put 3 for each of the twelve G-212 cartons, 1 for each of C-101, C-111, C-124 and C-143, and 0 for the other 32.

- *Right:* Glue G-212 remains a suspect, and the page asks for a carton. That glue has 36 of the 40 returns, two cartons in three have none, and nothing has been inspected. SPEC.md has the page ask for the inspection that separates the suspects. With 10 tested in every row, the same numbers give Glue G-212 at >99%, and hold 16.
- *Seen:* "The best supported explanation" is "Something in every carton", at >99%, and "there's nothing more to ask". It holds 48 of 48, and says "40 of 40 peeled". Glue G-212 is cleared, even with 20 returns from each of its cartons.

With just the first three strays, it asks 12 questions and finds the glue. On a sheet of 300 cartons, eight strays gave the same wrong verdict. Ordinary test results give it too, if their `tested` column is headed `sample size`, which the page names as not used. If she disbelieves it and tests C-103 and C-104 herself, the interview begins again and finds the glue. The page keeps to README.md's rules here, so the cure may change one of them.

**2. "Replace it" can erase an investigation other than the one that it asks about.**

1. In one tab, open the example sheet as "My production sheet", with C-106 at 2 of 5. Go to the start page, choose "Never seen apart", and leave its question open.
2. In a second tab, replace that investigation with the example sheet as "Week 2", with C-104 at 2 of 5. Play Mold M5, which makes 12 samples.
3. The first tab still asks "Replace “My production sheet”? Its sheet and its 1 sample will be erased". Choose "Replace it".

- *Right:* "Week 2" is kept, or she's asked about it. She agreed to lose another sheet and one sample.
- *Seen:* "Week 2" and its 12 samples are gone from both tabs and from storage, with no Undo.

### For the owner to decide

1. **With both a `glue` and a `glue batch` column, the batch isn't read.** In the example, head the batches `glue batch`, and add `glue` with the product's name, PU-40, in every row. C-106 has 2 of 5. Play batch G-212. It ends on Press 2 at 99%, and releases C-141, which is bad. The only hint is "Not used: glue batch", before she starts. Likewise `peeled` hides the results in `pairs peeled`. Should two accepted headings for one column be refused, as a repeated heading is?
2. **A second fault that lasts only some days is released with no sign of it,** since pairs have no spells. In the dated example, C-106 has 2 of 5. Play Glue G-212, and also press 3 on January 6. It ends on the glue alone at 99%, with every sample fitting and no warning, and releases C-127, C-131 and C-135. So is a fault that comes back: give C-105 2 of 5, and play press 1 on January 4 and 7. It ends at 93% on January 4's three cartons, and releases C-137, C-141 and C-145.
3. **There's no setting below 20%.** With one bad condition on the example sheet, two complaints, and 10% of its pairs peeling, 11 interviews in 100 released a bad carton. README.md only warns of faults that peel 5% or less. Should there be a setting for 10%?
4. **If the browser is killed, the latest work is lost with no notice.** In the example, record three samples 10 s apart, add a carton 10 s later, and kill Chromium 10 s after that. All four are gone, though the page said "Added 1 carton". Killing it 70 s after, or closing it properly, lost nothing. `stet doc -v storage` gives this limit, but README.md doesn't.

Also seen:

- The chart cuts a row's name at about 20 characters, with no tip. Batches named like `SW-07 lot 2027-0004412` all read "Glue SW-07 lot 2027…".
- In high contrast mode, the chart has no bars, and no mark for "Held".
- If two files are dropped on "Add cartons", one is read, and nothing is said of the other.
- A heading that's wrapped onto two lines isn't recognized, so a wrapped "glue batch" gets "There's no “glue” column".
