# Tracing the Peeling Soles

Soles are peeling, and you have a production sheet with each carton's glue batch, press, mold and shift. This page asks you to test a few pairs from one carton at a time, and ends with the best supported explanation and a list of cartons to hold. It has no server, and keeps one investigation in your browser.

    stet run --watch    # serves it at http://127.0.0.1:8080
    stet test
    stet prove
    stet release        # writes the site to site/dist

It's written in Stet, whose pages are experimental, and has only been tried in Chromium. Its tests and `stet run` need Node 22.15 or later.

## Using it

1. Open a practice case, where the page can flex the pairs for you, or your own sheet as a CSV file or pasted cells. It needs the columns `carton`, `glue`, `press`, `mold` and `shift`, and may have `date`, `tested` and `peeled`. Peeled pairs with no number tested are a *return*. **Returns hold their cartons, but don't steer the questions.** Before you start or add cartons, the page says how many of the results are returns. A sheet can have 2,000 cartons and 80 *conditions*, such as "press 2". Case, extra spaces and the factor's own name don't matter, so "2" and "Press 2" are one press. The page names the columns that it doesn't use. It refuses a sheet that repeats a column that it reads, that has a later row with headings for all of carton, glue, press, mold and shift, in any order, or where stray quotation marks, such as ditto marks, would hide a row, whatever the separator and the spaces after it.

   **A note of several lines can't always be told from a hidden row,** and is then refused, even if it's properly quoted. Put it on one line. That's when it shows two of three signs: two of its row's lines have five or more cells each, counting the note's own separators; the note has four or more separators; or it begins or ends with a separator or a line break. Stray marks that show only one sign are read as a note's. That can still hide a row if it has fewer than five cells, or if it follows a row that leaves off its last cells and both marks touch text, as in `"rush` and `9"`. Two ditto marks on one line are read as one cell, so check a row that has them.

   It also refuses a sheet with an empty or *unknown* glue, press, mold or shift, and gives the first such line. An unknown is a cell with no letter or digit, or one that reads n/a, unknown, tbd, NULL, #N/A, #NULL!, #REF!, #VALUE!, #NAME?, #NUM! or #DIV/0!, in any case. Fill it in, or else take the row out and hold that carton by hand. **Anything else counts as a real value,** even "NA", "#1", "G-2?" or "Glue ?". A column with the same unknown in every row is accepted, since some plants don't record one, but one that's empty in every row is refused. An investigation that's already saved keeps any unknowns that it has.

   A *date* is a real day, written as 2027-01-04. A time may follow it, such as 06:30, 6:30 PM or T06:30:00Z, and is ignored, as is its zone. Rows may come in any order. Any other cell in that column is refused, at the first such line, unless the column is empty throughout or has the same unknown throughout. The sheet is then undated, as are the example sheet and investigations that were saved without dates. A sheet can have 31 different dates. With more than 14, its cartons times its conditions can be at most 50,000, such as 1,000 cartons with 50 conditions, or 2,000 with 25. Each carton's date is on the bench, on **Sheet**, and in the hold list, its file and its print, and the page gives the failed cartons' span of dates.
2. On **Interview**, mark the pairs that peeled and record them. You can skip a carton, remove a mistaken sample, or choose your own carton from the chart or from **Sheet**. Once you've begun on a carton, it stays on the bench even if the suggestion changes. Marks are only saved when you record them, so a reload or a visit to the start page clears them. A reload also clears pasted cells that you haven't started on.
3. **Report** has the explanation and the hold list at any time, to download, copy or print. In the file, a value that a spreadsheet would change as a number, such as 007 or an 18-digit id, has a ' before it. One such as MAR12 doesn't, and may be shown as a date. The copy has the ids just as they are. On the screen and in print, an id is always shown whole, and wraps where there's no room.
4. To go on with a trial run's cartons, or the next day's, choose **Add cartons** on **Sheet**. A practice case doesn't have it. Paste cells or open a file, with a row of headings and then just the new cartons. The page says how many cartons and results it found. It names each condition that's new to the sheet, and asks you to check its spelling, but still adds the cartons when you confirm. They go after the old ones, in your order, and their results become the latest samples. The name, the setting, the samples and the skipped cartons stay. The page works everything out again, and says how many cartons were added and how many of those are held. An interview that had ended goes on if there's now something to ask. **You can't remove or edit a carton,** so check the cells first.

   Either all of them are added and saved, or nothing changes and your cells stay in the box with the reason, even if that's a browser with no room to save them. They're read as the later rows of one longer sheet, so the limits on size count the old cartons too, a carton that's already there is refused, and "press 4" is the sheet's press 4, spelled as it was. An unknown is refused, unless every old carton has that one in that column, and then nothing else is accepted there. On a dated sheet each new carton needs a date. An undated sheet stays undated, and the page names the date column as not used. A sheet that's only partly dated or recorded could release a bad carton, so to use dates, or a column that was never recorded, start again with the whole sheet.
5. Starting another sheet or a practice case replaces the open investigation. If that's your own, the page first asks, with its name and its numbers of cartons and samples. If another tab has meanwhile replaced it with another of yours, or given it a sample or a carton, **Replace it** erases nothing, and asks again about what's there now. A practice case is replaced without asking, and so is a save that the start page says it can't read.

## How it decides

The brief leaves these open, so they're this page's choices.

- **The suspects** are each condition alone, each two where they meet, each two as separate faults, a fault in every carton, something that isn't on the sheet, and on a dated sheet each spell. Causes that touch the very same cartons are one suspect, except that something off the sheet is never merged with anything.
- **A *spell*** is one condition, or every carton, from one date to another, both included. Each is suspected, unless it touches nothing or is simply its whole condition or the whole sheet. Pairs have no spells. A spell has the same head start as two separate faults, and is weighed, cleared, held and asked about like any cause on the sheet. It's named by the first and last dates of the cartons that it touches. A suspect is only named for a spell if all of its causes are spells, and then for a spell of every carton if it has one.
- **When a spell leads,** the verdict says that cartons from the days on either side may be partly affected, since **dates can't show the hour at which a fault began or ended.** It warns that the fault may still be going on if the spell reaches the last date on which its condition ran, and that it may have begun earlier if it reaches the first. For every carton, those are the sheet's dates. A spell that's inseparable from the leading one can set off those two warnings as well. A leader that isn't named for a spell gets no warning about dates, even if it's inseparable from one. [Spells](#spells) says how often the missing hour releases a bad carton.
- **A fault in every carton** is weighed and cleared just as a single condition is. It's named for the conditions that every carton had, or else "Something in every carton". When it leads, the verdict warns that the sheet can't tell it from anything else that all the cartons shared.
- **Something not on the sheet** is a scattered fault, taken to affect one carton in three. It starts ahead of the others, and the verdict says so if that's the only reason that it leads a condition, pair or spell. Everything is held while it or a fault in every carton remains. Once only those two do, the interview ends, and the page says that both hold every carton.
- **Their chances** follow Bayes' rule, with simpler causes starting ahead, except for the limits below. The page assumes that soles are peeling somewhere, in 20%, 40% or 70% of an affected carton's pairs, as you choose, and 1.5% of any other's. Your own sheet starts at 20%, which takes twice the pairs but releases fewer bad cartons (see [Faults on the sheet](#faults-on-the-sheet)). A practice case starts at 40%, and a saved investigation keeps its setting. The page takes samples to be independent, even two from one carton. The percentages are only as good as those assumptions.
- **The chart** gives each condition the chances of all the suspects that name it, in any of their causes. It marks a condition "shared" if it always occurred with another, or if it's in some, but not all, of the causes of a remaining suspect whose chance is at least 5%, before rounding. So if press 1 ran just glues A and B, and they ran nowhere else, all three can show 99% and "shared". A condition that every carton had shares with a fault in every carton. A spell counts toward its condition. A dated sheet's chart starts in order of date, with the days marked.
- **One sample's weight is limited.** A clean one divides the odds of a cause that touches its carton by at most 23, and a failed one multiplies them by at most 128. Unless it's a trace or a return, a failed sample always counts in favor, and at least doubles the odds of such a cause on the sheet. That's so even for 6 pairs in 100, which Bayes' rule would count against it.
- **A *trace*** is a sample in which some pairs peeled, but at most 1 in 20, as they can in a sound carton. It counts neither for nor against any cause, nor as a clean sample, nor toward the three that a carton can give. So **a fault that peels so few pairs may not be found,** and traces alone support no explanation. Its carton has still failed: it's held and counted among the failed cartons, and its pairs count in the verdict's totals. If its only failures are traces, it has a quieter mark on the chart. At 1.5%, three in four sound cartons would fail a test of 100 pairs, and be held. The bench takes at most 12 pairs, so only a sheet's results can be traces.
- **A return** doesn't say how many pairs were sound, so it counts neither way, as a trace does. It changes no suspect, no chance and no question, however many pairs came back. Returns alone support no explanation, so the page says that, and suggests testing their cartons, though the carton that it asks for may be another. A carton with a return has still failed: it's held, it's counted among the failed cartons, and it has an R on the chart if that's its only failure. A return is listed and counted among the samples, and can be removed like one, but its pairs are never shown or totalled as tested. The verdict's totals give them separately, for the cartons that its cause touches and for the rest. It has no totals for something off the sheet. Samples that were saved before returns were told apart keep their weight, so 3 returns there still read "3 of 3 peeled" until she removes them. A practice case's two complaints are ordinary samples.
- **A suspect is cleared** in one of two ways. Either it has two clean samples against it, and is 64 times less likely than the leader. Or there are two failures that it can't explain, and it would be that far behind even with its own clean samples left out, so that a first clean sample never tips it over. A later sample can bring it back. So cartons come off hold late: ruling out a second fault takes two clean samples that had each innocent condition, and a sheet with many molds makes a long interview. Even so, if the fault is scattered and isn't on the sheet, from a tenth to a third of simulated interviews release a bad carton (see [Scattered faults](#scattered-faults)).
- **The next carton** is the one that divides the remaining suspicion most evenly. It counts half as much again if *usual companions* came apart in it, and a third as much for each sample that it has already given, up to three. Usual companions are two conditions that share at least three cartons and 60% of their cartons, and that each have a 5% chance of being part of the cause.

## Its limits

In reading a sheet:

- **Values are only the same if they differ in case, spaces or the factor's own name.** So `01`, `Press1` and `Press #1` aren't press 1, and "Mould M5" isn't mold M5, though "mould" is accepted as a heading. A slip like that can release a bad carton, or part two conditions that really always occurred together, so that one takes the blame alone. New conditions are only named for added cartons. On a new sheet, check the chart's rows.
- **Of two different headings for one column, only one is read.** `glue` is read and not `glue batch`, and `peeled` and not `pairs peeled`. The only sign is "Not used" before you start, and the wrong column can blame the wrong cause and release a bad carton. Likewise, results become returns if their number tested is under a heading that the page doesn't know, such as `sample size`.
- A heading that's wrapped onto two lines isn't recognized. A later row that lacks an accepted heading for any of the five columns is read as a carton.
- A quotation mark within a cell that isn't quoted, as in `9"`, gets the cells refused at that line, even in a column that isn't used.
- If several files are dropped at once, one is read, and nothing is said of the others.

In finding the cause:

- **A fault that isn't one of the suspects can end on a confident wrong answer,** and release bad cartons. Three separate faults and a [scattered one](#scattered-faults) are such faults. The verdict doesn't warn when its leader can't explain several failures, though the list of suspects counts them.
- So are **a second fault that lasts only some days, and a fault that comes back.** Their cartons can be released with every sample fitting the verdict, and no warning.
- The verdict warns of the days on either side of a spell, but their cartons aren't held for that.
- **There's no setting below 20%.** With one bad condition on the example sheet, and 10% of its pairs peeling, 11 interviews in 100 released a bad carton. A fault that gives only traces can end with no explanation, and with its other cartons released.
- **The verdict can advise a trial run that can't help.** One that's made after a spell has ended doesn't show which of two conditions was to blame, yet the verdict's heading and the hold list then name just one, and the other is only in a note. And if two columns were never recorded, it can advise a run to part them, whose cartons would be refused.

In the browser:

- **If the browser is killed, the last minute's samples and added cartons can be lost,** with no notice. Closing it properly loses nothing.
- The chart cuts a row's name at about 20 characters, with no tip. In high contrast mode, it has no bars, and no mark for "Held".

## The rules that it keeps

The rules in these tables are proved for every sheet, dated or not, and any samples. The second column names the code that has the proof. Three things limit them all:

- **They take the sheet to be right.** A carton with a mistyped value, such as G-241 for G-214, counts as having another glue, and can be released untested.
- They're about what the page works out. That it's shown and saved correctly is only tested.
- They hold whenever the page reaches an answer. That it never stops with an error is only tested. It checks on every call that its suspects belong to the open sheet.

A cause is *on the sheet* if it's a condition, two that meet, two separate faults, a spell of whole days, or a fault in every carton. For any other cause, such as three separate faults or a scattered one, nothing proves that the bad cartons are held.

A sample is *misleading* if it's clean though its carton is affected, or if any pair peels though the carton is sound. A trace or a return is never misleading. With the suggested number of pairs, from one sample in 7 to one in 9 misleads at 20%, where your own sheet starts, and about one in 13 at 40%. So a long interview, or a sheet with many results, often has more than the proofs allow (see [Faults on the sheet](#faults-on-the-sheet)).

A suspect's *score* is its head start, plus points for failed samples and minus points for clean ones. Its chance is worked out from that.

| What's held | Where |
|-|-|
| The hold list has exactly the cartons that a remaining suspect touches, plus every carton in which a pair peeled, which includes every carton with a return. | `assess` |
| The report's rows, to show, copy and download, are that list, carton for carton. | `rows_are_the_hold_list` |
| If the cause is on the sheet, and at most one sample has been misleading, it's still suspected and all of its cartons are held. | `no_affected_carton_ships` |
| If the cause is on the sheet, and no sample has been misleading, a finished interview holds just its cartons and any that gave a trace or a return. That needs at least 8 cartons, none of them skipped, and at least the suggested number of pairs in each clean sample. At 20%, it isn't proved for a spell or for two separate faults. Outside those limits, sound cartons can stay on hold. | `every_sound_carton_is_released` |
| No carton is released until two samples have come back clean from cartons that the leading suspect doesn't touch. Both can be from one carton, and of any size. | `release_takes_two_clean_samples` |

| Who is suspected | Where |
|-|-|
| A condition touches the cartons that have it in its own column. Two that meet touch those that have both, two separate faults those that have either, a spell those from its dates that have its condition, if it has one, and the other causes touch them all. | `Carton.has`, `Cause.touches` |
| Every condition on the sheet is a suspect, and so is a fault in every carton. Each pair that touches a carton has a suspect with just the same cartons, which is a pair of that kind or something simpler. | `line_up` |
| The spells that are suspected are just those whose dates are the first and last of their cartons, apart from a whole condition or the whole sheet. Any other spell that touches a carton has a suspect with just the same cartons. A suspect is only named for a spell if no condition, pair or fault in every carton has its cartons. | `line_up` |
| A sheet with no dates, or only one, has no spells. | `line_up` |
| Something off the sheet is a suspect by itself. Other causes are merged into one suspect if they touch the same cartons, and only then. | `line_up` |
| A suspect is cleared exactly when [How it decides](#how-it-decides) says so. The one with the best score leads, and always remains. | `assess`, `rank` |
| A suspect is never cleared by its first clean sample, however large, or by one from a carton that it doesn't touch. | `one_clean_sample_clears_nothing` |

| How likely they are | Where |
|-|-|
| The suspects, their chances and the next carton are exactly what they'd be without any trace or return. That a row with no number tested is read as a return is only tested. | `traces_and_returns_count_neither_way` |
| A clean sample lowers the score of each cause that touches its carton, and a failed one that isn't a trace or a return raises it, within the limits above. Neither changes any other score. | `sample_moves_score`, `support_from`, `doubt_from` |
| The remaining suspects are in order of score, and so are the cleared ones. A better score never has a lower chance, and has a higher one unless it's some 33 million times behind the leader. No chance is zero. | `assess`, `chances_keep_the_order` |
| A fault in every carton is never less likely than a suspect that touches fewer cartons, unless a sample from outside that suspect was clean. | `only_clean_samples_narrow_a_fault` |

| What's inseparable | Where |
|-|-|
| Any two conditions that always occurred together are found to be inseparable, and no others are. | `inseparable` |
| Where the hold list names a cause, it names each of its conditions, and all that are inseparable from them. The names in the verdict's heading and the list of suspects are built separately, and are only tested. | `cause_name`, `twins_are_named_together` |
| Each of a cause's conditions that's inseparable from others gets a sentence that names them all, and there are no other such sentences. | `inseparable_sentences`, `twins_are_named_together` |
| Two conditions are in one of the report's groups if they always occurred together, and only then. | `twin_groups`, `twins_share_a_group` |

| What's asked and recorded | Where |
|-|-|
| The carton that's asked for is one that the remaining suspects disagree about, and there's a question for as long as such a carton is within reach and has given fewer than three samples, traces and returns aside. Something off the sheet counts as disagreeing with any other suspect, but nothing is asked once only it and a fault in every carton remain. | `assess` |
| Of two cartons that were sampled as often, one where companions came apart beats one where they didn't, unless the second splits the suspicion more evenly. | `assess`, `split_by` |
| The companions that count are just the *usual companions*, as defined above. | `usual_companions`, `assess` |
| A sheet that's accepted has no carton twice, and has a date for every carton or for none. If one of its cartons has an unknown, they all have the same one in that column. Adding cartons never breaks any of these. That each row of your cells becomes the right carton is only tested. | `sheet_csv.read_after` |
| Returned pairs are totalled by themselves, and never among the pairs that were tested or the peeled ones of those. Which samples go into each total is only tested. | `pair_totals` |
| The conditions that count as new are just those that an added carton has and no old one does. Which spellings are the same condition is only tested. | `new_conditions` |
| Recording, removing or restoring a sample changes only that sample, and skipping a carton changes only whether that one can be asked for. | `Investigation` |
| Added cartons go after the old ones, and their results after the old samples. Nothing else changes, so no sample is lost and no old carton changes. If the cells are refused, nothing changes. That nothing changes if they can't be saved is only tested. | `Investigation.add_cartons` |

The rest is only tested:

- the head starts, and how many points a sample is worth within its limits. Each result that the bench can give is compared with Bayes' rule
- that ten points halve a chance, that the chances add up to 100%, each condition's chance of being part of the cause, which are marked "shared", and rounding to a percentage
- that a clean sample lowers the *chance* of each cause on the sheet that touches its carton. It can raise the chance of something off the sheet, if it hurts the others more
- which cartons count as those where companions came apart
- that a sheet with one date has just the suspects, chances, questions and hold list that it has with none
- which warnings a spell gets
- which added cartons are accepted, and how they're read, which is compared with reading one longer sheet. Also their limits, adding from several tabs, and the count of those that are held
- that **Replace it** erases only what its question described, whatever another tab has done
- how a condition's or a spell's name is spelled, and that each cause that was merged into a suspect is shown once
- reading a sheet's cells, including which ones are unknown or are dates, the limits, that a row of headings is refused, and that no row, column or result is lost, writing the hold list's file, saving, and all that the views draw, including which names and sentences they pick
- whole interviews. In 200 runs of each practice case, where half of an affected carton's pairs peel and 1% of any other's, at least 198 end on the planted cause, at most 2 release an affected carton, and they average no more than 13 questions. If every carton is bad, and 40% of pairs peel, at most 2 runs in 200 release one
- large samples, without dates. With 20, 50, 100, 200 and 999 pairs tested from each of the example's cartons, a bad glue leads in at least 99 runs of 100, and its cartons are always held. With hardly a clean sample to rule out wider causes, it's only level with another in 18 runs at 200 pairs, and in every run at 999

### Faults on the sheet

Each row is 300 interviews on the undated example sheet, with the cause drawn at random. They start from two complaints, and 1.5% of a sound carton's pairs peel. The proof that bad cartons are held covers the runs with at most one misleading sample.

| Cause | Pairs that peel | The page's setting | Runs that the proof covers | Runs that release a bad carton |
|-|-:|-:|-:|-:|
| One condition | 40% | 40% | 222 | 0 |
| One condition | 20% | 40% | 154 | 10 |
| Two separate faults | 40% | 40% | 234 | 3 |
| Two separate faults | 20% | 20% | 167 | 8 |
| Two separate faults | 20% | 40% | 74 | 83 |

### Spells

A spell is made of whole days. A real fault can begin or end partway through one, and no proof covers that. If a sample from the sound part of that day is clean, the page can release the bad part. **That releases a bad carton in about one interview in ten.**

Each row is 300 interviews on the example sheet, with twelve cartons to a day, made in the sheet's order. The bad cartons are two or more in a row, drawn at random from one condition's or from the whole sheet's. The interviews start from two complaints, the page's setting is the real rate, and 1.5% of a sound carton's pairs peel.

| The fault | Pairs that peel | Runs that release a bad carton | Those in which a spell leads, so the verdict warns | Bad cartons released, in all | Those from a day on either side of the leading spell |
|-|-:|-:|-:|-:|-:|
| Lasts whole days | 40% | 0 | 0 | 0 | 0 |
| Lasts whole days | 20% | 3 (1%) | 1 | 15 | 0 |
| Begins or ends partway through a day | 40% | 30 (10%) | 21 | 45 | 27 |
| Begins or ends partway through a day | 20% | 31 (10%) | 18 | 50 | 29 |

### Scattered faults

No proof covers a fault that isn't on the sheet, and the page does release bad cartons then, when some condition or pair fits the samples by chance. Each row is 300 interviews on the undated example sheet, with the bad cartons drawn at random. They start from two complaints, and pairs peel at the rates that the page assumes, 40% and 1.5%.

| Bad cartons, of 48 | Runs that release a bad carton | Bad cartons released in such a run, on average | Runs that say it's off the sheet or in every carton |
|-:|-:|-:|-:|
| 4 | 98 (33%) | 1 | 89 |
| 8 | 53 (18%) | 3 | 239 |
| 16 | 34 (11%) | 6 | 266 |
| 24 | 76 (25%) | 9 | 224 |
| 32 | 93 (31%) | 13 | 207 |
| 40 | 30 (10%) | 19 | 270 |

With a random third bad and a bench that's never wrong, at least 90 runs in 100 say that the cause is off the sheet or in every carton.

## The code

site/src/rules/ has the rules, which findings.stet puts together, and guarantees.stet says what follows from them. The folders named proofs/ in site/src/ have supporting lemmas. desk.stet has what's saved, site/src/views/ has the screens, and the other files in site/src/ turn findings into words and rows.

The page uses Stet's look, data table, tabs, dialog, toasts, tooltips, uploads and icons. It leaves these:

- extra/data_table for the chart and the samples, since one is a drawing with a column for each carton, and the other is a short list whose order is its meaning
- extra/zoomable, since zooming the chart would move its row names out of view
- extra/undo, since removing a sample and a toast's Undo cover every mistake without copies of the sheet
- widgets/combobox, since the Sheet tab's search already finds a carton
- widgets/shortcuts, since the few controls are all reached by Tab
