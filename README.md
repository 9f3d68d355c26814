# Tracing the Peeling Soles

This page helps a footwear plant's quality lead find out why soles are peeling, and which cartons to hold. You give it a production sheet with each carton's glue batch, press, mold and shift. It asks you to test a few pairs from one carton at a time, and ends with the best supported explanation and a hold list. It has no server, and keeps your work in your browser.

## Running it

Run this, and open http://127.0.0.1:8080:

    stet run

1. Paste your sheet's cells or open its CSV file, and choose **Start the interview**. If you have no sheet yet, choose a practice case.
2. Test the carton that the page asks for, mark the pairs that peeled, and record them. Go on until it has nothing more to ask.
3. Open **Report** for the explanation and the hold list, which you can download, copy or print.

The page is written in Stet, whose pages are experimental, and has only been tried in Chromium. `stet run` and the tests need Node 22.15 or later.

### An example

Paste this sheet, in which 3 of 10 pairs from carton C-5 have peeled:

```
carton,glue,press,mold,shift,tested,peeled
C-1,A,1,M1,Day,,
C-2,A,1,M1,Night,,
C-3,A,2,M2,Day,,
C-4,A,2,M2,Night,,
C-5,B,1,M1,Day,10,3
C-6,B,1,M1,Night,,
C-7,B,2,M2,Day,,
C-8,B,2,M2,Night,,
```

The page says "Found 8 cartons, 8 conditions and 1 result." A *condition* is one glue, press, mold or shift, such as press 2. Start the interview, and answer as if glue B were bad: mark 2 pairs for a carton that had glue B, and choose **None peeled** for any other.

It asks for C-2, C-1, C-8, C-3, C-6, C-4 and C-7. Then its verdict is Glue B at 99%, since 9 of 40 pairs peeled in that glue's cartons, and none of 40 in the rest. It holds C-5 to C-8. The report also says that Press 1 and Mold M1 always occurred together, as did Press 2 and Mold M2, so no test of these cartons could tell the press from its mold.

## What's proved, and what's only tested

Stet proves these of what the page works out, for every sheet and any samples:

- The hold list has exactly the cartons that a remaining suspect touches, and those in which a pair peeled.
- If the real cause is a condition, a pair of them, a [spell](#the-suspects) of whole days or a fault in every carton, and at most one sample has misled, then all of its cartons are held.
- A suspect's first clean sample never clears it, and no carton is released until two samples have been clean.
- Conditions that always occurred together are found to be inseparable, and no others are.

It's only tested that your cells become the right cartons, that the percentages are right, and that the page shows and saves what it worked out. Nothing is proved of any other cause, or of a sheet with a mistyped value, and **the page can release bad cartons.** [Where it can be wrong](#where-it-can-be-wrong) says how often, and [The proofs](#the-proofs) and [The tests](#the-tests) have the full lists.

## The sheet

### Columns

A sheet needs the columns `carton`, `glue`, `press`, `mold` and `shift`, and may have `date`, `tested` and `peeled`. Peeled pairs with no number tested are a [*return*](#traces-and-returns). Before you start or add cartons, the page says how many cartons and results it found, how many of those are returns, and which columns it doesn't use.

- A sheet is refused if it repeats a column that the page reads. It's also refused if a later row has headings for all five of the needed columns, in any order. A row that lacks any of those is read as a carton.
- **Of two different headings for one column, only one is read.** `glue` is read and not `glue batch`, and `peeled` and not `pairs peeled`. The only sign is "Not used", and the wrong column can blame the wrong cause and release a bad carton.
- Results become returns if their number tested is under a heading that the page doesn't know, such as `sample size`.
- A heading that's wrapped onto two lines isn't recognized.
- If several files are dropped at once, one is read, and nothing is said of the others.

### Spellings

Case, extra spaces and the factor's own name don't matter, so "2" and "Press 2" are one press. **Any other difference makes another condition.** So `01`, `Press1` and `Press #1` aren't press 1, G-241 isn't G-214, and "Mould M5" isn't mold M5, though "mould" is accepted as a heading. A slip like that can release a bad carton untested, or part two conditions that really always occurred together, so that one takes the blame alone. New conditions are only named for [added cartons](#adding-cartons), so on a new sheet, check the chart's rows.

### Unknowns

A sheet with an empty or *unknown* glue, press, mold or shift is refused, at the first such line. Fill it in, or else take the row out and hold that carton by hand. An unknown is a cell with no letter or digit, or one that reads n/a, unknown, tbd, NULL, #N/A, #NULL!, #REF!, #VALUE!, #NAME?, #NUM! or #DIV/0!, in any case. **Anything else counts as a real value,** even "NA", "#1", "G-2?" or "Glue ?".

A column with the same unknown in every row is *never recorded*. That's accepted, since some plants don't record one, but a glue, press, mold or shift that's empty in every row is refused.

### Dates

A *date* is a real day, written as 2027-01-04. A time may follow it, such as 06:30, 6:30 PM or T06:30:00Z, and is ignored, as is its zone. Rows may come in any order. If the column is empty throughout or never recorded, the sheet is undated, as is the *example sheet* that the start page offers to download. Otherwise any cell in it that isn't a date is refused, at the first such line.

Each carton's date is on the bench, on **Sheet**, and in the hold list, its file and its print. The page also gives the failed cartons' span of dates.

### Quotation marks

A sheet is refused where stray quotation marks, such as ditto marks, would hide a row, whatever the separator and the spaces after it. The page takes a quoted cell of several lines to hide one if it shows two of three signs:

1. Two of its row's lines have five or more cells each, counting the cell's own separators.
2. The cell has four or more separators.
3. It begins or ends with a separator or a line break.

That has these limits:

- **A note that shows two signs is refused,** even if it's properly quoted. Put it on one line.
- Stray marks that show only one sign are read as a note's. That can hide a row if it has fewer than five cells, or if it follows a row that leaves off its last cells and both marks touch text, as in `"rush` and `9"`.
- Two ditto marks on one line are read as one cell, so check a row that has them.
- A quotation mark within a cell that isn't quoted, as in `9"`, gets the cells refused at that line, even in a column that isn't used.

### Size

A sheet can have 2,000 cartons, 80 conditions and 31 different dates. With more than 14 dates, its cartons times its conditions can be at most 50,000, such as 1,000 cartons with 50 conditions, or 2,000 with 25. The largest sheets, with a result on every carton, take from 2 to 10 s to open.

## Using the page

### The interview

The *bench* on **Interview** is where you mark the pairs that peeled, and it takes at most 12. You can skip a carton, remove a mistaken sample, or choose your own carton from the chart or from **Sheet**. Once you've begun on a carton, it stays on the bench even if the suggestion changes. A practice case starts with two complaints, which are weighed like any sample, and the page can flex its pairs for you.

### The chart

The chart gives each condition the chances of all the suspects that name it, in any of their causes, and a spell counts toward its condition. A dated sheet's chart starts in order of date, with the days marked. A carton whose only failures are traces has a quieter mark, and one whose only failures are returns has an R.

A condition is marked "shared" if it always occurred with another, or if it's in some, but not all, of the causes of a remaining suspect whose chance is at least 5%, before rounding. So if press 1 ran just glues A and B, and they ran nowhere else, all three can show 99% and "shared". A condition that every carton had shares with a fault in every carton.

The chart cuts a row's name at about 20 characters, with no tip. In high contrast mode, it has no bars, and no mark for "Held".

### The verdict

The verdict totals the pairs from the cartons that its cause touches, and from the rest. Traces count in those totals, and returned pairs are given separately. Something not on the sheet has no totals. Some leaders come with a warning:

- **Something not on the sheet.** The verdict says so if its head start is the only reason that it leads a condition, pair or spell.
- **A fault in every carton.** The sheet can't tell it from anything else that all the cartons shared.
- **A spell.** Dates can't show the hour at which a fault began or ended, so cartons from the days on either side may be partly affected. The fault may still be going on if the spell reaches the last date on which its condition ran, and may have begun earlier if it reaches the first. For a spell of every carton, those are the sheet's dates. A spell that's inseparable from the leading one can set off those two warnings as well. A leader that isn't named for a spell gets no warning about dates, even if it's inseparable from one.

### The hold list

**Report** has the verdict and the hold list at any time. In the downloaded file, a value that a spreadsheet would change as a number, such as 007 or an 18-digit id, has a ' before it. One such as MAR12 doesn't, and may be shown as a date. The copy has the ids just as they are. On the screen and in print, an id is always shown whole, and wraps where there's no room.

### Adding cartons

To go on with a trial run's cartons, or the next day's, choose **Add cartons** on **Sheet**. A practice case doesn't have it. Paste cells or open a file, with a row of headings and then just the new cartons. The page names each condition that's new to the sheet, and asks you to check its spelling before you confirm. **You can't remove or edit a carton,** so check the cells first.

They're read as the later rows of one longer sheet:

- The limits on size count the old cartons too, and a carton that's already there is refused.
- "press 4" is the sheet's press 4, spelled as it was.
- A column that was never recorded takes its unknown and nothing else, and no other column takes an unknown.
- On a dated sheet each new carton needs a date. An undated sheet stays undated, and the page names the date column as not used.

A sheet that's only partly dated or recorded could release a bad carton. So to use dates, or a column that was never recorded, start again with the whole sheet.

The new cartons go after the old ones, in your order, and their results become the latest samples. The name, the setting, the samples and the skipped cartons stay. The page works everything out again, and says how many cartons were added and how many of those are held. An interview that had ended goes on if there's now something to ask. Either all of them are added and saved, or nothing changes and your cells stay in the box with the reason, even if that's a browser with no room to save them.

### Saving and replacing

The browser keeps one investigation. Marks are only saved when you record them, so a reload or a visit to the start page clears them. A reload also clears pasted cells that you haven't started on. **If the browser is killed, the last minute's samples and added cartons can be lost,** with no notice. Closing it properly loses nothing.

Starting another sheet or a practice case replaces the open investigation. If that's your own, the page first asks, with its name and its numbers of cartons and samples. If another tab has meanwhile replaced it with another of yours, or given it a sample or a carton, **Replace it** erases nothing, and asks again about what's there now. A practice case is replaced without asking, and so is a save that the start page says it can't read.

### Older saves

An older save keeps its setting and any unknowns that it has, and is undated if it was saved without dates. Samples that were saved before returns were told apart keep their weight, so 3 returns there read "3 of 3 peeled" until you remove them.

## How it decides

The brief leaves these open, so they're this page's choices.

### The suspects

The page suspects each of these causes:

- **Each condition** alone.
- **Each pair of conditions,** both where the two meet and as two separate faults.
- **Each *spell*** of a dated sheet, which is one condition, or every carton, from one date to another, both included. It's left out if it touches nothing, or is simply its whole condition or the whole sheet, and pairs have no spells. It's named by the first and last dates of the cartons that it touches.
- **A fault in every carton.** It's named for the conditions that every carton had, or else "Something in every carton".
- **Something not on the sheet,** which is a scattered fault that's taken to affect one carton in three.

Causes that touch the very same cartons are one suspect, except that something off the sheet is never merged with anything. A suspect is only named for a spell if all of its causes are spells, and then for a spell of every carton if it has one.

### Their chances

The chances follow Bayes' rule, and are only as good as the page's assumptions. It assumes that soles are peeling somewhere, and that samples are independent, even two from one carton. Its *setting* is whether 20%, 40% or 70% of an affected carton's pairs peel, as you choose, against 1.5% of any other's. A practice case starts at 40%. Your own sheet starts at 20%, which takes twice the pairs but [releases fewer bad cartons](#faults-on-the-sheet).

A suspect's *score* is its head start, plus points for failed samples and minus points for clean ones, and its chance is worked out from that. Something off the sheet starts ahead of the others, and simpler causes ahead of the rest. A fault in every carton starts level with a single condition, and a spell with two separate faults. From there, both are weighed, cleared, held and asked about like any cause on the sheet.

One sample's weight is limited. A clean one divides the odds of a cause that touches its carton by at most 23, and a failed one multiplies them by at most 128. A failed sample that's weighed always counts in favor, and at least doubles the odds of such a cause on the sheet. That's so even for 6 pairs in 100, which Bayes' rule would count against it.

### Traces and returns

A *trace* is a sample in which some pairs peeled, but at most 1 in 20, as they can in a sound carton. The bench takes too few pairs for that, so only a sheet's results can be traces. A return doesn't say how many pairs were sound.

**Neither is weighed.** It changes no suspect, no chance and no question, however many pairs came back, and counts neither as a clean sample nor toward the three that a carton can give. Its carton has still failed, so it's held and counted among the failed cartons. At 1.5%, three in four sound cartons would fail a test of 100 pairs, and be held.

Traces and returns alone support no explanation, and the page says so. If there are returns, it suggests testing their cartons, though the carton that it asks for may be another. A return is listed and counted among the samples, and can be removed like one, but its pairs are never shown or totalled as tested.

### Clearing a suspect

A suspect is cleared in one of two ways. Either it has two clean samples against it, and is 64 times less likely than the leader. Or there are two failures that it can't explain, and it would be that far behind even with its own clean samples left out, so that a first clean sample never tips it over. A later sample can bring it back.

So cartons come off hold late. Everything is held while something off the sheet or a fault in every carton remains, and ruling out a second fault takes two clean samples that had each innocent condition. A sheet with many molds makes a long interview: finding one bad mold among 300 to 2,000 cartons took from 23 to 105 questions.

### The next carton

The next carton is the one that divides the remaining suspicion most evenly. It counts half as much again if *usual companions* came apart in it, and a third as much for each sample that it has already given, up to three. Usual companions are two conditions that share at least three cartons and 60% of their cartons, and that each have a 5% chance of being part of the cause.

Once only something off the sheet and a fault in every carton remain, the interview ends, and the page says that both hold every carton.

## Where it can be wrong

- **A fault that isn't one of the suspects can end on a confident wrong answer,** and release bad cartons. Three separate faults and a [scattered one](#scattered-faults) are such faults. The verdict doesn't warn when its leader can't explain several failures, though the list of suspects counts them.
- So are **a second fault that lasts only some days, and a fault that comes back.** Their cartons can be released with every sample fitting the verdict, and no warning.
- **There's no setting below 20%.** With one bad condition on the example sheet, and 10% of its pairs peeling, 11 interviews in 100 released a bad carton. A fault that gives only traces may not be found, and can end with no explanation, and with its other cartons released.
- **The verdict can advise a trial run that can't help.** One that's made after a spell has ended doesn't show which of two conditions was to blame, yet the verdict's heading and the hold list then name just one, and the other is only in a note. And if two columns were never recorded, it can advise a run to part them, whose cartons would be refused.

Each row of the tables below is 300 simulated interviews on the example sheet. They start from two complaints, and 1.5% of a sound carton's pairs peel.

### Faults on the sheet

A sample is *misleading* if it's clean though its carton is affected, or if any pair peels though the carton is sound. A trace or a return is never misleading. With the suggested number of pairs, from one sample in 7 to one in 9 misleads at 20%, and about one in 13 at 40%. The proof that bad cartons are held allows one, and a long interview, or a sheet with many results, often has more.

Here the sheet is undated, and the cause is drawn at random.

| Cause | Pairs that peel | The page's setting | Runs that the proof covers | Runs that release a bad carton |
|-|-:|-:|-:|-:|
| One condition | 40% | 40% | 222 | 0 |
| One condition | 20% | 40% | 154 | 10 |
| Two separate faults | 40% | 40% | 234 | 3 |
| Two separate faults | 20% | 20% | 167 | 8 |
| Two separate faults | 20% | 40% | 74 | 83 |

### Spells

A spell is made of whole days. A real fault can begin or end partway through one, and no proof covers that. If a sample from the sound part of that day is clean, the page can release the bad part, since the verdict's warning about the days on either side holds no carton. **That releases a bad carton in about one interview in ten.**

Here the sheet has twelve cartons to a day, made in the sheet's order, and the page's setting is the real rate. The bad cartons are two or more in a row, drawn at random from one condition's or from the whole sheet's.

| The fault | Pairs that peel | Runs that release a bad carton | Those in which a spell leads, so the verdict warns | Bad cartons released, in all | Those from a day on either side of the leading spell |
|-|-:|-:|-:|-:|-:|
| Lasts whole days | 40% | 0 | 0 | 0 | 0 |
| Lasts whole days | 20% | 3 (1%) | 1 | 15 | 0 |
| Begins or ends partway through a day | 40% | 30 (10%) | 21 | 45 | 27 |
| Begins or ends partway through a day | 20% | 31 (10%) | 18 | 50 | 29 |

### Scattered faults

If the fault isn't on the sheet, some condition or pair can fit the samples by chance. **From a tenth to a third of such interviews release a bad carton.**

Here the sheet is undated, the bad cartons are drawn at random, and 40% of their pairs peel, as the page's setting assumes.

| Bad cartons, of 48 | Runs that release a bad carton | Bad cartons released in such a run, on average | Runs that say it's off the sheet or in every carton |
|-:|-:|-:|-:|
| 4 | 98 (33%) | 1 | 89 |
| 8 | 53 (18%) | 3 | 239 |
| 16 | 34 (11%) | 6 | 266 |
| 24 | 76 (25%) | 9 | 224 |
| 32 | 93 (31%) | 13 | 207 |
| 40 | 30 (10%) | 19 | 270 |

With a random third bad and a bench that's never wrong, at least 90 runs in 100 say that the cause is off the sheet or in every carton.

## The proofs

The rules in these tables are proved for every sheet, dated or not, and any samples. The second column names the code that has the proof. Three things limit them all:

- They take the sheet to be right, so they don't cover a [mistyped value](#spellings).
- They're about what the page works out, and not what it shows or saves.
- They hold whenever the page reaches an answer. That it never stops with an error is only tested. It checks on every call that its suspects belong to the open sheet.

A cause is *on the sheet* if it's any of [the suspects](#the-suspects) but "Something not on the sheet". For any other cause, nothing proves that the bad cartons are held.

| What's held | Where |
|-|-|
| The hold list has exactly the cartons that a remaining suspect touches, plus every carton in which a pair peeled, which includes every carton with a return. | `assess` |
| The report's rows, to show, copy and download, are that list, carton for carton. | `rows_are_the_hold_list` |
| If the cause is on the sheet, and at most one sample has been [misleading](#faults-on-the-sheet), it's still suspected and all of its cartons are held. | `no_affected_carton_ships` |
| If the cause is on the sheet, and no sample has been misleading, a finished interview holds just its cartons and any that gave a trace or a return. That needs at least 8 cartons, none of them skipped, and at least the suggested number of pairs in each clean sample. At 20%, it isn't proved for a spell or for two separate faults. Outside those limits, sound cartons can stay on hold. | `every_sound_carton_is_released` |
| No carton is released until two samples have come back clean from cartons that the leading suspect doesn't touch. Both can be from one carton, and of any size. | `release_takes_two_clean_samples` |

| Who is suspected | Where |
|-|-|
| A condition touches the cartons that have it in its own column. Two that meet touch those that have both, two separate faults those that have either, a spell those from its dates that have its condition, if it has one, and the other causes touch them all. | `Carton.has`, `Cause.touches` |
| Every condition on the sheet is a suspect, and so is a fault in every carton. Each pair that touches a carton has a suspect with just the same cartons, which is a pair of that kind or something simpler. | `line_up` |
| The spells that are suspected are just those that [The suspects](#the-suspects) describes. Any other spell that touches a carton has a suspect with just the same cartons. A suspect is only named for a spell if no condition, pair or fault in every carton has its cartons. | `line_up` |
| A sheet with no dates, or only one, has no spells. | `line_up` |
| Causes are merged into one suspect exactly when [The suspects](#the-suspects) says so. | `line_up` |
| A suspect is cleared exactly when [Clearing a suspect](#clearing-a-suspect) says so. The one with the best score leads, and always remains. | `assess`, `rank` |
| A suspect is never cleared by its first clean sample, however large, or by one from a carton that it doesn't touch. | `one_clean_sample_clears_nothing` |

| How likely they are | Where |
|-|-|
| The suspects, their chances and the next carton are exactly what they'd be without any trace or return. That a row with no number tested is read as a return is only tested. | `traces_and_returns_count_neither_way`, `weighed_only` |
| A clean sample lowers the score of each cause that touches its carton, and a failed one that isn't a trace or a return raises it, within the [limits on its weight](#their-chances). Neither changes any other score. | `sample_moves_score`, `support_from`, `doubt_from` |
| The remaining suspects are in order of score, and so are the cleared ones. A better score never has a lower chance, and has a higher one unless it's some 33 million times behind the leader. No chance is zero. | `assess`, `chances_keep_the_order` |
| A fault in every carton is never less likely than a suspect that touches fewer cartons, unless a sample from outside that suspect was clean. | `only_clean_samples_narrow_a_fault` |

| What's inseparable | Where |
|-|-|
| Any two conditions that always occurred together are found to be inseparable, and no others are. | `inseparable` |
| Where the hold list names a cause, it names each of its conditions, and all that are inseparable from them. The names in the verdict's heading and the list of suspects are built separately, and are only tested. | `cause_name`, `twins_are_named_together` |
| Each of a cause's conditions that's inseparable from others gets a sentence that names them all, and there are no other such sentences. | `inseparable_sentences`, `twins_are_named_together` |
| Two conditions are in one of the report's groups if they always occurred together, and only then. | `twin_groups.groups_of`, `twins_share_a_group` |

| What's asked and recorded | Where |
|-|-|
| The carton that's asked for is one that the remaining suspects disagree about, and there's a question for as long as such a carton is within reach and has given fewer than three samples, traces and returns aside. Something off the sheet counts as disagreeing with any other suspect, but nothing is asked once only it and a fault in every carton remain. | `assess` |
| Of two cartons that were sampled as often, one where companions came apart beats one where they didn't, unless the second splits the suspicion more evenly. | `assess`, `split_by` |
| The companions that count are just the [usual companions](#the-next-carton). | `usual_companions`, `assess` |
| A sheet that's accepted has no carton twice, and has a date for every carton or for none. If one of its cartons has an unknown, they all have the same one in that column. Adding cartons never breaks any of these. That each row of your cells becomes the right carton is only tested. | `sheet_csv.read_after` |
| Returned pairs are totalled by themselves, and never among the pairs that were tested or the peeled ones of those. Which samples go into each total is only tested. | `pair_totals` |
| The conditions that count as new are just those that an added carton has and no old one does. Which spellings are the same condition is only tested. | `new_conditions` |
| Recording, removing or restoring a sample changes only that sample, and skipping a carton changes only whether that one can be asked for. | `Investigation` |
| Added cartons go after the old ones, and their results after the old samples. Nothing else changes, so no sample is lost and no old carton changes. If the cells are refused, nothing changes. That nothing changes if they can't be saved is only tested. | `Investigation.add_cartons` |

## The tests

The rest is only tested:

- the head starts, and how many points a sample is worth within its limits. Each result that the bench can give is compared with Bayes' rule
- that ten points halve a chance, that the chances add up to 100%, each condition's chance of being part of the cause, which are marked "shared", and rounding to a percentage
- that a clean sample lowers the *chance* of each cause on the sheet that touches its carton. It can raise the chance of something off the sheet, if it hurts the others more
- which cartons count as those where companions came apart
- that a sheet with one date has just the suspects, chances, questions and hold list that it has with none
- which warnings a spell gets
- which added cartons are accepted, and how they're read, which is compared with reading one longer sheet. Also their limits, adding from several tabs, and the count of those that are held
- that **Replace it** erases only what its question described, whatever another tab has done
- how a condition's or a spell's name is spelled, and that each cause that was merged into a suspect is shown once
- reading a sheet's cells, including which ones are unknown or are dates, the limits, that a row of headings is refused, and that no row, column or result is lost, writing the hold list's file, saving, and all that the views draw, including which names and sentences they pick
- whole interviews. In 200 runs of each practice case, where half of an affected carton's pairs peel and 1% of any other's, at least 198 end on the planted cause, at most 2 release an affected carton, and they average no more than 13 questions. If every carton is bad, and 40% of pairs peel, at most 2 runs in 200 release one
- large samples, without dates. With 20, 50, 100, 200 and 999 pairs tested from each of the example's cartons, a bad glue leads in at least 99 runs of 100, and its cartons are always held. With hardly a clean sample to rule out wider causes, it's only level with another in 18 runs at 200 pairs, and in every run at 999

## The code

    stet run --watch    # serves the page, and rebuilds it after each edit
    stet test
    stet prove
    stet release        # writes the site to site/dist

It's all in site/src/:

| Where | What's there |
|-|-|
| rules/ | The rules. findings.stet puts them together, guarantees.stet says what follows from them, and proofs/ has supporting lemmas. |
| rules/sheet_csv.stet | The reader, whose steps are in rules/reading/. rows.stet splits the text, requirements.stet settles what each row has to meet, cartons.stet makes the cartons, and limits.stet checks the size. |
| desk.stet | What's saved. |
| views/ | The screens. |
| The other .stet files | They turn findings into words and rows. |

Most tests are beside the code that they check, and walkthroughs.tests runs whole investigations, including the example above. The page's tests share steps.tests, the rules' share rules/examples.tests and rules/interviews.tests, and the reader's share rules/reading/cells.tests.

The page uses Stet's look, data table, tabs, dialog, toasts, tooltips, uploads and icons. It leaves these:

- extra/data_table for the chart and the samples, since one is a drawing with a column for each carton, and the other is a short list whose order is its meaning
- extra/zoomable, since zooming the chart would move its row names out of view
- extra/undo, since removing a sample and a toast's Undo cover every mistake without copies of the sheet
- widgets/combobox, since the Sheet tab's search already finds a carton
- widgets/shortcuts, since the few controls are all reached by Tab
