# One Record

A web page on which a counselor joins a transfer student's high school transcripts into one report for colleges. It has no server, and the record stays in the browser. It's written in Stet, whose pages are experimental, and it has been tried only in Chromium.

    stet run --watch    # serves it at http://127.0.0.1:8080, with Node 22.15 or later
    stet test           # runs the tests, some of which need Chromium
    stet prove          # proves the claims
    stet release        # writes the site to site/dist

## Using it

Choose **Try it with an example**, or start a report and go through its six steps.

1. **Schools.** Give each one's calendar, its credit for a full-year course and its grading scale. The common scales are only starting points, so check them against the transcript's key.
2. **Courses.** Type each line as it's printed, or paste a whole term.
3. **Repeats.** Say whether look-alike courses are repeats, parts of one course or different. For a line that calls itself a repeat, pick the course that it repeats, or say that it repeats nothing on this record. You can reopen anything that was joined, and compare any two courses yourself.
4. **Policy.** Choose how repeats, transfer grades, plus and minus, and honors count.
5. **Subjects.** Put each course in an area, and give the credit that graduation requires in each. This step can be left alone.
6. **Report.** Finish it and print it. It has a note for every conversion, and until it's finished it prints as a draft. Tick **Shorter table** to print a course's terms on one row where the grade is the same.

The browser keeps one report at a time, which every tab shows. Use **Save file** and **Open file** for several students. When the student's name changes, as it does when any tab opens another student, a half-typed line is cleared and open forms close. Neither copy is encrypted.

## The rules that it keeps

| Rule | Proved | Only tested |
|-|-|-|
| A repeated course earns credit once | In every report and under every policy, the lines that an answer makes one course earn exactly as much of it as they passed, where that answer placed them. A line that no such answer is about counts in full. Two courses that are called a repeat, by any choice that's offered, earn no more than the longer spans, counting any gap between its parts, and two parts earn at most one credit. | Which stretches are offered, that each choice's label and sketch name the right one, and that no two labels are the same. That a button gives the answer that it names. |
| No answer is lost or made up | After any answer, reopening, correction or removal, two lines that an answer made one course still are, or are marked to be asked about again. A reopening, correction or removal never adds an answer. A line keeps its answers if only its grade, its level or a code that's set aside changes, and has none after any other change to it or to what it's worth. Correcting or removing a line leaves the rest of its answer in place. The one exception is a grade that becomes a Pass or No pass, which may reopen its own course, or one that it has left and that you haven't since called different. Even then, the answers among all other lines stay as they were. | That the page changes answers only in these ways. When a new Pass does reopen its course, and that one which comes from a new scale leaves the others alone. Finding the code in a title. |
| Pass-or-fail courses never move the average | Striking every Pass and No pass out of a report, with the same answers, leaves the plain and weighted averages as they were. A course that's marked pass-or-fail never converts to a grade with points. When two courses are laid out as parts of one, the graded lines within each overlap just as they did. If all their graded lines come to at most one credit, none lies over a graded line of the other course. | That adding such a line, calling it a repeat, joining it as a part or removing it leaves the average itself alone. That the answer saves that layout, and that in any order of joining, the graded parts count as in a record that never had it. That a course is asked about again when a grade in it becomes a Pass. |
| Credits are added as exact fractions | A row's amount is just the decimal, fraction or mixed number that was typed. At a school with trimesters, it may instead be a third that's less than 0.01 from that. Any figure above 0 and up to 1,000 is read, if it can be held exactly and has at most nine characters. Dividing by its own school's units loses nothing, and nor does reducing a total to a mixed number. Credits share one denominator, so they're added as whole numbers. | Just which figures are read as thirds, and writing out the fraction. |
| A grade is converted by its own school's scale | A row has the grade of the band that holds its mark, or in a pass-or-fail course, a Pass or No pass to match. No other band at that school holds the mark. A mark that's in just one band is never refused. | Reading the words and numbers from the text of a mark or a band, with drawn numbers. The common scales, and each letter's points. |
| The original grade appears beside the converted one | Each converted grade carries its original line. A finished report has one row for every line that was entered. Grouping the rows for printing keeps each just once, under its own year and school. A printed row has each of its lines' original grades, and they all have the converted grade that it gives. | That the page draws them side by side. |
| There's a note for every conversion | Each row is listed under a note on its grade, and under one on its credit. A printed row has just its own lines' notes, and repeats none. | What the notes say, their numbers, and that they're drawn. |
| An unresolved possible repeat blocks finishing | In a finished report, any two lines that look alike, or that are marked to be asked about again, are on record as one course or as different, or else are plain halves. That holds for an edited file too. A report can be finished just when nothing is left to ask and it has all else that's listed below. | Which titles look alike, and the draft marks. |
| Only plain halves are joined without asking | Every two lines that are joined unasked are in one school year, in terms that don't overlap, and not in summer school. The earlier wasn't failed or withdrawn from. Their titles are read as one subject, which doesn't usually last one term. They name no part twice, and if the earlier names a second or later part, the later names a higher one. Neither was reopened, and they aren't on record as different. The whole course is at most one credit. | That such halves do get joined, for every two terms. When each term is, reading the titles, and which subjects last one term. |
| A line that calls itself a repeat is one course with another only by an answer | In every report, if a line's title is read as a repeat, an answer on record has both it and each other line of its course. "All with this title are different" doesn't take in a course that begins with such a line, unless it's shown. | Finding the words in a title. That such a line is asked about, and that the plain halves still join. |
| No report is finished while a line that calls itself a repeat is unexplained | In a finished report, each line whose title is read as a repeat is on record as repeating nothing, or by an answer overlaps a line that's earlier or isn't read as a repeat. That holds for an edited file too. The second answer is kept and dropped by the same corrections as any other. | Finding the words in a title. The card and the note. That a line which repeats nothing counts in full unless a later repeat lies over it, and loses that answer once another line explains it. |
| A pasted number is a failure only if it's ticked | A paste can't be added while a row's mark is a number in a failing band, unless that row is ticked. Retyping leaves a tick only on a row that has the text of one that was ticked. | Reading a row and its number. That the other rows keep their ticks, that a sound paste can be added, and the dialog. |
| A catalog code that's set aside changes no question, join or figure | Nothing. | All of it, with drawn codes, titles and records. |
| Each credit counts once by subject | The areas' earned credits, with those not placed, add up exactly to the total. Each area has the credit of the lines that were found to be in it. The requirements that are Met come to no more than the credit that's placed. Each standing follows from the areas' credits, by the rule under "Subjects". | Finding each line's course, and each area's credit in progress. Drawn records are checked against a plain model. |
| Areas and requirements change nothing else | Whatever is tagged or required, a record has the same rows, credits, overall averages, courses and questions about repeats. | That the Subjects step changes only tags and requirements. |
| Pass-or-fail courses move none of the new averages | Striking every Pass and No pass out of a report, with the same answers and the other lines in the same areas, leaves each area's average and the academic ones as they were. Each of those is of its own lines' weights and points. | That adding such a line, alone or as a repeat, leaves them alone. |
| A course is in the area that its tags agree on | It's placed just when a line is tagged and no tag disagrees. Choosing changes only the given lines' tags. Correcting a line clears its tag just when its title changes beyond a code, and touches no other. Accepting suggestions changes no tag that was there. | That the page tags every line of the course, and that answers leave tags alone. Which area is suggested. |
| No report that uses subjects is finished with a course not placed | If a line is tagged or anything is required, every row of a finished report has an area. That holds for an edited file too. No standing is among the conditions for finishing. | That the report prints the subjects just then, and all that it prints. |
| A requirement is read exactly | It's just the figure that was typed, or 0 if that's blank. Any from 0 to 1,000 is read, if it can be held exactly and has at most nine characters. | That the field refuses the rest. |
| Each line is in exactly one printed row | With the tick on or off, each line that converts is in just one row of the table. The credits earned and averaged of the rows' lines add up exactly to the totals. Two lines share a row only if the tick is on, they have the same school, year, level and converted grade, and they're in a course in which no lines overlap. Any two such lines do share one, given that neither is in a second course. | That no line is in two courses, and where each row stands. Drawn records are checked against a plain model. Each row's titles, terms and original credits. |
| The shorter table changes nothing else | With the tick on or off, a record has the same credits, overall and academic averages, courses, questions about repeats and figures by area, from which the standings follow. It can be finished in both cases or in neither. | That the tick is all that the box changes, apart from making a finished report a draft. That the notes stay the same. |

It's also proved that the average is worked out from the rows' own grades and weights, that it's from 0 to 4 before weighting, and that it's rounded half up to the nearest thousandth. Under "Latest grade", the order of entry is proved to decide only between lines of the very same term, apart from a Pass that gives way. Its value under each policy is tested, against figures worked out by hand, and the rules for repeats against a plain model too. Drawn sessions of answers and corrections are tested against a plain tally. Saving, Undo and all that's drawn are only tested.

A record's ids are checked whenever it's read or changed: that no two schools or lines share one, and that each line has its school. The proofs rely on that. They're about calls that return, so they don't rule out a panic, or a reading of a title or a mark that never ends.

## Subjects

The academic areas are English, Math, Science, Social studies and World language. The others are Arts, PE and health, and Elective.

- **Tags.** Choosing a course's area tags every line that's then in it, and clearing it clears them all. A course is in the area that its tagged lines agree on. If none is tagged, or they disagree, it's "Not placed". Joining and reopening leave tags alone. Changing a title, beyond a code that's set aside, clears that line's tag, and other corrections keep it. A line that can't be converted for now is in no course, and keeps its tag.
- **Suggestions.** A course with no tags gets one if the words of all its titles point to just one area. It counts only once it's accepted, and one click accepts them all.
- **The limit of suggestions.** They come from a short list of common English words, in site/src/rules/area.stet, matched whole once abbreviations are spelled out. A title with no listed word gets none, such as "Advisory" or "APUSH", and nor does one with words of two areas, such as "Art History". A listed word can mislead, as in "Food Science" or "Intro to Eng Design", so read them before you accept.
- **Requirements.** Each is a decimal, a fraction or a mixed number, where 1 is a full-year course. Blank or 0 requires nothing. It's read as a line's credit is, up to 1,000, but 0.33 is never taken for a third. It's saved on Enter or on leaving the field. A figure that can't be read exactly, such as 1/7, is refused, and the requirement stays as it was.
- **Standing.** A requirement is "Met" if earned credit covers it, and "On track" if passing everything in progress would. Otherwise it's "Short by" what would then still be lacking. Credit beyond another area's requirement counts toward Elective's, but stays listed in its own area. Credit that isn't placed counts toward nothing. Being short never blocks finishing. The step and the report say what other areas give Elective only if Elective requires something.
- **Averages.** Each area's average, and the academic one over the five academic areas, take their lines' points and credit averaged just as the overall one does. Each is "—" if nothing is averaged.
- **The report.** While no line is tagged and nothing is required, it prints none of this. Otherwise it has the table of areas, each line's area and the academic averages, and every course has to be placed before it can be finished.

## The shorter table

The tick is off in new and older reports, and is saved and undone like any other change. It changes only the printed table of courses, so the Courses step still lists every line.

- **Which lines share a row.** Those that are in one course, at one school, in one school year and at one level, and have the same converted grade. B and B+ are different grades, even where plus and minus are ignored. A course in which any lines overlap, as a repeat does, keeps a row for each line.
- **What the row says.** It stands where its first line stood, and gives the converted grade once. It names each of its terms and titles once, in the order that its lines stood in. "Original credit" lists each line's figure, and credit earned and credit averaged are its lines' added up. It has the marker of each of its lines' notes, once.
- **Original grades that differ.** An 85 and an 86 may both be a B, and then they share a row. The original grade always has to appear beside the converted one, so that row lists each line's, as in "85, 86". It's given once only if all its lines have the very same one.

## Pasting

A row's last two words or cells are taken as its grade and its credit, and a row can't show that a cell is missing or to spare. On a 100-point scale, "Biology 88 10 10" and "English 10 5" are both read as a mark of 10. So a row whose mark is a number that fails has to be ticked in the preview as really failed, before the term can be added. Changing the row clears its tick, and so does changing rows above and below it at one stroke.

That's the limit: a misread number that passes needs no tick. On a scale of 1 to 4, "Spanish 3 0.5" comes in as a B, and only the preview shows it.

A pasted title sets its level, whatever its case or punctuation. The word "AP" or the words "Advanced Placement" set the advanced level anywhere, except right after "Pre", and so does "IB" at the start. Failing that, the word "Honors", "Hon" or "H" sets honors. "A.P." is "AP", but "A&P", "H.S." and "English 10H" set nothing, and "4-H" and "H/PE" set honors. The preview shows each row's level.

## Reading titles

- **A title that says it's a repeat.** A line whose title has the word "repeat" or "retake", or the words "credit recovery", in capitals or not, is never joined to an earlier or a later line without asking. It's asked about like any other look-alike, and the plain halves of its course still join each other. "All with this title are different" leaves it out, unless it's one of the two that are shown. Once you've answered that it's one course with a half, a half that you enter afterward is asked about too.
- **What it repeats.** Such a line is an unresolved possible repeat until an answer lays it over another line, or you say that it repeats nothing on this record. "Different courses" doesn't settle it, and nor do two parts that lie end to end. Nor does a later line that calls itself a repeat too, so if one "Credit Recovery" repeats another, you're still asked what the first repeats. Of two in the very same term, the first is the one that was entered first. If a line repeats nothing, it counts in full, unless such a later line repeats it, and a note gives your answer. A later answer that explains it by another line takes the place of that one.
- **A catalog code.** A title's first word, up to the first space, is a catalog code if it has three or more digits in a row. If a word that names a subject follows, the code is set aside: for asking, for joining and for a pasted row's level, the title is treated as if it weren't there, and the same goes for a second code right after it. Otherwise the code is the course's name, so "ENG101 Honors" looks like "ENG101", and "ENG101 A" and "MTH101 B" are two courses. The title is still shown and printed whole. A later number, as in "English 101", still tells courses apart.
- **Abbreviations.** Titles are compared with common English abbreviations. Among those, the words "W" and "Am" count as "World" and "American".
- **Numbers and parts.** "English 3", "III", "03", "Three", "11" and "Junior English" are one course. "B", "S2", "2nd Semester" and the end of "IIIB" name its second part. "IB" after a subject with no number may do so too, so two terms of "Biology IB" are asked about.

No reading of titles catches every repeat, so look over the courses, and compare any two by hand. The rules stop here:

- An unrelated title isn't asked about, and nor is an unknown abbreviation, such as "WH" or "APUSH". "W" is always "World", even in "W Civ" or "w/ Lab".
- Other marks of a repeat, such as "CR" or "Repeated", are ordinary words.
- A grade level is taken for the course's own number, so "Biology 10" doesn't look like "Biology I", nor "10th Grade Biology" like "Biology".
- "MA 201", "M21" and a code at the end of a title aren't catalog codes, and can still hide a repeat.
- Nothing is read in a code that's set aside. So halves of "ENG101 Composition" and "ENG102 Composition" are joined, and "ENG101" doesn't look like "ENG101 Composition". Any word that isn't known counts as a subject, as in "ENG101 Lab". Where only one transcript names a course by its code, type the subject after it.
- An answer covers every line of the two courses that it's about, and a saved report keeps its answers. If one of those courses had been joined wrongly, reopen it.

## Settled limits

The owner has settled that these stay as they are.

- **Only the student's name tells two reports apart.** If another tab opens a report with the same name, or both have none, an open form stays open and is saved into it.
- **Unknown abbreviations aren't read.** "Psych" isn't known as a one-term subject, so two terms of it in one year are joined unasked.
- **Changing only a code that's set aside keeps a line's answers.**
- **A pass-or-fail line's tag counts like any other.** So it can place an untagged graded half that joins it, or disagree with one and leave the course not placed. The averages by subject then change with that course's area, though never by the Pass's own grade or credit.
- **Saved reports still open, with their answers as given,** and become drafts if there's a new question. An old wrong answer has to be reopened by hand. That includes a course whose grades were pushed together by a Pass.

## Where the brief is silent

The owner has settled these three.

- **Two plainly titled halves in one school year are joined without asking.** They have to have the same course's title, be in terms that don't overlap, and come to at most one credit. The page asks instead after a failed first half, for summer school, and for subjects that usually last one term, even as "Health A" and "Health B". It also asks when a second or later part, such as "Algebra 1B", is followed by a title that names none. Otherwise an unmarked retake of a passed half in the same year is joined, and has to be reopened by hand.
- **A Pass that repeats an F earns the credit, and the F stays in the average,** since a pass-or-fail course never moves that.
- **The common scales are starting points,** to be checked against each transcript's key.

And the rest:

- One credit is a full-year course. The average is weighted by credit, and rounded half up to three places. An A+ is 4.0, and a D− passes.
- The latest grade is the one whose term ends last, or of two that end together, the one that began last. In the very same term, it's the one that was entered last.
- A repeat of part of a course replaces only that part. Each choice has its own words, and names its stretch, such as a half, a third or a quarter. If the lines don't lie in the order that they were taken, it also names those that it lies over, or just those if they fill the stretch and no other line shares a name with them. Failing a repeat never takes credit away.
- Two parts that are joined and come to more than one credit are taken to overlap, and earn at most one. A Pass or No pass gives way first, and so does a gap that a corrected or removed line left. The Pass then lies under the part beside it, and earns only what that part didn't, under "Latest grade" too.
- So "Two parts of one course" is offered whenever it would be without the Passes among the parts, and for a Pass beside parts that make a full course. It's never offered for a line of one credit or more.
- When a grade becomes a Pass or No pass, by its mark, its level or its school's scale, its course is asked about again if two other graded parts of it overlap or lie out of order, even by an answer that called them a repeat. Its course includes one that it has left and is still to be asked about, but not one that you've since called different. A Pass that becomes a grade stays where it lies. Removing a line moves no other, so reopen a course whose parts still overlap after that.
- All courses whose lines are at one school, in one school year, and don't overlap share one short note. Any other joined course has its own.
- At a school with trimesters, 0.33, 0.34, 0.667 and their like are read as thirds, and a note says so.
- A mark that's between two bands, such as 89.5, is refused until the scale has a place for it. So is a credit that can't be held exactly. Three decimals, thirds, eighths and twelfths can be, and a full-year course can be any whole number up to 16, or a round figure such as 1.5, 20 or 120. A line can be worth up to ten credits.
- Correcting a line's title, year, term or credit, or its school's units, reopens what was answered about it. So does a new calendar that changes what the line is worth, as when 0.33 becomes a third. Adding, correcting or removing only a catalog code that's set aside doesn't. Any change makes a finished report a draft again.
- If the corrected line was in the middle of its course, the choice that puts it back is worded as a repeat, such as "Repeat of the second third". It overlaps nothing, and counts in full.
- A line that can't be converted for now, as after a change of scale, keeps its answers. If the rest of its course is reopened or answered about meanwhile, it's asked about again once it converts.
- A saved report that opens with an open question is a draft, even if it was saved as finished. Answer the question, and finish it again.
- Finishing also needs the two names, the sending school, at least one course, and every course to convert. Once a line is tagged or anything is required, it needs every course placed.

## The code

site/src/rules has the rules, with no vars or views. Start at report.stet, which works everything out from a record. ledger.stet settles credit and the average, and guarantees.stet has the proofs about those. report_guarantees.stet carries them over to a whole report and its answers, joining.stet lays out parts that come to more than one credit, and figure.stet says what a typed credit means. subjects.stet has the tags and requirements, tally.stet adds a report up by area, and subject_guarantees.stet has the proofs about that. printed.stet decides which lines share a printed row, stay.stet groups those by year and school, and printed_guarantees.stet has the proofs about the table. site/src/desk.stet has the page's state, and site/src/views has what's drawn.

The page uses Stet's look, data_table, undo, uploads, icons, dialog, menus, tabs, toasts and tooltips. It leaves these:

- **data_table, for the printed report's tables,** which are a fixed document with a running head and a total, and mustn't be sorted or folded. Its **grid** isn't used for entry, since a line is checked as a whole against its school.
- **combobox,** since a plain select is enough for a few dozen courses or eight areas.
- **sortable,** since courses go in the order that they were taken.
- **shortcuts,** since most of the time is spent in fields, which keep their own Undo.
