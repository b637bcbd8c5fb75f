# One Record

A web page on which a counselor joins a transfer student's high school transcripts into one report for colleges. It has no server, and the record stays in the browser. It's written in Stet, whose pages are experimental, and it has been tried only in Chromium.

    stet run --watch    # serves it at http://127.0.0.1:8080, with Node 22.15 or later
    stet test           # runs the tests, some of which need Chromium
    stet prove          # proves the claims
    stet release        # writes the site to site/dist

## Using it

Choose **Try it with an example**, or start a report and go through its six steps.

1. **Schools.** Give each one's calendar, its credit for a full-year course and its grading scale. The common scales are only starting points, so check them against the transcript's key.
2. **Courses.** Type each line as it's printed, or paste a whole term.
3. **Repeats.** Say whether look-alike courses are repeats, parts of one course or different. For a line that calls itself a repeat, pick the course that it repeats, or say that it repeats nothing on this record. You can reopen anything that was joined, and compare any two courses yourself.
4. **Policy.** Choose how repeats, transfer grades, plus and minus, and honors count.
5. **Subjects.** Put each course in an area, and give the credit that graduation requires in each. This step can be left alone.
6. **Report.** Finish it and print it. It has a note for every conversion, and until it's finished it prints as a draft. Tick **Shorter table** to print a course's terms on one row where the grade is the same.

The browser keeps one report at a time, which every tab shows. Use **Save file** and **Open file** for several students. When the student's name changes, as it does when any tab opens another student, a half-typed line is cleared and open forms close. Neither copy is encrypted.

## The rules that it keeps

A *line* is one entry on a transcript, and a *course* has one or more lines. An *answer* is what you say on the Repeats step. Under each rule is what's proved for every record, and what's only tested. Three limits apply to them all:

- **Reading titles is only tested.** That's how the page finds look-alikes, parts, catalog codes, one-term subjects and lines that call themselves repeats. A repeat that it misses earns credit twice, and doesn't block finishing. "Reading titles" below lists the known misses.
- **The page itself is only tested.** That covers all that's drawn or printed, whether each button and field does what it says, saving and Undo.
- **The proofs don't rule out a crash or a hang.** They also rely on each line having its school, and on no two schools or lines sharing an id, which is checked whenever a record is read or changed.

### Grades and credits

- **A grade is converted by its own school's scale.**
  - Proved: a line gets the grade of the one band that holds its mark, except that in a pass-or-fail course it only passes or fails. A mark that's in just one band is never refused.
  - Only tested: reading the text of a mark or a band, the common scales, and each letter's points.
- **Credits are added as exact fractions.**
  - Proved: a line's credit is just the decimal, fraction or mixed number that was typed. At a school with trimesters, it may instead be a third that's less than 0.01 away. Converting and adding credits loses nothing. Any figure above 0 and up to 1,000 is read, if it can be held exactly and has at most nine characters.
  - Only tested: which figures are taken for thirds, and writing out a fraction.
- **The average follows the school's policy.**
  - Proved: it comes from each line's own grade and credit averaged, is from 0 to 4 before weighting, and is rounded half up to three places. Under "Latest grade", the order of entry decides only between lines of the very same term, apart from a Pass that gives way.
  - Only tested: its value under each policy, including how much of a repeated line is averaged.
- **Pass-or-fail courses never move the average.** Set such a course's level to "Pass or fail" yourself, even after a paste, or a mark such as F is averaged.
  - Proved: a line at that level never gets grade points. Striking out every Pass, No pass and withdrawal, and keeping the answers, changes neither the plain nor the weighted average. When two courses are laid out as parts of one, a Pass never takes a grade's room: the graded lines within each overlap only as they did, and if they all come to at most one credit, none lies over a graded line of the other.
  - Only tested: that your answer saves that layout, and that the average stays the same as you add a Pass, call it a repeat, join it in any order or remove it.
- **A withdrawal never moves the average, or takes credit from a line that she passed.**
  - Proved: as above, striking withdrawals out changes no average, and one never takes a grade's room when two courses are laid out as parts. And if two courses that are laid out as parts come to at most one credit without their withdrawals and No passes, their other lines overlap only as they did, Passes included.
  - Only tested: that your answer saves that layout, that every other line counts as it would without the withdrawals in any order of joining, and what happens when a mark is corrected.
- **A pasted number is a failure only if it's ticked.**
  - Proved: a paste can't be added while a row that's read as a failing number is unticked. After retyping, a row is ticked only if one with the same text was.
  - Only tested: reading a row, that unchanged rows keep their ticks, and that a sound paste can be added.

### Repeats

- **A repeated course earns credit once.**
  - Proved: under every policy, the lines that you made one course earn just as much of it as they passed, with any overlap counted once. Every other line counts in full. Two courses that you call a repeat earn no more than the longer one spans, counting any gap between its parts. Two that you call parts earn at most one credit.
  - Only tested: which part a repeat replaces, and the words of each choice.
- **An unresolved possible repeat blocks finishing.**
  - Proved: in a finished report, even from an edited file, any two lines that look alike, or that were once one course, have your answer or are plain halves. The report can be finished just when nothing is left to ask and it has all else that's listed under "Where the brief is silent".
- **Only plain halves are joined without asking.**
  - Proved: they're in one school year, in terms that don't overlap, and not in summer school. The earlier wasn't failed or withdrawn from, and the course comes to at most one credit. If it comes to less, their titles skip no part, and no whole trimester or quarter lies empty between them. Neither was reopened, and you haven't called them different. Their titles are read as one subject that doesn't usually last one term. If the earlier is read as naming a part, the later names a higher one, or names none and follows the first.
  - Only tested: that such halves do get joined, and when each term falls.
- **A line that calls itself a repeat has to be explained.**
  - Proved: it's one course with another line only by your answer. In a finished report, even from an edited file, you've said that it repeats nothing, or laid it over a line that's earlier or doesn't call itself a repeat. "All with this title are different" leaves out a course that begins with such a line, unless it's one of the two that are shown.
  - Only tested: that it's asked about while the plain halves of its course still join, and what "It repeats nothing" does to its credit.
- **Lines that you made one course never come apart unnoticed, and no answer is made up.**
  - Proved: after any answer, reopening, correction or removal, two such lines are still one course, or are marked to be asked about again. Reopening, correcting or removing never adds an answer.
  - This doesn't cover "Different courses". That answer is dropped whole if you later make two of its courses one, and its look-alikes are asked about again.
- **A correction reopens only its own course.**
  - Proved: correcting just a line's mark, its level or a code that's set aside keeps its answers. Any other change to the line, or to what it's worth, drops them. The rest of its course stays as you laid it out, as it does when the line is removed. The exceptions may reopen the line's own course, or one that it has left and is still to be asked about. One is a grade that becomes a Pass, a No pass or a withdrawal. The others are in a course whose parts came to more than one credit: a mark that's corrected to or from one of those, and a graded line that's removed or corrected out of it. No correction touches the answers about any other course.
  - Only tested: just when those exceptions reopen a course, and that a new scale leaves other courses alone.
- **A catalog code that's set aside changes no question, join or figure.** This is only tested.

### The printed report

- **The original grade appears beside the converted one.**
  - Proved: a finished report has every line that was entered, under its own year and school. Each printed row has all its lines' original grades, and gives the converted grade that they all have.
- **There's a note for every conversion.**
  - Proved: each line has a note on its grade and one on its credit. A printed row has all its own lines' notes, and no others.
  - Only tested: what the notes say, their numbers, and that none is given twice.
- **Each line is in exactly one printed row.**
  - Proved: that holds for every line that converts, with "Shorter table" on or off, and the rows' credits earned and averaged add up exactly to the totals. Lines share a row only as "The shorter table" below says. Those that may share one do, given that no line is in two courses.
  - Only tested: that no line is in two courses, the order of the rows, and their titles, terms and original credits.
- **The shorter table changes nothing else.**
  - Proved: the tick changes no credit, average, standing, course or question about repeats, nor whether the report can be finished.
  - Only tested: that the notes stay the same.

### Credits by subject

- **A course is in the area that its tags agree on.**
  - Proved: it's placed just when a line is tagged and no tag disagrees. Tagging some lines changes no other line's tag, and accepting suggestions changes no tag that was there. A correction clears only that line's tag, and only if its title changes beyond a code.
  - Only tested: which area is suggested, and that answers leave tags alone.
- **Each credit counts once by subject.**
  - Proved: the areas' earned credits, with those not placed, add up exactly to the total. Each area has the credit of the lines that were found to be in it, and its standing follows the rule under "Subjects". The requirements that are Met never come to more than the credit that's placed.
  - Only tested: finding each line's course, and each area's credit in progress.
- **A line from before the latest school year never makes a requirement "On track".**
  - Proved: no requirement is on track unless some line of the latest year is in progress.
  - Only tested: that the credit in progress is just that year's, and that an earlier line is shown as "Incomplete".
- **A requirement is read exactly.**
  - Proved: it's just the figure that was typed, or 0 if that's blank. Any from 0 to 1,000 is read, if it can be held exactly and has at most nine characters.
- **Areas and requirements change nothing else.**
  - Proved: they change no line's grade or credit, no overall average, and no course or question about repeats.
- **Pass-or-fail courses move no average by subject.**
  - Proved: each of those averages comes from its own lines' grades and credit averaged. Striking out every Pass, No pass and withdrawal changes none of them, if the answers are kept and the other lines stay in their areas.
  - Only tested: that adding a Pass, alone or as a repeat, leaves them alone.
- **No report that uses subjects is finished with a course not placed.**
  - Proved: once a line is tagged or anything is required, you can't finish until every course has an area. Being short of a requirement never blocks finishing.
  - Only tried by hand: that a file which was edited to say it's finished opens as a draft, if a course isn't placed.

## Subjects

The academic areas are English, Math, Science, Social studies and World language. The others are Arts, PE and health, and Elective.

- **Tags.** Choosing a course's area tags every line that's then in it, and clearing it clears them all. A course is in the area that its tagged lines agree on. If none is tagged, or they disagree, it's "Not placed". Joining and reopening leave tags alone. Changing a title, beyond a code that's set aside, clears that line's tag, and other corrections keep it. A line that can't be converted for now is in no course, and keeps its tag.
- **Suggestions.** A course with no tags gets one if the words of all its titles point to just one area. It counts only once it's accepted, and one click accepts them all.
- **The limit of suggestions.** They come from a short list of common English words, in site/src/rules/area.stet, matched whole once abbreviations are spelled out. A title with no listed word gets none, such as "Advisory" or "APUSH", and nor does one with words of two areas, such as "Art History". A listed word can mislead, as in "Food Science" or "Intro to Eng Design", so read them before you accept.
- **Requirements.** Each is a decimal, a fraction or a mixed number, where 1 is a full-year course. Blank or 0 requires nothing. It's read as a line's credit is, up to 1,000, but 0.33 is never taken for a third. It's saved on Enter or on leaving the field. A figure that can't be read exactly, such as 1/7, is refused, and the requirement stays as it was.
- **Standing.** A requirement is "Met" if earned credit covers it, and "On track" if passing everything in progress would. Otherwise it's "Short by" what would then still be lacking. Credit beyond another area's requirement counts toward Elective's, but stays listed in its own area. Credit that isn't placed counts toward nothing. Being short never blocks finishing. The step and the report say what other areas give Elective only if Elective requires something.
- **In progress.** A line is in progress only in the latest school year on the record, which takes in the summer after it. An earlier one is shown as "Incomplete", and its note says that it has no final grade. It earns nothing, isn't averaged, helps no standing and doesn't block finishing. It's joined and asked about just as a line in progress is, so unlike a withdrawal, it keeps its room among parts that come to more than one credit.
- **Averages.** Each area's average, and the academic one over the five academic areas, take their lines' points and credit averaged just as the overall one does. Each is "—" if nothing is averaged.
- **The report.** While no line is tagged and nothing is required, it prints none of this. Otherwise it has the table of areas, each line's area and the academic averages, and every course has to be placed before it can be finished.

## The shorter table

The tick is off in new and older reports, and is saved and undone like any other change. It changes only the printed table of courses, so the Courses step still lists every line.

- **Which lines share a row.** Those that are in one course, at one school, in one school year and at one level, and have the same converted grade. B and B+ are different grades, even where plus and minus are ignored. A course in which any lines overlap, as a repeat does, keeps a row for each line.
- **What the row says.** It stands where its first line stood, and gives the converted grade once. It names each of its terms and titles once, in the order that its lines stood in. "Original credit" lists each line's figure, and credit earned and credit averaged are its lines' added up. It has the marker of each of its lines' notes, once.
- **Original grades that differ.** An 85 and an 86 may both be a B, and then they share a row. The original grade always has to appear beside the converted one, so that row lists each line's, as in "85, 86". It's given once only if all its lines have the very same one.

## Pasting

A row's last two words or cells are taken as its grade and its credit, and a row can't show that a cell is missing or to spare. On a 100-point scale, "Biology 88 10 10" and "English 10 5" are both read as a mark of 10. So a row whose mark is a number that fails has to be ticked in the preview as really failed, before the term can be added. Changing the row clears its tick, and so does changing rows above and below it at one stroke.

That's the limit: a misread number that passes needs no tick. On a scale of 1 to 4, "Spanish 3 0.5" comes in as a B, and only the preview shows it.

A pasted title sets its level, whatever its case or punctuation. The word "AP" or the words "Advanced Placement" set the advanced level anywhere, except right after "Pre", and so does "IB" at the start. Failing that, the word "Honors", "Hon" or "H" sets honors. "A.P." is "AP", but "A&P", "H.S." and "English 10H" set nothing, and "4-H" and "H/PE" set honors. The preview shows each row's level.

## Reading titles

- **A title that says it's a repeat.** A line whose title has the word "repeat" or "retake", or the words "credit recovery", in capitals or not, is never joined to an earlier or a later line without asking. It's asked about like any other look-alike, and the plain halves of its course still join each other. "All with this title are different" leaves it out, unless it's one of the two that are shown. Once you've answered that it's one course with a half, a half that you enter afterward is asked about too.
- **What it repeats.** Such a line is an unresolved possible repeat until an answer lays it over another line, or you say that it repeats nothing on this record. "Different courses" doesn't settle it, and nor do two parts that lie end to end. Nor does a later line that calls itself a repeat too, so if one "Credit Recovery" repeats another, you're still asked what the first repeats. Of two in the very same term, the first is the one that was entered first. If a line repeats nothing, it counts in full, unless such a later line repeats it, and a note gives your answer. A later answer that explains it by another line takes the place of that one.
- **A catalog code.** A title's first word, up to the first space, is a catalog code if it has three or more digits in a row. If a word that names a subject follows, the code is set aside: for asking, for joining and for a pasted row's level, the title is treated as if it weren't there, and the same goes for a second code right after it. Otherwise the code is the course's name, so "ENG101 Honors" looks like "ENG101", and "ENG101 A" and "MTH101 B" are two courses. The title is still shown and printed whole. A later number, as in "English 101", still tells courses apart.
- **Abbreviations.** Titles are compared with common English abbreviations. Among those, the words "W" and "Am" count as "World" and "American".
- **Numbers and parts.** "English 3", "III", "03", "Three", "11" and "Junior English" are one course. "B", "S2", "2nd Semester", "Term 2", "Second Half", "Pt 2" and the end of "IIIB" name its second part. "IB" after a subject with no number may do so too, so two terms of "Biology IB" are asked about. "Fall" and "Spring" name the first and second, in a title that names no other. Otherwise the last part that a title names is the one that counts, so "Algebra 1A Term 1" and "Algebra 1A Term 2" are two halves.
- **"(P)" after a part.** The A of "Algebra 1A (P)", "Biology A [P]" or "1A-P" names its part, while "A.P." and "Biology A-P" are AP. Beside a part, a "P" hides no repeat, but two halves are joined unasked only if both have it or neither does.

No reading of titles catches every repeat, so look over the courses, and compare any two by hand. The rules stop here:

- An unrelated title isn't asked about, and nor is an unknown abbreviation, such as "WH" or "APUSH". "W" is always "World", even in "W Civ" or "w/ Lab".
- Other marks of a repeat, such as "CR", "Repeated" or "Re-take", are ordinary words.
- A label on each title hides a repeat, as with "Biology (P)" and "Biology Summer School", or "Geometry Regents" and "Geometry Accelerated".
- Other ways to name a part aren't read, such as "English 9-1" or "Winter", so such a half can be joined to its own retake. "PT" is always "Part", and never a subject.
- A number in a label is taken for the course's own, which hides "Biology Summer School 2024", "Geometry (2nd Attempt)", "Geometry Take 2" and "United States History Since 1877". "English Ten" and "Physical Ed" aren't read either.
- A grade level is taken for the course's own number, so "Biology 10" doesn't look like "Biology I", nor "10th Grade Biology" like "Biology".
- "MA 201", "M21" and a code at the end of a title aren't catalog codes, and can still hide a repeat.
- Nothing is read in a code that's set aside. So halves of "ENG101 Composition" and "ENG102 Composition" are joined, and "ENG101" doesn't look like "ENG101 Composition". Any word that isn't known counts as a subject, as in "ENG101 Lab". Where only one transcript names a course by its code, type the subject after it.
- An answer covers every line of the two courses that it's about, and a saved report keeps its answers. If one of those courses had been joined wrongly, reopen it.

## Settled limits

The owner has settled that these stay as they are.

- **Only the student's name tells two reports apart.** If another tab opens a report with the same name, or both have none, an open form stays open and is saved into it.
- **Unknown abbreviations aren't read.** "Psych" isn't known as a one-term subject, and nor is "Macroeconomics", so two terms of either in one year are joined unasked.
- **Changing only a code that's set aside keeps a line's answers.**
- **A pass-or-fail line's tag counts like any other.** So it can place an untagged graded half that joins it, or disagree with one and leave the course not placed. The averages by subject then change with that course's area, though never by the Pass's own grade or credit.
- **Saved reports still open, with their answers as given,** and become drafts if there's a new question. An old wrong answer has to be reopened by hand. That includes a course whose grades were pushed together by a Pass or a withdrawal.
- **A shared row of the shorter table lists each original grade where they differ.**

The rest of what the reviews in REVIEWS.md found stays too. That is the misses under "Reading titles", and these:

- An Incomplete from the latest school year counts as in progress.
- A pasted row that lacks its grade can take one from its title, as "Geometry A 0.5" does. A paste can't set "Pass or fail", so an F in such a course is averaged until its level is corrected.
- At a trimester school whose full-year course is 0.99, a line of 0.33 isn't a third of it. Enter 1 for that school.
- Under "Credit only", an F at the sending school stays in the average after a retake elsewhere.
- The note on parts that come to more than one credit says that something "was taken again".
- Calling two courses a repeat erases an "All with this title are different" that covered both, and its questions come back.
- A form that's left open undoes another tab's correction of the same line.
- The shorter table prints a title twice if its lines differ in their spaces.

## Where the brief is silent

The owner has settled these three.

- **Two plainly titled halves in one school year are joined without asking.** They have to have the same course's title, be in terms that don't overlap, and come to at most one credit. The page asks instead after a failed first half, for summer school, and for subjects that usually last one term, even as "Health A" and "Health B". It also asks when a second or later part, such as "Algebra 1B", is followed by a title that names none. And it asks about lines that make less than a credit, if their titles skip a part or a whole trimester or quarter of either one's school lies between them with no line of that course. Otherwise an unmarked retake of a passed half in the same year is joined, and has to be reopened by hand.
- **A Pass that repeats an F earns the credit, and the F stays in the average,** since a pass-or-fail course never moves that.
- **The common scales are starting points,** to be checked against each transcript's key.

And the rest:

- One credit is a full-year course. The average is weighted by credit, and rounded half up to three places. An A+ is 4.0, and a D− passes.
- The latest grade is the one whose term ends last, or of two that end together, the one that began last. In the very same term, it's the one that was entered last.
- A repeat of part of a course replaces only that part. Each choice has its own words, and names its stretch, such as a half, a third or a quarter. If the lines don't lie in the order that they were taken, or in the order that their titles name, it also names those that it lies over, or just those if they fill the stretch and no other line shares a name with them. Failing a repeat never takes credit away. Two courses of the same length have just one choice, which lays them over each other as they lie. So if their halves lie in different orders, reopen one and answer for each half.
- Two parts that are joined and come to more than one credit are taken to overlap, and earn at most one. A gap that a corrected or removed line left gives way first, then a withdrawal or a No pass, and then a Pass. The Pass then lies under the part beside it, and earns only what that part didn't, under "Latest grade" too.
- So "Two parts of one course" is offered whenever it would be without the lines that give way, and for such a line beside parts that make a full course. It's never offered for a line of one credit or more.
- When a grade becomes a Pass, a No pass or a withdrawal, by its mark, its level or its school's scale, its course is asked about again if two other graded parts of it overlap or lie out of order, even by an answer that called them a repeat. Its course includes one that it has left and is still to be asked about, but not one that you've since called different. A course whose parts came to more than one credit is also asked about again if a correction to or from one of those leaves a withdrawal or a No pass with a stretch to itself, while other lines overlap. Otherwise such a line that becomes a grade stays where it lies.
- When a graded line is removed or corrected out of a course whose parts came to more than one credit, the lines that are left are asked about again if any still overlap. That goes for removing its school or changing its units too, and a line in progress counts as graded. Any other removal moves no line, and reopens nothing.
- All courses whose lines are at one school, in one school year, and don't overlap share one short note. Any other joined course has its own.
- At a school with trimesters, 0.33, 0.34, 0.667 and their like are read as thirds, and a note says so.
- A mark that's between two bands, such as 89.5, is refused until the scale has a place for it. So is a credit that can't be held exactly. Three decimals, thirds, eighths and twelfths can be, and a full-year course can be any whole number up to 16, or a round figure such as 1.5, 20 or 120. A line can be worth up to ten credits.
- Correcting a line's title, year, term or credit, or its school's units, reopens what was answered about it. So does a new calendar that changes what the line is worth, as when 0.33 becomes a third. Adding, correcting or removing only a catalog code that's set aside doesn't. Any change makes a finished report a draft again.
- If the corrected line was in the middle of its course, the choice that puts it back is worded as a repeat, such as "Repeat of the second third". It overlaps nothing, and counts in full.
- A line that can't be converted for now, as after a change of scale, keeps its answers. If the rest of its course is reopened or answered about meanwhile, it's asked about again once it converts.
- A saved report that opens with an open question is a draft, even if it was saved as finished. Answer the question, and finish it again.
- Finishing also needs the two names, the sending school, at least one course, and every course to convert. Once a line is tagged or anything is required, it needs every course placed.

## The code

site/src/rules has the rules, with no vars or views. Start at report.stet, which works everything out from a record. ledger.stet settles credit and the average, and guarantees.stet has the proofs about those. report_guarantees.stet carries them over to a whole report and its answers, joining.stet lays out parts that come to more than one credit, and figure.stet says what a typed credit means. subjects.stet has the tags and requirements, tally.stet adds a report up by area, and subject_guarantees.stet has the proofs about that. printed.stet decides which lines share a printed row, stay.stet groups those by year and school, and printed_guarantees.stet has the proofs about the table. site/src/desk.stet has the page's state, and site/src/views has what's drawn.

The page uses Stet's look, data_table, undo, uploads, icons, dialog, menus, tabs, toasts and tooltips. It leaves these:

- **data_table, for the printed report's tables,** which are a fixed document with a running head and a total, and mustn't be sorted or folded. Its **grid** isn't used for entry, since a line is checked as a whole against its school.
- **combobox,** since a plain select is enough for a few dozen courses or eight areas.
- **sortable,** since courses go in the order that they were taken.
- **shortcuts,** since most of the time is spent in fields, which keep their own Undo.
