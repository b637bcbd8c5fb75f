# One Record

One Record is a web page for a school counselor whose student has been to several high schools. You copy in each transcript as it's printed. The page converts the grades and credits, joins the courses that a move cut in half, asks you about possible repeats, and prints one report for colleges. It has no server, and the record stays in your browser.

To run it, you need Stet and Node 22.15 or later. Run the first of these commands in this folder, and open http://127.0.0.1:8080.

    stet run --watch    # serves the page
    stet test           # runs the tests, some of which need Chromium
    stet prove          # proves the claims
    stet release        # writes the site to site/dist

## Try it with an example

1. Click **Try it with an example**. If the browser already has a report, click **New**, **The example** and **Replace** instead. You now have Marisol Vega's three transcripts. The top of the page shows a provisional average of 3.331, and 14 1/3 credits.
2. Click the **Repeats** tab, where three questions are waiting.
3. The first is "Does Algebra 1B repeat Algebra I?" She failed the spring half and made it up in summer school, so click **Repeat of the second half**. The F leaves the average, which becomes 3.459, and she still has 14 1/3 credits.
4. The next is "Does Algebra II repeat Algebra 2?" She moved in the middle of that course, so click **Two parts of one course**. The parts overlap by 1/6 credit, which is earned once. The page shows 3.461 and 14 1/6 credits.
5. The last is "Does Choir repeat Concert Choir?" Click **Different courses**. The figures stay the same, and they're no longer provisional.
6. Click the **Report** tab. The report gives a grade average of 3.461, a weighted average of 3.571, 14 1/6 credits earned and 1 1/3 credits in progress.
7. Click **Finish report**. The draft warning goes, and the report is dated. Click **Print report** to print it.

## What's proved, in brief

These rules are proved for every record:

- Each grade is converted by its own school's scale, and credits are added exactly.
- Lines that you call one course earn its credit once.
- A Pass, a No pass or a withdrawal is never averaged, and striking it out changes no average.
- A report can't be finished while a possible repeat that the page found is unanswered.
- A finished report has every line, with its original grade and its notes.

Reading titles is only tested, so the page can miss a repeat, which then earns credit twice and doesn't block finishing. The page itself is only tested too, which covers what's drawn or printed, each button and field, saving and Undo. [The proofs in detail](#the-proofs-in-detail) come after [the rules](#the-rules) and [their limits](#limits).

## Making your own report

Click **Start a report**, and go through its six steps.

1. In **Schools**, give each school's calendar, its credit for a full-year course and its grading scale. The common scales are only starting points, so check them against the transcript's key.
2. In **Courses**, type each line as it's printed, or paste a whole term.
3. In **Repeats**, say whether courses that look alike are repeats, parts of one course or different. You can also reopen anything that was joined, and compare any two courses yourself.
4. In **Policy**, choose how repeats, transfer grades, plus and minus, and honors count.
5. In **Subjects**, put each course in an area, and give the credit that graduation requires in each. You can leave this step alone.
6. In **Report**, finish the report and print it.

The browser keeps one report at a time, which every tab shows, so use **Save file** and **Open file** for several students. When the student's name changes, as it does when any tab opens another student, a half-typed line is cleared and open forms close.

## The rules

A *line* is one entry on a transcript, and a *course* has one or more lines. An *answer* is what you say on the Repeats step. To *reopen* a course is to take it apart, so that its lines are asked about again.

### Grades and credits

A line gets the grade of the one band of its school's scale that holds its mark. A mark between two bands, such as 89.5, is refused until the scale has a place for it. An A+ is 4.0, and a D− passes. At the level "Pass or fail", a line only passes or fails. Set that level yourself, or a mark such as F is averaged.

One credit is a full-year course, and a line can be worth up to ten. A school's figure for a full year can be any whole number up to 16, or a round one such as 1.5, 20 or 120. A line's figure is a decimal, a fraction or a mixed number, up to 1,000, and is refused if it can't be held exactly. Three decimals, thirds, eighths and twelfths can be. At a school with trimesters, 0.33, 0.34, 0.667 and their like are read as thirds, and a note says so.

A line is in progress only in the latest school year on the record, which takes in the summer after it. An earlier one is shown as "Incomplete", with a note that it has no final grade. It earns nothing, isn't averaged, helps no requirement and doesn't block finishing. It's joined and asked about just as a line in progress is.

### The average

The average follows the school's policy, is weighted by credit, and is rounded half up to three places. Pass-or-fail courses and withdrawals never move it. So a Pass that repeats an F earns the credit, and the F stays in the average.

Under "Latest grade", the latest is the one whose term ends last, or of two that end together, the one that began last. In the very same term, it's the one that was entered last.

### Halves that are joined without asking

Lines are *plain halves*, and are joined without asking, if all of this is true:

- They're in one school year, in terms that don't overlap, and not in summer school.
- The earlier wasn't failed or withdrawn from, and together they come to at most one credit.
- If they come to less, their titles skip no part, and no whole trimester or quarter of either one's school lies empty between them.
- Their titles name one course, and neither calls itself a repeat. Its subject doesn't usually last one term, so even "Health A" and "Health B" are asked about.
- If the earlier names a part, the later names a higher one. A title that names none can follow only a first part, so "Algebra 1" after "Algebra 1B" is asked about.
- Neither was reopened, or is already one course with another line by your answer, and you haven't called them different.

### Repeats and parts

The page asks about any other two courses that look alike, or that were once one course. An answer covers every line of both.

- **A repeat** earns credit once, and failing it never takes credit away. A repeat of part of a course replaces only that part, so each choice has its own words, and names its stretch, such as a half, a third or a quarter. If the lines don't lie in the order that they were taken, or that their titles name, the choice also names those that it lies over. It names only those if they fill the stretch, and no other line shares a name with them.
- **Two parts of one course** earn at most one credit.
- **Different courses** each count in full. That answer is dropped whole if you later make two of its courses one, and its look-alikes are asked about again. So a repeat can erase an "All with this title are different".

A line *calls itself a repeat* if its title has "repeat", "retake" or "credit recovery", in capitals or not. It's asked about like any look-alike, while the plain halves of its course still join each other. "All with this title are different" leaves out a course that begins with such a line, unless it's one of the two that are shown.

Such a line stays unresolved until an answer lays it over another line, or you say that it repeats nothing on this record. "Different courses" doesn't settle it, and nor do two parts that lie end to end. Nor does a later line that calls itself a repeat too, and of two in the very same term, the later is the one entered last. If a line repeats nothing, a note says so, and it counts in full unless such a later line repeats it. A newer answer that explains it by another line takes the place of that one.

### Giving way

Parts are *crowded* if they come to more than one credit. They're then taken to overlap, and some give way to the others. A gap that a corrected or removed line left gives way first, then a withdrawal or a No pass, and then a Pass. Grades overlap only if that isn't enough.

A Pass that gives way lies under the part beside it, and earns only what that part didn't, even under "Latest grade". A line in progress keeps its room as a grade does, and so does an old Incomplete.

"Two parts of one course" is offered whenever it would be without the lines that give way, and for such a line beside parts that make a full course. It's never offered for a line of one credit or more.

### Reopening

A change to a line can drop that line's own answers:

- Correcting its title, year, term or credit does, and so do new units at its school. So does a new calendar that changes what it's worth, as when 0.33 becomes a third.
- Correcting only its mark, its level or a catalog code that's set aside doesn't.
- A line that can't be converted for now, as after a change of scale, keeps its answers. If the rest of its course is reopened or answered about meanwhile, it's asked about again once it converts.

When a line is corrected or removed, the rest of its course stays as you laid it out. There are three exceptions, which reopen the course:

1. A grade becomes a Pass, a No pass or a withdrawal, and two other graded parts overlap or lie out of order, even by an answer that called them a repeat.
2. Among crowded parts, a line becomes or stops being one of those three. That leaves a withdrawal or a No pass with a stretch to itself, while other lines overlap. Otherwise a line that becomes a grade stays where it lies.
3. A graded line is removed or corrected out of crowded parts, and any that are left still overlap. That goes for removing its school or changing its units too.

In these, a line in progress counts as graded, and a grade can change by its mark, its level or its school's scale. For the first two, a line's course includes one that it has left and is still to be asked about, but not one that you've since called different. No other course is touched.

### Finishing

A report prints as a draft until it's finished, and any change makes it a draft again. To finish it, you need the student's and the counselor's names, the sending school and at least one course. Every line has to convert, and no possible repeat may be unresolved. Once a line is tagged or anything is required, every course also needs an area.

A saved report opens with its answers as they were given. If it has an open question, it's a draft, even if it was saved as finished.

### The printed report

Each line's original grade appears beside the converted one, and there's a note for every conversion. Joined courses whose lines are at one school, in one school year, and don't overlap all share one short note. Any other joined course has its own.

**Shorter table** changes only the printed table of courses. It's off in new and older reports, and is saved and undone like any other change. With it on, lines share a row if they're in one course, at one school, in one school year and at one level, and have the same converted grade. B and B+ differ, even where plus and minus are ignored. A course in which any lines overlap keeps a row for each.

A shared row stands where its first line stood. It gives the converted grade once, and each term, title and note's marker once, with the terms and titles in its lines' order. It lists each line's original credit, and adds up their credit earned and averaged. It lists each line's original grade too, as in "85, 86", unless they're all the very same.

### Subjects

The academic areas are English, Math, Science, Social studies and World language. The others are Arts, PE and health, and Elective. Once a line is tagged or anything is required, the report has the table of areas, each line's area and the academic averages. Until then it has none of them.

Choosing a course's area *tags* every line that's then in it, and clearing it clears them all. A course is in the area that its tagged lines agree on, and is "Not placed" if none is tagged or they disagree. Joining, reopening and correcting leave tags alone, except that a new title, beyond a code that's set aside, clears that line's tag. A line that can't be converted for now is in no course, and keeps its tag.

A course with no tags gets a suggestion if the words of all its titles point to just one area. A suggestion counts only once it's accepted, and one click accepts them all.

A *requirement* is the credit that graduation needs in an area, where 1 is a full-year course, and blank or 0 requires nothing. It's read as a line's figure is, but 0.33 is never taken for a third. It's saved on Enter or on leaving the field. A figure such as 1/7 is refused, and the requirement stays as it was.

A requirement is "Met" if earned credit covers it, and "On track" if passing everything in progress would. Otherwise it's "Short by" what would then still be lacking, which never blocks finishing. Credit beyond another area's requirement counts toward Elective's, but stays listed in its own area. The page says how much only if Elective requires something. Credit that isn't placed counts toward nothing.

Each area's average, and the academic one over the five academic areas, are worked out just as the overall one is. Each is "—" if nothing is averaged.

### Pasting

A pasted row's last two words or cells are taken as its grade and its credit, and a row can't show that a cell is missing or to spare. On a 100-point scale, "Biology 88 10 10" and "English 10 5" are both read as a mark of 10. So a number that fails has to be ticked in the preview as really failed, before the term can be added. Changing the row clears its tick, and so does changing rows above and below it at one stroke.

A pasted title sets its level, whatever its case or punctuation, and the preview shows it. "AP" or "Advanced Placement" sets the advanced level anywhere but right after "Pre", and so does "IB" at the start. Failing that, the word "Honors", "Hon" or "H" sets honors. This reading is stricter than the one for look-alikes: "A.P." is "AP", but "A&P", "H.S." and "English 10H" set nothing. "4-H" and "H/PE" set honors.

### Reading titles

- Common English abbreviations are spelled out. Among those, "W" and "Am" count as "World" and "American".
- "English 3", "III", "03", "Three", "11" and "Junior English" are one course.
- "B", "S2", "2nd Semester", "Term 2", "Second Half", "Pt 2" and the end of "IIIB" name a second part. "IB" after a subject with no number may do so too, so two terms of "Biology IB" are asked about.
- The last part that a title names is the one that counts, so "Algebra 1A Term 1" and "Algebra 1A Term 2" are two halves. "Fall" and "Spring" name the first and second only in a title that names no other.
- The A of "Algebra 1A (P)", "Biology A [P]" or "1A-P" names a part, while "A.P." and "Biology A-P" are AP. Beside a part, a "P" hides no repeat, but two halves are joined without asking only if both have it or neither does.

A title's first word, up to the first space, is a *catalog code* if it has three or more digits in a row. If a word that names a subject follows, the code is *set aside*, and so is a second code right after it. The title is then read without it, for asking, joining and a pasted row's level, but is still shown and printed whole. Otherwise the code is the course's name, so "ENG101 Honors" looks like "ENG101", and "ENG101 A" and "MTH101 B" are two courses. A later number, as in "English 101", still tells courses apart.

## Limits

### Repeats that titles hide

No reading of titles catches every repeat, so look over the courses, and compare any two by hand.

- An unmarked retake of a passed half in the same year is joined as its other half, and has to be reopened by hand.
- An unrelated title isn't asked about, and nor is an unknown abbreviation, such as "WH" or "APUSH". "W" is always "World", even in "W Civ" or "w/ Lab". "PT" is always "Part", and never a subject.
- "Psych" and "Macroeconomics" aren't known as one-term subjects, so two terms of either in one year are joined without asking.
- Other marks of a repeat, such as "CR", "Repeated" or "Re-take", are ordinary words.
- A label on each title hides a repeat, as with "Biology (P)" and "Biology Summer School", or "Geometry Regents" and "Geometry Accelerated".
- Other ways to name a part aren't read, such as "English 9-1" or "Winter", so such a half can be joined to its own retake.
- A number in a label is taken for the course's own, which hides "Biology Summer School 2024", "Geometry (2nd Attempt)", "Geometry Take 2" and "United States History Since 1877". "English Ten" and "Physical Ed" aren't read either.
- So is a grade level, so "Biology 10" doesn't look like "Biology I", nor "10th Grade Biology" like "Biology".
- "MA 201", "M21" and a code at the end of a title aren't catalog codes, and can hide a repeat.
- Nothing is read in a code that's set aside. So halves of "ENG101 Composition" and "ENG102 Composition" are joined, and "ENG101" doesn't look like "ENG101 Composition". Any unknown word counts as a subject, as in "ENG101 Lab". Where only one transcript names a course by its code, type the subject after it.

### Answers and figures

- A wrong answer in a saved report has to be reopened by hand, as does a wrongly joined course that an answer covers. That includes one whose grades were pushed together by a Pass or a withdrawal.
- Two courses of the same length have just one choice of repeat, which lays them over each other as they lie. If their halves lie in different orders, reopen one and answer for each half.
- If a corrected line was in the middle of its course, the choice that puts it back is worded as a repeat, such as "Repeat of the second third". It overlaps nothing, and counts in full.
- An Incomplete from the latest school year counts as in progress.
- At a trimester school whose full-year course is 0.99, a line of 0.33 isn't a third of it. Enter 1 for that school.
- Under "Credit only", an F at the sending school stays in the average after a retake elsewhere.
- The note on crowded parts says that something "was taken again".
- The shorter table prints a title twice if its lines differ in their spaces.

### Pasted rows and areas

- A misread number that passes needs no tick. On a scale of 1 to 4, "Spanish 3 0.5" comes in as a B, and only the preview shows it. A row that lacks its grade can take a letter from its title too, as "Geometry A 0.5" does.
- A paste can't set "Pass or fail", so an F in such a course is averaged until you correct its level.
- Suggestions come from a short list of common English words, in site/src/rules/area.stet, matched whole once abbreviations are spelled out. "Advisory" and "APUSH" have no listed word, and "Art History" has words of two areas, so they get none. A word can mislead, as in "Food Science" or "Intro to Eng Design", so read the suggestions before you accept them.
- A pass-or-fail line's tag counts like any other. It can place an untagged graded half that joins it, or disagree with one and leave the course not placed. The averages by subject then change with that course's area, though never by the Pass's own grade or credit.

### The browser

- Stet's pages are experimental, and this one has been tried only in Chromium.
- Neither the browser's copy of a report nor a saved file is encrypted.
- Only the student's name tells two reports apart. If another tab opens a report with the same name, or both have none, an open form stays open and is saved into it.
- A form that's left open undoes another tab's correction of the same line.

## The proofs in detail

The proofs take each title as it was read, and don't rule out a crash or a hang. They rely on each line having its school, and on no two schools or lines sharing an id, which is checked whenever a record is read or changed.

**Grades.** It's proved that a line gets its band's grade, that one at the level "Pass or fail" gets no points, and that a mark in just one band is never refused. Reading the text of a mark or a band, the common scales and each letter's points are only tested.

**Credits.** It's proved that a line's credit or a requirement is just the figure that was typed, and that converting and adding lose nothing. At a school with trimesters, a line's may instead be a third that's less than 0.01 away. Any figure in range is read, if it can be held exactly and has at most nine characters. Which figures are taken for thirds, and writing out a fraction, are only tested.

**The average.** It's proved that it comes from each line's own grade and credit averaged, is from 0 to 4 before weighting, and is rounded as stated. So is which of two lines counts under "Latest grade", unless they're of the very same term. Its value under each policy is only tested, including how much of a repeated line is averaged.

**Passes and withdrawals.** It's proved that striking out every Pass, No pass and withdrawal, and keeping the answers, changes no plain or weighted average. That holds by subject too, if the other lines stay in their areas. It's only tested that the averages stay the same as you add a Pass, call it a repeat, join it in any order or remove it.

**Giving way.** When two courses are laid out as parts, it's proved that the graded lines within each overlap only as they did. If those come to at most one credit, none lies over a graded line of the other. The same goes for grades and Passes together, if they come to at most one credit. It's only tested that your answer saves that layout, and that every other line counts as it would without the withdrawals, in any order of joining.

**Repeats.** Under every policy, it's proved that the lines which you made one course earn just as much of it as they passed, and that every other line counts in full. A repeat earns no more than the longer course spans, counting any gap between its parts, and two parts earn at most one credit. Which part a repeat replaces, and the words of each choice, are only tested.

**Joining.** It's proved that only plain halves are joined without asking, and which courses "All with this title are different" covers. It's only tested that plain halves do get joined, even beside a line that calls itself a repeat. So is when each term falls, and that a code which is set aside changes no question, join or figure.

**Finishing.** It's proved that a report can be finished just when the rule above says. In a finished report, even from an edited file, any two lines that look alike or were once one course have your answer, or are plain halves. Each line that calls itself a repeat is resolved. What "It repeats nothing" does to its credit is only tested. That an edited file with a course not placed opens as a draft has only been tried by hand.

**Reopening.** After any answer, reopening, correction or removal, it's proved that two lines which you made one course still are, or are marked to be asked about again. Reopening, correcting or removing never adds an answer, and correcting a line touches no other course's. It's proved which corrections of a line drop its own answers, and that a change to what it's worth does. The rest of its course is proved to stay, except after the kinds of change that begin the three exceptions. Just when those reopen it is only tested, and so is that a new scale leaves other courses alone.

**The printed report.** It's proved that each line that converts is in exactly one row, under its own year and school, and that the rows add up exactly to the totals. A row has all its lines' original grades, the converted grade that they share, and just their notes, with one on each line's grade and one on its credit. The rows' order, titles, terms and original credits are only tested. So are the notes' words and numbers, and that none is given twice.

**The shorter table.** It's proved that lines share a row just as the rule says, given that no line is in two courses. The tick changes no credit, average, standing, course or question, nor whether the report can be finished. It's only tested that no line is in two courses, and that the notes stay the same.

**Tags.** It's proved that a course is in the area that its tags agree on. Tagging some lines changes no other line's tag, and accepting suggestions changes none that was there. A correction clears only that line's tag, and only for a new title. The suggestions, and that answers leave tags alone, are only tested.

**Credits by subject.** It's proved that areas and requirements change no grade, credit, overall average, course or question. Each area's credit and average come from the lines that were found to be in it, and the credits add up exactly to the total. Each standing follows its rule, the requirements that are Met never come to more than the credit that's placed, and none is on track unless a line of the latest year is in progress. Finding each line's course, the credit in progress and the word "Incomplete" are only tested.

**Pasting.** It's proved that a paste can't be added while a row that's read as a failing number is unticked, and that after retyping, a row is ticked only if one with the same text was. Reading a row, that unchanged rows keep their ticks, and that a sound paste can be added are only tested.

## The code

site/src/desk.stet has the page's state, and site/src/views has what's drawn. site/src/rules has the rules, with no vars or views. Start there at report.stet, which works everything out from a record.

| For | Read |
|-|-|
| What's saved | record.stet, answers.stet, subjects.stet |
| Converting a line | transcript.stet, scale.stet, credit.stet, figure.stet |
| Reading titles | title.stet, title_words.stet |
| Courses, and the questions about them | ruler.stet, course.stet, question.stet |
| Giving way | `Priority` in grade.stet, joining.stet |
| Reopening | reopening.stet |
| Credit and the averages | ledger.stet, policy.stet, tally.stet |
| What's printed | printed.stet, stay.stet, notes.stet, timeline.stet |
| The longer proofs | guarantees.stet, and the files that end in _guarantees.stet |

Tests stand beside what they test, and share the helpers in rules/fixtures.tests and views/pages.tests. To see how parts join, read views/parts.tests. The example above is a test in site/src/app.tests.

The page uses Stet's look, data_table, undo, uploads, icons, dialog, menus, tabs, toasts and tooltips. It leaves some parts out:

- The printed report's tables don't use data_table, since they're a fixed document with a running head and a total, and mustn't be sorted or folded. Its grid isn't used for entry, since a line is checked as a whole against its school.
- There's no combobox, since a plain select is enough for a few dozen courses or eight areas.
- There's no sortable, since courses go in the order that they were taken.
- There are no shortcuts, since most of the time is spent in fields, which keep their own Undo.
