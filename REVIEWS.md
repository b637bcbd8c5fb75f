# Reviews

These describe the page as it was. README.md says what holds today, and gives what wasn't mended as limits.

## 2027-01-08, of 66c4f66

I read the rules and the views, and drove the built page in Chromium. I opened 210 drawn records of up to 80 lines, gave about 4,200 random answers and reopenings, and compared the averages and credits with a separate model in exact fractions, under drawn policies and with "Shorter table" off and on. They all agreed, and nothing panicked. I also tried some 40 pairs of titles, pasting, double clicks, two tabs, replacing a report and undoing that, files that were cut short or edited, the print layout at A4's width, and a record of 256 lines, which opens in under a second. I didn't look at page breaks.

### Bugs

Each is at one school with semesters, letters and 1 for a full-year course, under the default policy.

**1. "Repeat of the second half" replaces the first half's grade, if the halves were taken in the other order.**

- Input: "Geometry Semester 2" (D, 0.5) in spring 2023–24, "Geometry Semester 1" (C, 0.5) in fall 2024–25, and "Geometry Semester 2" again (A, 0.5) in summer 2025. Answer "Two parts of one course" to the top question, and "Repeat of the second half" to the one that's left. "Geometry B" and "Geometry A" do the same.
- Right answer: 3.000. The A replaces the D, which is the half that she took again. The titles say which half is the second, and README.md says that such a title names the second part and that a repeat of a part replaces only that part.
- What it did: it finished with 2.500. The D is averaged, and the note says "The C of Fall 2024–25 is left out of the average", though she never repeated that half. To get 3.000 he has to call Semester 2 "the first half". Neither choice names the line that it replaces.

**2. A half that's taken twice in one year earns credit twice, unasked, though both titles name the same half.**

- Input: "Algebra I Term 1" in fall 2023–24 (D, 0.5) and again in spring (B, 0.5). It's the same with two of "Algebra I Term 2", "Algebra I First Half", "Algebra I 2nd Half", "Algebra I (Fall)", "Algebra I Pt 1" or "English 9-1".
- Right answer: a question that blocks finishing, and as a repeat, 1/2 credit and 3.000. "Algebra I Sem 1" gives just that. SPEC.md says that a repeated course earns credit once, and README.md that lines which are joined unasked name no part twice. The owner settled only that an *unmarked* retake is joined.
- What it did: it joined them, asked nothing, and finished with 1 credit and 2.000. The note tells the college that they're one course "with no overlap".

**3. A retake of half a course isn't asked about, if its title adds "Term 2" or "2nd Half".**

- Input: "Biology" for all of 2023–24 (D, 1), and "Biology Term 2" that summer (B, 0.5). It's the same with "Biology 2nd Half", "Biology Pt 2" or "Biology Summer School 2024".
- Right answer: a question that blocks finishing, and as a repeat of the second half, 1 credit and 2.000. "Biology Sem 2" gives just that, and "Biology Second Half" is asked about too. README.md warns that some repeats are missed, but these have the course's whole title, and none of the limits that it lists covers "Term 2" or "2nd Half".
- What it did: it asked nothing, and finished with 1 1/2 credits and 1.667.

**4. The shorter table prints one title twice, if one line has an extra space.** No figure is wrong.

- Input: type `English 9` for fall and `English  9`, with two spaces, for spring, each an A for 0.5. Tick "Shorter table". A no-break space does the same.
- Right answer: "English 9", since README.md says that a row names each of its titles once.
- What it did: it printed "English 9 / English 9".

### Gaps for the owner to decide

I saw each of these. The first four are limits that README.md already gave, and the owner has settled those that say so.

- **Repeats that the titles hide earn credit twice, in a report that can be finished.** Among them are "US History" with "APUSH", "Biology I" with "Biology 10", "Algebra I" with "MA 201 Algebra I", and "ENG101" with "ENG101 Composition". So are "English 10" with "English Ten", and "Physical Education" with "Physical Ed". A fall D and a spring retake with one plain title are joined for 1 credit, as are two terms of "Psych" (both settled).
- **Removing a part can leave the others short of credit.** Join a third (B) and two halves (A, then C) as parts, in that order, and remove the third. The halves earn 2/3 and 3.500, where they should have 1 and 3.000. The report is ready to finish, and nothing says to reopen the course.
- **A pasted row that lacks its grade can come in as a pass.** On a scale of 1 to 4, "Spanish 3 0.5" is added as "Spanish", with a B.
- **An open form can be saved into another report with the same student's name** (settled). Her Biology replaced the other report's Chemistry.
- **A pasted pass-or-fail course that was failed moves the average.** "Study Skills (P/F)", with an F, comes in as Regular, and is averaged as 0.0 until its level is corrected by hand. A paste can't set that level.
- **Under "Credit only", an F at the sending school stays in the average after a retake elsewhere.** An F here and an A there give 0.000, while the report says "Only the highest grade in a repeated course is averaged."
- **Two parts that come to more than one credit are reported as a retake.** For a fall half and two trimesters that he called "Two parts of one course", the note says "What was taken again earns credit only once".
- **One answer can erase "All 4 with this title are different".** Calling two of four years of Band a repeat brings back the three questions about the others. They do block finishing.
- **A form that's left open undoes another tab's correction.** Open a line in two tabs, change its C to an A in one, and then save a new title in the other. It's a C again, and nothing says so.

## 2027-01-08, second review, of aa6522d

The code is the same as in the review above, so its bugs and gaps still stand, and aren't given again. I read the rules and the views, and drove the built page in Chromium. I found nothing wrong in these:

- **Printing to PDF:** page breaks on Letter and A4, a six-page report with a statement of over a page, dark mode, and printing with a dialog open.
- **Editing at random:** about 6,400 clicks and entries in two tabs, over every step and with Undo and Redo. Nothing panicked, and at each check both tabs' reports matched a freshly loaded one.
- **Saving:** full storage, which the page warns of, a file opened twice or with a byte order mark, an odd student's name, and the finishing date in far time zones.
- **Extremes:** some 20 odd marks and credits, 2,000 credits with an average that lies on a rounding tie, and 384 open questions, which open in under three seconds.

### Bugs

Each is at one school with letters and 1 for a full-year course, under the default policy, unless it says otherwise.

**1. A repeat isn't asked about if each title has one word that the other lacks.**

- Input: "Biology (P)" for all of 2023–24 (D, 1), and "Biology Summer School" for all of 2024–25 (B, 1). "(P)" is a common mark of a college-prep course. It's the same for "Algebra I Regular" with "Algebra I CR", "Algebra I (P)" with "Algebra I Repeated", and "Geometry Regents" with "Geometry Accelerated".
- Right answer: a question that blocks finishing, and as a repeat, 1 credit and 3.000. Either Biology title is asked about beside a plain "Biology". These titles aren't unrelated, and no limit under "Reading titles" says that an ordinary word on each side hides a repeat. Two schools that each add their own label are the usual case for a transfer.
- What it did: it asked nothing, and finished with 2 credits and 2.000.

**2. A first half that's taken twice earns credit twice, unasked, if its "A" is followed by "(P)".**

- Input: "Algebra 1A (P)" in fall 2023–24 (D, 0.5), and again in spring (B, 0.5). It's the same with two of "Biology A (P)", "Algebra 1A [P]" or "Algebra 1A-P".
- Right answer: a question that blocks finishing, and as a repeat, 1/2 credit and 3.000. "Algebra 1A" gives just that, and two of "Algebra 1B (P)" are asked about too. Unlike the words in bug 2 above, the letter is one that the page does read as a part.
- What it did: it joined them, and finished with 1 credit and 2.000. The note tells the college that there's "no overlap". Yet the true halves, "Algebra 1A (P)" and "Algebra 1B (P)", aren't joined, and are asked about.

**3. If she retakes the first and last trimesters, every choice that's offered is wrong.**

- Input: at a school with trimesters, for 0.33 each, "Chemistry A" (F), "Chemistry B" (B) and "Chemistry C" (F) in the three terms of 2023–24. Then "Chemistry A" (A) in Trimester 1 of 2024–25, and "Chemistry C" (A) in Trimester 3. Answer "Two parts of one course" to the top question.
- Right answer: 1 credit and 3.667. README.md says that a repeat of part of a course replaces only that part.
- What it did: it joined the two retakes unasked, and offered only "Repeat of the beginning", "Repeat of the end" and "Different courses". Either repeat finishes with 2/3 credit and 2.667. An F that she made up is still averaged, and the B that she never repeated is "left out of the average". He gets the right figures only if he first reopens the two retakes, and nothing tells him to.

**4. If a trimester school's full-year course is 0.99, then 0.33 isn't a third of it.**

- Input: a school with trimesters, and 0.99 as its credit for a full-year course, which is what its three terms add up to. "Chemistry" is a B for 0.33 in each term of 2023–24.
- Right answer: 1/3 for each line, joined unasked for 1 credit, since 0.33 is exactly a third of 0.99. It would also do to refuse 0.99.
- What it did: it made each line 100/297, showed 1 1/99 credits, and asked about a repeat. After "Two parts of one course", the finished report has Trimester 2 earning 97/297, and tells the college that something "was taken again".

### Gaps for the owner to decide

I saw each of these.

- **A pasted row that lacks its grade can take one from its title, on a letter scale too.** "Geometry A 0.5" is read as "Geometry" with an A, "AP Physics C 1.0" as a C, and "Algebra I 0.5" as in progress. None needs a tick. README.md warns only of misread numbers, and a course that's under way often has no grade printed.
- **An old Incomplete counts as in progress.** The common scales read "I" that way. With an I in Algebra I from 2023–24, at a school that she has left, the finished report has 1 credit in progress, and Math is "On track".
- **A withdrawal takes a grade's room, though a Pass doesn't.** Join a W for a third and then two halves (A, then C) as parts. The report finishes with 2/3 credit and 3.500, though she passed two halves that make 1 credit and 3.000.
- **More titles that hide a repeat.** "Geometry" doesn't look like "Geometry (2nd Attempt)" or "Geometry Take 2", nor "US History" like "United States History Since 1877". "Re-take" isn't read as "retake". "AP Macroeconomics" isn't known as a one-term subject, as "Economics" is, so a fall D and a spring B are joined for 1 credit.
