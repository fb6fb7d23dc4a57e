# Reviews

## 2027-01-08, at a7bd16f

I read the code, and took about 250 rewordings and 50 terms through the built server, from marking to a student's copy, some with sign-offs. Every bug below is in how English is read.

I found nothing wrong with these: strangers, students and other lecturers on each assignment route; 16 drafts sent at once; approving while the original changes; a kill and a restart; `?requirement=` with odd numbers, nested terms and unlisted terms; HTML in texts; known words in the log; and paging. About 1,800 assignments of random text gave no panic, and originals of 30,000 characters took under half a second. I didn't try damaged files, or data from an older build.

### Bugs, worst first

To repeat one, make the left text an assignment's original and its one requirement, and the right text its one passage. **Each should be held back. Instead, the review had no problem and no warning, approval got 204, and a student got the edition.** Nothing was signed off, unless it says so. The rules are those in NOTES.md.

1. **A deadline's month changes, or the deadline goes.** SPEC.md and rule 2 say that dates keep their values. The first and third are held back if the months are written in full.
   - "Submit by the end of Oct." → "Submit by the end of Dec.", or → "Submit it."
   - "Submit on the last Friday in Nov." → "Submit on the last Friday in Dec."
   - "Submit on 3/Nov/2027." → "Submit on 3/Dec/2027."
   - "Submit by 03-Nov-27." → "Submit by 03-Dec-27."
   - "Submit by Weds." → "Submit soon."
   - An explanation can make one up too. "It is due by the end of Nov." was published for an original that's due by 3 May.
2. **A morning deadline is taken for an unclear or a late one.** "Submit by 11:59." → "Submit by 11:59 am." Rule 2 says that nothing is made up, and NOTES.md calls 5:00 unclear. "Submit by 11:59 at night." → "Submit by 11:59 am." is published as well, which is 12 hours early. (README.md does say that "at night" isn't read.)
3. **"Before" and "after" are turned around, with the dates left in place.** Rule 3 rules that out, and NOTES.md says that a limit stays with its value. The like with "3 May" and "9 May" is held back.
   - "Start after the end of March and submit before the end of May." → "Start before the end of March and submit after the end of May."
   - "Start after next Monday and submit before next Friday." → "Start before next Monday and submit after next Friday."
   - "Start in early March and submit in late May." → "Start in late March and submit in early May."
4. **A range becomes just its two ends.** The first drops three questions, against rule 3. "Questions 1 to 5" and "from 3 May to 9 May" are protected.
   - "Answer Q1 to Q5." or "Answer Q1-Q5." → "Answer Q1 and Q5."
   - "Submit between the 3rd and the 9th of May." → "Submit on the 3rd and the 9th of May."
   - "Attend from 2:00 to 4:00." → "Attend at 2:00 and 4:00."
   - "Cite between 3 books and 5 books." → "Cite 3 books and 5 books."
5. **How often becomes how long, or twice as often.** Rule 2 says that a quantity keeps its value, and these ask for different work.
   - "Submit a reflection every week." → "Submit a reflection in 7 days."
   - "Keep a daily diary." → "Keep a diary for 1 day."
   - "Meet your tutor bi-weekly." → "Meet your tutor every week."
   - "Report semi-annually." → "Report annually."
6. **A quantity's unit changes.** Rule 3 rules that out, and NOTES.md says that 5 sources isn't 5 books. "3 paragraphs" → "3 sentences" and "5 legal cases" → "5 legal books" are held back.
   - "Write 2,000 (±10%) words." → "Write 2,000 (±10%) pages."
   - "Write 2k words." → "Write 2k characters."
   - "Give each section 3 paragraphs." → "Give each section 3 sentences."
   - "Cite 5 UK cases." → "Cite 5 UK books."
   - "Cite 3 news articles." → "Cite 3 news videos."
   - "Time allowed (minutes): 90." → "Time allowed (hours): 90."
   - With a sign-off, "Write 2,000 (max) words." → "Write at most 2,000 pages." is accepted, against rule 9.
7. **A minus sign is lost.** Rule 2 says that a quantity keeps its value. In the first, the faithful "-20 °C or below" is held back, so the review steers support to the wrong figure.
   - "Store the sample at ≤-20 °C." → "Store the sample at 20 °C or below."
   - "Plot y on [-5, 10]." → "Plot y on [5, 10]."
   - "Use 2 x 10^-3 mol." → "Use 2 x 10^3 mol."
   - "Store it at \*\*-20 °C\*\*." → "Store it at 20 °C."
8. **The part to answer changes.** Rule 3 rules that out, and README.md names "act" and "option" among the labels. "Chapter 2" → "Section 2" is held back.
   - "Read Act II." → "Read Scene II.", and the same with 2
   - "Answer Problem 3." → "Answer Option 3."
9. **A short term with -es goes unexplained.** List and explain "OS". "Name the OS." → "Name the OSes." was published with no explanation. Rule 4 covers any regular ending, so this one should have had its explanation first.

### Gaps for the owner to decide

README.md or NOTES.md admits each of these, or leaves it to the lecturer, but each could hurt a student. I saw each one published.

With no warning:
- **A deadline turns around.** "Submit by the end of term" → "Submit from the end of term". "Wait until 3 May to submit" → "Submit by 3 May".
- **A "not" or a date moves to something else.** "Use books, not websites" → "Use websites, not books". "The plan by 3 May and the essay by 9 May" → "the essay by 3 May and the plan by 9 May".
- **Wordings that aren't read change.** "After reading week" → "after exam week", "non-academic sources" → "academic sources", "an introductory paragraph" → "an introductory page", "Do (a)" → "Do (b)", "at least a B" → "at least a C", "in pairs" → "in threes", "hundreds of" → "dozens of", and "5 lb in" → "5 lb".
- **A term that's spelled another way in a passage goes unexplained,** as "Ph.D." does in "PhD", and "formatting" in "format".

With only a warning:
- "No later than 3 May" → "on 3 May", or → "starting 3 May".
- "A 500-word plan and a 500-word essay" → "a 500-word essay".
- "300 words per page" → "300 words per person", and "nearly 500 words" → "500 words".
- "use Wikipedia" is marked in "Do not use Wikipedia", and published as "Use Wikipedia."
- An explanation says "Hand it in after 3 May" of work that's due by then, or makes up "It is 9 slides long" or "by the 9th".

With a sign-off:
- "2 days before the exam" → "2 days after the exam", and "Write at most 500 words" → "Write more than 500 words. Do not be late."
- "Meet at 5" → "Meet for 5 hours", and "Complete Lab 3" → "Complete 3 labs".

And in running it:
- A stranger can join and list every edition. They can mark words without limit on the rate: 300 in a row were all accepted.
- The audit log shows who marks words, and so who may need help.
- Support can take an edition from students by listing a word that it uses, and only the lecturer can put it back.
