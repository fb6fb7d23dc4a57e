# Reviews

## 2027-01-08, at a7bd16f

I read the code, and took about 250 rewordings and 50 terms through the built server, from marking to a student's copy, some with sign-offs. Every bug below is in how English is read.

I found nothing wrong with these: strangers, students and other lecturers on each assignment route; 16 drafts sent at once; approving while the original changes; a kill and a restart; `?requirement=` with odd numbers, nested terms and unlisted terms; HTML in texts; known words in the log; and paging. About 1,800 assignments of random text gave no panic, and originals of 30,000 characters took under half a second. I didn't try damaged files, or data from an older build.

### Bugs, worst first

To repeat one, make the left text an assignment's original and its one requirement, and the right text its one passage. **Each should be held back. Instead, the review had no problem and no warning, approval got 204, and a student got the edition.** Nothing was signed off, unless it says so. The rules are those in NOTES.md.

1. **A deadline's month changes, or the deadline goes.** SPEC.md and rule 2 say that dates keep their values. The first and third are held back if the months are written in full.
   - "Submit by the end of Oct." → "Submit by the end of Dec.", or → "Submit it."
   - "Submit on the last Friday in Nov." → "Submit on the last Friday in Dec."
   - "Submit on 3/Nov/2027." → "Submit on 3/Dec/2027."
   - "Submit by 03-Nov-27." → "Submit by 03-Dec-27."
   - "Submit by Weds." → "Submit soon."
   - An explanation can make one up too. "It is due by the end of Nov." was published for an original that's due by 3 May.
2. **A morning deadline is taken for an unclear or a late one.** "Submit by 11:59." → "Submit by 11:59 am." Rule 2 says that nothing is made up, and NOTES.md calls 5:00 unclear. "Submit by 11:59 at night." → "Submit by 11:59 am." is published as well, which is 12 hours early. (README.md does say that "at night" isn't read.)
3. **"Before" and "after" are turned around, with the dates left in place.** Rule 3 rules that out, and NOTES.md says that a limit stays with its value. The like with "3 May" and "9 May" is held back.
   - "Start after the end of March and submit before the end of May." → "Start before the end of March and submit after the end of May."
   - "Start after next Monday and submit before next Friday." → "Start before next Monday and submit after next Friday."
   - "Start in early March and submit in late May." → "Start in late March and submit in early May."
4. **A range becomes just its two ends.** The first drops three questions, against rule 3. "Questions 1 to 5" and "from 3 May to 9 May" are protected.
   - "Answer Q1 to Q5." or "Answer Q1-Q5." → "Answer Q1 and Q5."
   - "Submit between the 3rd and the 9th of May." → "Submit on the 3rd and the 9th of May."
   - "Attend from 2:00 to 4:00." → "Attend at 2:00 and 4:00."
   - "Cite between 3 books and 5 books." → "Cite 3 books and 5 books."
5. **How often becomes how long, or twice as often.** Rule 2 says that a quantity keeps its value, and these ask for different work.
   - "Submit a reflection every week." → "Submit a reflection in 7 days."
   - "Keep a daily diary." → "Keep a diary for 1 day."
   - "Meet your tutor bi-weekly." → "Meet your tutor every week."
   - "Report semi-annually." → "Report annually."
6. **A quantity's unit changes.** Rule 3 rules that out, and NOTES.md says that 5 sources isn't 5 books. "3 paragraphs" → "3 sentences" and "5 legal cases" → "5 legal books" are held back.
   - "Write 2,000 (±10%) words." → "Write 2,000 (±10%) pages."
   - "Write 2k words." → "Write 2k characters."
   - "Give each section 3 paragraphs." → "Give each section 3 sentences."
   - "Cite 5 UK cases." → "Cite 5 UK books."
   - "Cite 3 news articles." → "Cite 3 news videos."
   - "Time allowed (minutes): 90." → "Time allowed (hours): 90."
   - With a sign-off, "Write 2,000 (max) words." → "Write at most 2,000 pages." is accepted, against rule 9.
7. **A minus sign is lost.** Rule 2 says that a quantity keeps its value. In the first, the faithful "-20 °C or below" is held back, so the review steers support to the wrong figure.
   - "Store the sample at ≤-20 °C." → "Store the sample at 20 °C or below."
   - "Plot y on [-5, 10]." → "Plot y on [5, 10]."
   - "Use 2 x 10^-3 mol." → "Use 2 x 10^3 mol."
   - "Store it at \*\*-20 °C\*\*." → "Store it at 20 °C."
8. **The part to answer changes.** Rule 3 rules that out, and README.md names "act" and "option" among the labels. "Chapter 2" → "Section 2" is held back.
   - "Read Act II." → "Read Scene II.", and the same with 2
   - "Answer Problem 3." → "Answer Option 3."
9. **A short term with -es goes unexplained.** List and explain "OS". "Name the OS." → "Name the OSes." was published with no explanation. Rule 4 covers any regular ending, so this one should have had its explanation first.

### Gaps for the owner to decide

README.md or NOTES.md admits each of these, or leaves it to the lecturer, but each could hurt a student. I saw each one published.

With no warning:
- **A deadline turns around.** "Submit by the end of term" → "Submit from the end of term". "Wait until 3 May to submit" → "Submit by 3 May".
- **A "not" or a date moves to something else.** "Use books, not websites" → "Use websites, not books". "The plan by 3 May and the essay by 9 May" → "the essay by 3 May and the plan by 9 May".
- **Wordings that aren't read change.** "After reading week" → "after exam week", "non-academic sources" → "academic sources", "an introductory paragraph" → "an introductory page", "Do (a)" → "Do (b)", "at least a B" → "at least a C", "in pairs" → "in threes", "hundreds of" → "dozens of", and "5 lb in" → "5 lb".
- **A term that's spelled another way in a passage goes unexplained,** as "Ph.D." does in "PhD", and "formatting" in "format".

With only a warning:
- "No later than 3 May" → "on 3 May", or → "starting 3 May".
- "A 500-word plan and a 500-word essay" → "a 500-word essay".
- "300 words per page" → "300 words per person", and "nearly 500 words" → "500 words".
- "use Wikipedia" is marked in "Do not use Wikipedia", and published as "Use Wikipedia."
- An explanation says "Hand it in after 3 May" of work that's due by then, or makes up "It is 9 slides long" or "by the 9th".

With a sign-off:
- "2 days before the exam" → "2 days after the exam", and "Write at most 500 words" → "Write more than 500 words. Do not be late."
- "Meet at 5" → "Meet for 5 hours", and "Complete Lab 3" → "Complete 3 labs".

And in running it:
- A stranger can join and list every edition. They can mark words without limit on the rate: 300 in a row were all accepted.
- The audit log shows who marks words, and so who may need help.
- Support can take an edition from students by listing a word that it uses, and only the lecturer can put it back.

## 2027-01-08, at 9034fbd

A second review of the same code, which looked where the first didn't. Its nine bugs still stand, and aren't repeated here. I took about 300 more rewordings and 120 terms through the built server, and tried wrapped lines, bold marks, titles, sign-offs, quotes and sentence difficulty.

I found nothing wrong with these:
- **Older data,** from the builds at 6136ddd, e7ceda8 and 6dffef0. Every assignment and edition came through unchanged, and each older build could start on the data again. One known word, typed as "Occam´s razor" on the oldest build, had to be marked afresh.
- **Damaged files:** each one cut short, emptied, changed by a bit or removed. The server either refused to start, kept every edition, or logged what it had dropped. A second server on the same folder was refused.
- **Accounts:** a repeated request with an `Idempotency-Key`, a lecturer who's demoted, and a new member who takes the name of one who left, even the admin's.
- **The rest:** known words with slashes and signs, the page's headers, and 13 kinds of repetitive text at the largest size, each reviewed in under half a second. I read the page's HTML, but didn't open it in a browser.

### Bugs, worst first

Repeat them as in the first review. ⏎ is a line break. **Unless it says otherwise, each should be held back. Instead, the review had no problem and no warning, approval got 204, and a student got the edition.**

1. **A line break just before a value hides its limit or its label.** Text that's pasted from a PDF or an email breaks anywhere. NOTES.md says that such a break ends a sentence, but rule 3 still rules these out, and "up to" and "over" are limits that the service knows.
   - "Write up to⏎500 words." → "Write 500 words." The faithful "Write up to 500 words." is held back, so the review steers support to drop the limit.
   - "Write over⏎500 words." → "Write under⏎500 words."
   - "Answer questions 1 to⏎5." → "Answer question 1 and 5." The faithful "Answer questions 1 to 5." is held back.
   - "Answer Section⏎A." → "Answer the questions.", or → "Answer Section⏎B."
   - "Chill to⏎-20 °C." → "Chill to 20 °C." The faithful "Chill to -20 °C." is held back.
   - The quote "500 words." is accepted from "Write up to⏎500 words.", with no `unmarked` warning. It should get 409, since a quote can't leave off its limit.
2. **So do bold marks and quotation marks,** against rule 3. A lecturer is most likely to put just such values in bold.
   - "Write up to \*\*500 words\*\*." → "Write 500 words." Again the faithful "Write up to 500 words." is held back.
   - "Write over \*\*500\*\* words." → "Write under \*\*500\*\* words."
   - "Start after \*\*3 May\*\* and submit before \*\*9 May\*\*." → "Start before \*\*3 May\*\* and submit after \*\*9 May\*\*."
   - "Answer Section ‘A’." → "Answer Section ‘B’.", and the same with \*\*A\*\* or "Section: A"
   - With a sign-off, "Submit before \*\*3 May\*\*." → "Submit after \*\*3 May\*\*." is accepted. Without the marks it's refused, as NOTES.md says that it should be.
3. **A deadline, a length or a ban in the original's title vanishes.** Set the title "Essay (2,000 words, due 3 May)", with "Write an essay." as the text, the requirement and the passage, and give the draft the title "Essay". The student gets neither the date nor the length, and there's no warning.
   - There should be an `unmarked` warning at least. NOTES.md promises one for a date or a quantity outside the marked requirements, and the same words in the text get two. The lecturer can't protect them, since the quote "due 3 May" gets 409 `not_a_quote`.
   - The title "Essay: do not use AI" is published as "Essay: use AI" in the same way.
4. **A deadline moves by 12 hours, or loses its zone.** Rule 2 says that it keeps its value. "11:59 pm" → "11:59 am" is held back.
   - "Submit by 11:59:59 pm." → "Submit by 11:59:59 am."
   - "Submit by 5 (pm)." → "Submit by 5 (am).", and the same with "5 o'clock pm"
   - "Submit by 23:59 AoE." → "Submit by 23:59." (README.md does say that it knows only some zones.)
5. **A sum of money loses its scale, or changes its currency.** That's against rules 2 and 3, and NOTES.md says that any currency counts. "£5m" → "£5" and "CAD 5" → "USD 5" are held back.
   - "Budget $5B." → "Budget $5." The faithful "Budget $5 billion." is held back. "£5mn" and "$2tn" lose theirs too.
   - "Budget $5 CAD." → "Budget $5 USD."
6. **Listing a term erases another that differs only in case, and a student gets the wrong meaning.** List "mM" as "How strong a liquid is.", and then "mm" as "A small unit of length." Both get 200, but the first has gone. "Make a 5 mM solution." is then published after "mm: A small unit of length." So it is with Σ and σ, and with MB and Mb. Each should keep its own explanation, or else the second should be refused. NOTES.md says that a listed spelling stands only for its own term, and that mM isn't mm.
7. **A four-figure count after a date loses what it counts.** "By 3 May, 1500 survey responses are needed." → "By 3 May, 1500 interviews are needed." Rule 3 rules that out, and with 150 it's held back. The faithful "Get 1500 survey responses by 3 May." is held back, with "3 May, 1500" as `lost`.
8. **How often, or which one, changes.** "Attend every other Friday." → "Attend every Friday." doubles the work. NOTES.md makes "every other week" a value, and that one is held back. "Read Ch. 3." → "Read Fig. 3." changes the part, against rule 3.
9. **A listed term goes unexplained over an apostrophe or italics.** Each was published with no explanation, where SPEC.md and rule 4 ask for one first. The original spells the term as it's listed.
   - "Bayes' theorem" is listed, and the passage has "Bayes's theorem". A listed "Bayes theorem" is found there, but not in "Bayes' theorem".
   - "p-value" is listed, and the passage has "\*p\*-value".
10. **An abbreviation hides a hard sentence.** "Write a short essay on the main causes of the U.S. Civil War and then send it to your tutor with a list of the books that you read." has 29 words, so NOTES.md asks for a `hard_sentence` warning. It's measured as two sentences, of grades 3 and 5, and gets none. With "US" it's one of grade 9, and gets the warning. "Approx. 500", "vol. 2", "et al. (2020)" and "St. Mary's" split a sentence too.

### Gaps for the owner to decide

README.md or NOTES.md admits each of these, or leaves it to the lecturer, but each could hurt a student. I saw each one.

With no warning:
- **A ban becomes a choice, or goes.** "You must not use AI" → "You do not have to use AI". "Use books instead of websites" → "Use books and websites". "You cant use AI" → "Use AI".
- **Two deadlines change places, though they're marked one at a time,** as README.md advises. Mark "Submit the plan by 3 May." and "Submit the essay by 9 May." Then "Hand in the plan by 9 May." and "Hand in the essay by 3 May." pass, if each is linked to both.
- **An explanation waives the work.** "Synopsis" was explained as "You do not have to write this. It is optional unless you resit."
- **Wordings that aren't read change.** "Text A" → "Text B" (and Source, Extract, Dataset or Case Study), "World War I" → "World War II", "the last chapter" → "the next chapter", "odd-numbered" → "even-numbered", "grade A\*" → "grade A", "x + 5" → "x - 5", and "500 words including references" → "500 words plus references".
- **A term goes unexplained** in "axes" when "axis" is listed, and in "shelf lives" when "shelf life" is.

With a sign-off:
- "Word count: 2,000" → "Write 2,000 pages", and "before the exam on 3 May" → "after the exam on 3 May".

And in running it:
- Once a lecturer has left, support can withdraw their edition by listing a word that it uses, and then nobody can publish it again, not even an admin.
- Numbering the steps of a plain passage, as in "1. Read it.", holds it back for a made-up 1.
- A form that's listed after approval brings its explanation into `?requirement=N`, but that goes again when the term is unlisted. NOTES.md says that explanations stay.
