# Notes

## Open questions
None.

## Rules that must always hold
1. My edition asks for all the work: every requirement that my lecturer marked is covered by a passage.
2. A requirement's dates and quantities reach me with the same values, and so does a word such as "unless". None is lost, changed or made up, even if it's written as "a page" or "both".
3. My edition never changes which way a limit points, which part I'm to answer, or a quantity's unit.
4. I never meet a listed difficult term before its explanation, whatever its regular ending, its hyphens, its accents, its final full stop or its short form in brackets.
5. I only get an edition that my lecturer approved, and only while the assignment is still the one that they approved it for.
6. An explanation is tucked away only if I marked its word as known, and I can still open it. Nothing else is ever tucked away.
7. Nobody else sees or changes the words that I know.
8. A sign-off only ever counts for the exact wording that my lecturer signed.
9. No sign-off lets a date, a number or a part be changed, lost or made up, or a unit be changed or lost.
10. When I ask for one requirement, I get every passage that my edition links to it, word for word, and no other passage.
11. When I don't ask for one, I get the whole edition, just as it was approved.
12. Wrapping a sentence, or putting its words in bold, never costs me a limit or a part.
13. My deadline keeps its month and its direction, even when it's written in words or cut short.
14. No date or quantity leaves my assignment's title without my lecturer being told.

Rules 4 to 7 hold when I ask for one requirement too. Rules 2 to 4, 9 and 12 to 14 hold as far as the version of the service that approved the edition could tell. For a doubtful limit, rule 3 rests on the lecturer. So do rules 2 and 3 for what a sign-off accepts, which is listed below.

## Other rules

### Publishing
- There are no courses. Anyone who can reach the service may join as a student, and every member may read every published edition, so nobody has to disclose a disability to get one. Run it inside the college's network if assignments are confidential.
- Marking known words has no rate limit. The audit log shows which members mark or unmark words, but not the words.
- Only the lecturer who set an assignment approves its edition.
- An assignment with no marked requirements can't be published.
- Changing the original's title, text or requirements withdraws its edition at once. So does listing a term that the edition uses without explaining. Other edits leave it up until the next approval, so long as it explains each listed term that it uses.
- An edition stays up when a newer version of the service would hold it back, since students may be working from it. Editions aren't reviewed at startup.
- A requirement quotes the original's title or its text, and never runs from one into the other. It can't cut a word or a value short, or leave off its "at least" or "or fewer", even if the original has the shorter value somewhere else. If the original stops saying it, it stays marked and holds the edition back until the lecturer quotes it afresh or unmarks it.
- A quote may be wrapped in other places than the original, and have other asterisks, underscores or quotation marks, so long as its values read the same. It has to keep a blank line.
- A quote may leave off its "not" or "unless", since that may belong to something else. That's a warning.
- A date, a quantity or a word such as "both" or "must" that stands outside the marked requirements is a warning, even if one of them says the same. That goes for the original's title too, unless the edition's title says it as often. Its place is `original`, and a thing that's in both the title and the text gets one warning. A quote counts at each place where the original has it.
- An invisible right-to-left mark in the title, a passage or an explanation holds an edition back, since it can show 21 as 12.
- A sentence is hard if it has over 20 words, or has 6 or more and a Flesch-Kincaid grade over 9. That's a warning. For this, a line break ends a sentence unless the next line starts in lower case.
- A lecturer's assignments and editions stay when they leave or change role. An admin can withdraw or delete them.

### Comparing
- What isn't known to be the same counts as different. So a fair rewording may be held back, and figures that aren't understood have to be copied.
- A passage's values have to come from the requirements that it's linked to, so an unlinked one can have none. A title's come from the original title. An explanation, with its term's name, can't have a date, a time or a measurement that the original lacks. The original's title only counts for that where a requirement quotes it. Any other new number there is a warning, and so is a value whose limit differs from the original's. A year or "the 9th" by itself is only a warning too, since an explanation may fairly say "a style from 1881" or "the 3rd stage".
- Units convert where that's exact: 90 minutes is an hour and a half, but a month isn't 30 days, and a working day isn't a day. What's counted has to stay too, so 5 sources isn't 5 books. One of a thing keeps its whole name, apart from words such as "short", so 1 essay plan isn't 1 essay.
- "A" or "an" before page, paragraph, sentence, slide or a unit of measure is 1 of it, across a word such as "short", with any limit, and with "and a half". It counts nothing else, nor a rate, as in "300 words a page", nor a word that only describes the next, as in "a page number". "A point" and "a degree of" aren't amounts, though both words are units after a number.
- "A page" in an explanation holds an edition back unless the original has it too, as "1 page" and "a week" do. "A paragraph", "a sentence" and "a slide" are only warnings there.
- A word before a unit of measure belongs to it, unless it's one such as "full" or "extra", so 5 teaching weeks isn't 5 weeks or 35 days. Capitals count where they make another unit, as in mM and mm, and so does any currency.
- "Two to three thousand" starts at 2,000. The first number takes the second's scale unless that would make it the larger.
- A season, a time zone, "the end of term", "the following day" and "every other week" are values too. "Fall" is autumn, and "following" is "next".
- The whole unit belongs to a quantity, with any "square" or "cubic", and any unit of measure after "/" or "per". Areas, volumes and what follows "per" don't convert. A page or a person isn't a unit of measure, and a rate such as "per day" is a value of its own.
- A unit's symbol that follows another is part of the unit, as in 5 N m, and a space matches a "·" there. So do the hyphen and the full stop in N-m and N.m. An ordinary word such as "in" or "a" isn't a symbol there. Only the first symbol converts.
- A limit stays with its value. "At least 5" is "5 or more" but not "more than 5", and "before 3 May" isn't "by 3 May".
- A limit after a quantity counts as one before it does, whatever is counted: "10 slides or fewer" and "10 slides maximum" are "at most 10 slides". An "or more" or the like that has no clear value, as in "grade B or above", still has to stay.
- "Min.", "max." and "approx." are limits too. A word that only may be one, such as "nearly", "tops", "c." or "starting", is an `unread_limit` warning if it's beside a value or a grade in just one of a requirement and its passages. So is "early" or "late" after a value, and what a quantity is "per" or "for each". None of these holds an edition back, since they have other uses, as in "the week starting 3 May".
- For a date, a time or a year X, "since X", "from X", "X onwards", "X or later" and "on or after X" are one limit, which isn't "after X". "X or earlier" is "by X", even after "from". A "from" that starts a range is no limit. "Week 3", "tomorrow", "next Monday", "the weekend" and "the end of term" are times too, and take a limit or make a range just as "3 May" does.
- "Early", "mid", "late", "next", "last" and the "second" of "the second Monday" stay with their own time. "Early March" is "the start of March", and "late March" is "the end of March". A passage may name that month or day again by itself.
- A length of time can't change sides, as from "2 days before" to "2 days after" or "2 days later", even with a sign-off. That's a `lost` of its own. "2 days early" against "2 days late" is only an `unread_limit` warning.
- A part that's named by a letter, a Roman numeral or a bracketed letter has to stay, as "Section 3" does, and so does a grade's letter. Part II is part 2, and 2(a) is 2a. Only names made of I, V and X are numerals.
- Two values that change places within one requirement or passage are a warning, since that may be a fair reordering.
- A date that could be read either way, such as 03/04/2027, matches only the same figures.
- A usual short month or weekday counts as its full name does, with or without a full stop. A date with a named month is the same with slashes or hyphens. A year of two figures has no century, so 03-Nov-27 isn't 3 November 2027.
- A date keeps the parts that it was written with. The right weekday may be added to, or dropped from, a date with a year. 05:00 is in the morning, 5:00 is unclear, and midnight matches only midnight.
- Losing or adding a word like "unless", "not", "only", "may", "before" or "after" holds an edition back, and so does losing "if". Close synonyms match. Adding "if", or a change to "must", "should", "or", "each" or "by", is a warning.
- Losing "both" holds an edition back, wherever it stands, and adding it is a warning. Losing or adding "all" is a warning. Each matches only itself, so neither matches "each" or "two".
- If a requirement has a value, a "both", a "not" or an "unless" more often than all its passages together, and they have it at least once, that's a `said_less` warning. Each such thing gets one, with its first wording in the requirement. A value is counted along with its limit.
- Pairs of asterisks, underscores or quotation marks make no difference, and a finding's `words` leave them out. Texts are shown as typed.
- A single line break is a space within a value or a range, and between a value and its limit or label. A blank line separates, and so do the items of a list and lines that are each complete, such as "Due 3 May" and "2000 words".

### Signing off
- Only its lecturer signs off a requirement, or takes that back. Signing needs the current revision, a reason and a linked passage, and signing again replaces the reason. Each makes a new revision, even if there was nothing to take back.
- A sign-off accepts a `lost` at its requirement, or a `made_up` at a passage whose requirements are all signed off, and only these:
  - "Not", "unless", "if", "only", "may" or "both", a "before" or "after" with no value, and their synonyms.
  - A limit that's dropped or added, where the other wording has that same value with none. If the value loses one limit and gains another, that's a replacement, even if it's also there with none.
  - A limit that's replaced by its exact opposite on the same value, where a "not" is lost from that requirement or made up in that passage. The pairs are "at most" and "more than", "at least" and "fewer than", "by" and "after", and "from" and "before".
  - A bare number whose passage adds what it counts or measures, with the same limit, unless one of that passage's requirements has that quantity already. The number goes by how it's written, so "four" may become "4 hours", and "60" can't become "1 minute". One bare number can't become two quantities, nor two become one. A number that names a year or a part, as in "in 2015" or "Act 2", isn't bare.
- A sign-off doesn't accept a value that's said once more, or once less, without its limit. So "Cite at least 5 sources" can't become "Use at least 5 sources. List the 5 sources", though "List them" will do.
- A bare number can't gain what it counts and change its limit too. So "groups of up to four" can become "up to 4 people", but not "Do not have more than 4 people".
- For a sign-off, "by" before a date or a time is a limit, and so are its synonyms, such as "due" and "or earlier". The "before" in "before next Monday" or "before the end of term" has a value, and so does such an "after".
- Everything else still holds the edition back, including anything in the title, an explanation or an unlinked passage. A sign-off changes no warning, and students see nothing of it.
- `can_sign_off` is false for what's lost from a requirement that has no passage, since that can't be signed.
- A sign-off ends for good when its quote changes or is unmarked, or when its passages change in text, links, number or order among themselves. Unmarking another requirement of the same passage changes its links. Listing the same links in another order doesn't.
- An edition stays up when a draft's edit ends a sign-off. Taking a sign-off back withdraws the edition just if it would have been held back without a sign-off of that requirement, even one that has since ended.

### Terms
- Each assignment has its own terms. Case, hyphens, accents, a final full stop and regular endings don't hide one, whether the list or the text has them. Other spellings have to be listed as its `forms`. A listed plural finds its singular, unless that's listed too. No other ending is taken off, so "formatting" doesn't find "format", nor "setting" every "set".
- A term or a form that ends in a space and then words in round or square brackets is also found by either part alone. "O(n)" has no parts.
- A spelling that's listed stands only for its own term, as with "co-author" and "coauthor", "résumé" and "resume", or "SD" and "standard deviation (SD)". One that isn't, and that fits several terms, stands for each. So does "art." at the end of a sentence, if "art" and "art." are both listed. A term inside a longer one still counts, so a listed "SD" is explained before "standard deviation (SD)" is.
- Listing a term again adds to its forms, and keeps its explanation unless a new one is sent.
- A term is explained once, as it was listed, just before its first use, and after any terms in its explanation. An unused term is left out, and explanations that need each other hold the edition back.
- A listed term that's found neither in the original, with its title, nor in the preview is a `term_not_found` warning.
- A title can't use a listed term, since nothing comes before it. The draft can give a plainer title.
- A known word holds for every edition. It has to be the term as it's shown, apart from case, a final 's, and a hyphen in place of a space.

### One requirement at a time
- It has the explanations that its passages need, even those that the whole edition gives at another passage, and those that they need in turn. Each comes once, just before its first use there.
- Explanations are worded as they were approved, and stay if their terms are unlisted. A form that's listed after the approval counts too, because of rule 4, so it can bring in one of the edition's explanations.
- An edition that was approved before this view existed has no record of its terms' forms. Once such a term is unlisted, its explanation goes only with the passage that it stands before, and with those that use its name.
- A whole number is figures, with or without a minus sign. So `01` is 1, and `-1` or one of any length gets 404. An empty or repeated `requirement` gets 400, as `1.0` does, whether or not the edition is published.

### Limits
- In characters: a title 120, an original 30,000, a quote 1,000, a passage, an explanation or a sign-off's reason 500, and a term 60, in up to 6 words.
- An assignment has up to 100 requirements, 200 passages and 100 terms. A passage has up to 5 links, and a term 5 forms.
- A lecturer has up to 1,000 assignments, and a member 2,000 known words, each of at most 256 bytes as it's listed.
