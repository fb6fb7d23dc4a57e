# Notes

## Open questions
None.

## Rules that must always hold
1. My edition asks for all the work: every requirement that my lecturer marked is covered by a passage.
2. A requirement reaches me with the same dates, quantities, units, parts and limits, and with its words such as "unless" and "both". None is lost, changed, turned around or made up, even if it's in words, as "a page" and "the end of March" are, or is cut short, wrapped or put in bold.
3. No date or quantity leaves my assignment's title without my lecturer being told.
4. I never meet a listed difficult term before its explanation, whatever its regular ending, its hyphens, its accents, its final full stop or its short form in brackets.
5. I only get an edition just as my lecturer approved it, and only while the assignment is still the one that they approved it for.
6. An explanation is tucked away only if I marked its word as known, and I can still open it. Nothing else is ever tucked away.
7. Nobody else sees or changes the words that I know.
8. A sign-off only ever counts for the exact wording that my lecturer signed.
9. No sign-off lets a date, a number or a part be changed, lost or made up, or a unit be changed or lost.
10. When I ask for one requirement, I get every passage that my edition links to it, word for word, and no other passage.

Rules 2 to 4 and 9 hold as far as the version of the service that approved the edition could tell, and README.md lists what today's misses. Rule 2 rests on the lecturer for a doubtful limit, and for what a sign-off accepts.

## Other rules

### Publishing
- An assignment with no marked requirements can't be published.
- Changing the original's title, text or requirements withdraws its edition at once. So does listing a term that the edition uses without explaining. Other edits leave it up until the next approval, even one that ends a sign-off, so long as it explains each listed term that it uses.
- A lecturer's assignments and editions stay when they leave or change role.
- A sentence is hard if it has over 20 words, or has 6 or more and a Flesch-Kincaid grade over 9. That's a warning. For this, a line break ends a sentence unless the next line starts in lower case.

### Marking requirements
- A requirement quotes the original's title or its text, and never runs from one into the other. It can't cut a word or a value short, or leave off its "at least" or "or fewer", even if the original has the shorter value somewhere else. If the original stops saying it, it stays marked and holds the edition back until the lecturer quotes it afresh or unmarks it.
- A quote may be wrapped in other places than the original, and have other asterisks, underscores or quotation marks, so long as its values read the same. It has to keep a blank line.
- A date, a quantity or a word such as "not", "unless", "both" or "must" that stands outside the marked requirements is an `unmarked` warning, even if one of them says the same. So a quote may leave off its "not", which may belong to something else. A quote counts at each place where the original has it.
- That goes for the original's title too, unless the edition's title says the thing as often. The warning's place is `original`, and a thing that's in both the title and the text gets one.

### What's compared
- What isn't known to be the same counts as different, so figures that aren't understood have to be copied.
- A passage's values have to come from the requirements that it's linked to, so an unlinked one can have none. A title's come from the original title.
- An explanation, with its term's name, can't have a date, a time or a measurement that the original lacks. The original's title only counts for that where a requirement quotes it. "A page" and "a week" are measurements there, and "a paragraph", "a sentence" and "a slide" aren't.
- Any other new number in an explanation is a warning, even a year or "the 9th", since it may fairly say "a style from 1881". So is a value with a new limit, since "late" may be explained as "after 3 May".
- Losing or adding a word like "unless", "not", "only", "may", "before" or "after" holds an edition back, and so does losing "if" or "both". Close synonyms match. Adding "if" or "both", or a change to "must", "should", "or", "each", "all" or "by", is a warning. "Both" and "all" match only themselves.
- If a requirement has a value, a "both", a "not" or an "unless" more often than all its passages together, and they have it at least once, that's a `said_less` warning. Each such thing gets one, with its first wording in the requirement. A value is counted along with its limit.
- Two values that change places within one requirement or passage are a `reordered` warning, since that may be fair.

### Quantities and units
- Units convert where that's exact: 90 minutes is an hour and a half, but a month isn't 30 days, and a working day isn't a day.
- What's counted has to stay, so 5 sources isn't 5 books. It's looked for in the six words after the number. One of a thing keeps its whole name, apart from words such as "short", so 1 essay plan isn't 1 essay.
- "A" or "an" before page, paragraph, sentence, slide or a unit of measure is 1 of it, with any limit, and with "and a half". Only words such as "short", "full" or "typed" may come between. It counts nothing else, and "a point" and "a degree of" aren't amounts, though both words are units after a number.
- Nor does "a" count in a rate, which touches the quantity before it, as in "300 words a page", or before a noun, as in "a page number". "A page long" and "a page each" are never rates. A noun is any word that isn't known to be something else, such as "on", "long" or one in -ing, -ed, -ly or -s.
- A word before a unit of measure belongs to it, unless it's one such as "full" or "extra", so 5 teaching weeks isn't 5 weeks or 35 days. Capitals count where they make another unit, as in mM and mm, and so does a currency.
- The whole unit belongs to a quantity, with any "square" or "cubic", and any common unit of measure or short abbreviation after "/" or "per". Areas, volumes and what follows "per" don't convert. A page or a person isn't a unit of measure. "Per second" is part of the unit, and another rate over time, such as "per day", is a value of its own.
- A unit may have up to seven symbols, as 5 N m has two, and only the first converts. A space, a "·", and the hyphen and the full stop in N-m and N.m all match, but Nm doesn't. The later ones have to be in src/text/symbols.stet, so "in" isn't one. Nor is "min", or an "A" before a noun, unless a "·" joins it.
- "Two to three thousand" starts at 2,000. The first number takes the second's scale unless that would make it the larger.

### Dates and times
- A date keeps the parts that it was written with. The right weekday may be added or dropped just before a date with a year. A year of two figures has no century, so 03-Nov-27 isn't 3 November 2027.
- A date that could be read either way, such as 03/04/2027, matches only the same figures. One with a named month is the same with slashes or hyphens.
- A usual short month or weekday counts as its full name does, with or without a full stop. "Sun" and "may" only count with a capital, and "sat", "wed" and "mar" with one or after a word such as "by". A number after "Oct." is its day, unless it has one already, or the number counts things after the likes of "the end of Oct."
- 05:00 is in the morning, 5:00 is unclear, and midnight matches only midnight.
- A season, a time zone, "the end of term", "the following day" and "every other week" are values too. "Fall" is autumn, and "following" is "next". src/text/periods.stet has the ones that are known.
- "Early", "mid", "late", "next", "last" and the "second" of "the second Monday" stay with their own time. "Early March" is "the start of March", and "late March" is "the end of March". A passage may name that month or day again by itself.
- A length of time can't change sides, as from "2 days before" to "2 days after" or "2 days later", even with a sign-off. That's a `lost` of its own. "2 days early" against "2 days late" is only an `unread_limit` warning.

### Limits on a value
- A limit stays with its value. "At least 5" is "5 or more" but not "more than 5", and "before 3 May" isn't "by 3 May". "Min.", "max." and "approx." are limits too. src/text/qualifiers.stet and trailing.stet have the wordings.
- A limit after a quantity counts as one before it does, across a description of up to 12 words: "10 slides of text or fewer" is "at most 10 slides". An "or more" or the like that has no clear value, as in "grade B or above" or after a clause, still has to be somewhere in the passages.
- For a date, a time or a year X, "since X", "from X", "X onwards", "X or later" and "on or after X" are one limit, which isn't "after X". "X or earlier" is "by X", even after "from". "From" is no limit where it starts a range, or in "from 2000 students" and "from the 2015 report". A year is four digits.
- "Week 3", "tomorrow", "next Monday", "the weekend" and "the end of term" take a limit or make a range just as "3 May" does. In "before Monday of week 3", the limit is for Monday alone.
- A word that only may be a limit, such as "nearly", "tops", "c." or "starting", is an `unread_limit` warning if it's beside a value or a grade in just one of a requirement and its passages. So is "early" or "late" after a value, and what a quantity is "per" or "for each". These have other uses, as in "the week starting 3 May". src/text/hints.stet lists them.

### Parts
- A part that's named by a letter, a Roman numeral or a bracketed letter has to stay, as "Section 3" does. It counts after a word such as section, part, question, appendix, act, option, plan or grade, and in a list that goes on from one. 2(a) needs no such word. A lone "(a)" only counts after "answer" or "attempt", and a lower-case "a" or "i" never does.
- Part II is part 2, and 2(a) is 2a. Only names made of I, V and X are numerals, up to 39, so C and L are letters. "Part I or II" isn't "Part I or Part II". With no label, 3.10 is the number 3.1.

### Line breaks and marks
- Pairs of asterisks, underscores or quotation marks make no difference, and a finding's `words` leave them out. Texts are shown as typed. A lone mark stays, and so does one between two digits, as in 2\*3. So does the one before an "A" or "I" that starts a title or a sentence, so that the book "A Doll's House" isn't book A.
- A single line break is a space before lower case, within a value or a range, and between a value and a word that may limit or label it. A blank line separates, and so do the items of a list and lines that are each complete, such as "Due 3 May" and "2000 words".
- A limit that follows its own quantity, as in "500 words max", doesn't reach the next line. A number that ends a line takes its noun from the next, as in "Cite 5" and "UK cases", only after a limit or a verb that's listed in src/text/lines.stet.
- A line is an item of a list if it starts with a bullet, or with a dash and a space. One that starts with "5." or "(b)", and goes on, is an item if it's next in order to another such line, or is a "1." under a plural such as "Questions".
- A dash that touches its number is a minus sign. After a line that could be complete, it's a bullet if it counts things, as in "-20 samples", or if the line next to it starts with a dash too.

### Signing off
- Signing again replaces the reason. Signing or taking back makes a new revision, even if there was nothing to take back.
- A sign-off accepts a `lost` at its requirement, or a `made_up` at a passage whose requirements are all signed off, and only these:
  - "Not", "unless", "if", "only", "may" or "both", a "before" or "after" with no value, and their synonyms.
  - A limit that's dropped or added, where the other wording has that same value with none. If the value loses one limit and gains another, that's a replacement, even if it's also there with none.
  - A limit that's replaced by its exact opposite on the same value, where a "not" is lost from that requirement or made up in that passage. The pairs are "at most" and "more than", "at least" and "fewer than", "by" and "after", and "from" and "before".
  - A bare number whose passage adds what it counts or measures, with the same limit, unless one of that passage's requirements has that quantity already. The number goes by how it's written, so "four" may become "4 hours", and "60" can't become "1 minute". One bare number can't become two quantities, nor two become one. A number that names a year or a part, as in "in 2015" or "Act 2", isn't bare.
- A sign-off doesn't accept a value that's said once more, or once less, without its limit. So "Cite at least 5 sources" can't become "Use at least 5 sources. List the 5 sources", though "List them" will do.
- A bare number can't gain what it counts and change its limit too. So "groups of up to four" can become "up to 4 people", but not "Do not have more than 4 people".
- For a sign-off, "by" is a limit before any value but a quantity, and so are its synonyms, such as "or earlier". "Due" and "deadline" are for the next time in their sentence, or else the last. The "before" in "before next Monday" or "before the end of term" has a value, and so does such an "after".
- Everything else still holds the edition back, including anything in the title, an explanation or an unlinked passage. A sign-off changes no warning, and students see nothing of it.
- `can_sign_off` is false for what's lost from a requirement that has no passage, since that can't be signed.
- A sign-off ends for good when its quote changes or is unmarked, or when its passages change in text, links, number or order among themselves. Unmarking another requirement of the same passage changes its links. Listing the same links in another order doesn't.
- Taking a sign-off back withdraws the edition just if it would have been held back without a sign-off of that requirement, even one that has since ended.

### Terms
- Each assignment has its own terms. Case, hyphens, accents, a final full stop and regular endings don't hide one, whether the list or the text has them. Its inner punctuation has to be there, and a space hides it where it has no space or hyphen.
- The endings are -s, -es, -ed and -ing, with their changes of spelling, and a few Latin and Greek plurals. A listed plural finds its singular, unless that's listed too. No other ending is taken off, so that "setting" doesn't find every "set".
- A term or a form that ends in a space and then words in round or square brackets is also found by either part alone. "O(n)" has no parts.
- A spelling that's listed stands only for its own term, as with "co-author" and "coauthor", "résumé" and "resume", or "SD" and "standard deviation (SD)". One that isn't, and that fits several terms, stands for each. So does "art." at the end of a sentence, if "art" and "art." are both listed. A term inside a longer one still counts, so a listed "SD" is explained before "standard deviation (SD)" is.
- Listing a term again adds to its forms, and keeps its explanation unless a new one is sent.
- A term is explained once, as it was listed, just before its first use, and after any terms in its explanation. An unused term is left out, and explanations that need each other hold the edition back.
- A listed term that's found neither in the original, with its title, nor in the preview is a `term_not_found` warning.
- A title can't use a listed term, since nothing comes before it. The draft can give a plainer title.
- A known word holds for every edition. It has to be the term as it's shown, apart from case, a final 's, and a hyphen in place of a space.

### One requirement at a time
- It has the explanations that its passages need, even those that the whole edition gives at another passage, and those that they need in turn. Each comes once, just before its first use there.
- Explanations are worded as they were approved, and stay if their terms are unlisted. A form that's listed after the approval counts too, because of rule 4, so it can bring in one of the edition's explanations for as long as its term is listed.
- An edition that was approved before this view existed has no record of its terms' forms. Once such a term is unlisted, its explanation goes only with the passage that it stands before, and with those that use its name.
- A whole number is figures, with or without a minus sign. So `01` is 1, and `-1` or one of any length gets 404. An empty or repeated `requirement` gets 400, as `1.0` does, whether or not the edition is published.

### Sizes
- In characters: a title 120, an original 30,000, a quote 1,000, a passage, an explanation or a sign-off's reason 500, and a term 60, in up to 6 words. Each bracket or other sign counts as a word.
- An assignment has up to 100 requirements, 200 passages and 100 terms. A passage has up to 5 links, and a term 5 forms.
- A lecturer has up to 1,000 assignments, and a member 2,000 known words, each of at most 256 bytes as it's listed.
