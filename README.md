# Plain Editions of Assignments

An HTTP service that publishes easier-to-read editions of college assignments. A lecturer marks the requirements in the original, and support staff write short passages linked to them. The lecturer can approve the result only if every requirement is covered, its dates and quantities are unchanged, and each listed difficult term is explained before it's used. Where a fair rewording is held back, the lecturer can sign it off. Students get the edition as JSON or as a page, whole or one requirement at a time, with explanations tucked away for the words that they know.

## Running it

    stet build
    ADMIN_NAME=admin ADMIN_PASSWORD='a long password' tmp/main

It listens on `HOST` and `PORT` (127.0.0.1:8080), and saves its data in the folder `DATA` (data/). In another shell:

```sh
call() { curl -s -X "$2" "127.0.0.1:8080$3" ${1:+--oauth2-bearer "$1"} ${4:+--json "$4"}; }
field() { python3 -c "import json, sys; print(json.load(sys.stdin)['$1'])"; }
enter() { call "" POST "$1" '{"name": "'$2'", "password": "a long password"}'; }

admin=$(enter /login admin | field token)
call $admin PUT /members/$(enter /join lee | field id)/role '{"role": "lecturer"}'
call $admin PUT /members/$(enter /join sue | field id)/role '{"role": "support"}'
lee=$(enter /login lee | field token)
sue=$(enter /login sue | field token)
ann=$(enter /join ann | field token)

text="Submit a synopsis not exceeding five hundred words by the third of May, unless exempt."
id=$(call $lee POST /assignments '{"title": "Hamlet", "text": "'"$text"'"}' | field id)
call $lee POST /assignments/$id/requirements '{"quote": "'"$text"'"}'
call $sue PUT /assignments/$id/terms/synopsis '{"explanation": "The story, told in short."}'
call $sue PUT /assignments/$id/draft '{"revision": 3, "passages": [
  {"text": "Write a synopsis. Use up to 500 words.", "covers": [1]},
  {"text": "Hand it in by 3 May, unless you have been let off.", "covers": [1]}]}'
call $lee GET /assignments/$id/review
call $lee PUT /assignments/$id/approval '{"revision": 4}'

call $ann PUT /known-words/synopsis
call $ann GET /editions/$id
```

A student who's working on one task can ask for just that requirement, by its number in a passage's `covers`. They get the title, the passages that are linked to it, and the explanations that those need:

```sh
call $ann GET "/editions/$id?requirement=1"
call $ann GET "/editions/$id/page?requirement=1"
call $ann GET "/editions/$id?requirement=2"  # 404, since this edition has only one
```

Good plain English can be held back, as when it brings in a "not". The lecturer can sign off such a rewording, one requirement at a time:

```sh
text="Work must be anonymous."
id=$(call $lee POST /assignments '{"title": "Essay", "text": "'"$text"'"}' | field id)
call $lee POST /assignments/$id/requirements '{"quote": "'"$text"'"}'
call $sue PUT /assignments/$id/draft '{"revision": 2, "passages": [
  {"text": "Do not put your name on it.", "covers": [1]}]}'
call $sue GET /assignments/$id/review | field problems  # made_up "not", with can_sign_off true
call $lee GET /assignments/$id/review | field side_by_side
call $lee PUT /assignments/$id/requirements/1/sign-off '{"revision": 3, "reason": "It means the same."}'
call $lee GET /assignments/$id/review | field accepted  # the "not" has moved here
call $lee PUT /assignments/$id/approval '{"revision": 4}'
```

**A signed-off requirement's small words and limits rest on the lecturer.** The service still checks its dates, numbers, parts and units, but lets a "not", an "unless" or an "at most" come or go. So read `side_by_side`, and each problem that has `can_sign_off`, before signing. NOTES.md lists what a sign-off accepts, and when it ends.

Whoever runs it should know:
- Anyone who can reach the service may join, and there's no rate limit on marking words. One mark can rewrite about 0.5 MB on disk.
- The audit log shows which members mark words, though not the words. That can reveal who needs help, so keep the log as private as the data.

## Routes

| Route | Who | What it does |
|-|-|-|
| `POST /join`, `POST /login` | anyone | Takes `name` and `password`, and returns `id` and a bearer `token` |
| `POST /logout`, `DELETE /me` | any member | Ends the session, or the account |
| `PUT /members/:id/role` | admin | Sets `role` to student, support, lecturer or admin |
| `POST /assignments`, `PUT /assignments/:id` | lecturer | Sets the original's `title` and `text` |
| `GET /assignments`, `GET /assignments/:id` | staff | Shows the work so far, with its `revision` |
| `DELETE /assignments/:id` | lecturer, admin | Deletes it, and its edition |
| `POST …/requirements`, `PUT` or `DELETE …/requirements/:number` | lecturer | Marks a `quote` from the original's title or text, quotes it afresh, or unmarks it |
| `PUT …/requirements/:number/sign-off` | lecturer | Signs off its rewording at that `revision`, with a `reason`, or gets 409 `stale` or `not_covered` |
| `DELETE …/requirements/:number/sign-off` | lecturer | Takes that back, and withdraws an edition that was published thanks to it |
| `PUT …/terms/:term` | lecturer, support | Lists a difficult term, with an optional `explanation` and other `forms` |
| `DELETE …/terms/:term` | lecturer | Takes it off the list |
| `PUT …/draft` | support | Replaces the `passages` and the optional `title` of that `revision` |
| `GET …/review` | staff | Returns `problems`, those that sign-offs have `accepted`, `warnings`, `difficulty`, each requirement `side_by_side` with its passages, and a `preview` |
| `PUT …/approval` | lecturer | Publishes that `revision`, or gets 409 `held_back` or `stale` |
| `DELETE …/approval` | lecturer, admin | Withdraws the edition |
| `GET /editions`, `GET /editions/:id`, `GET /editions/:id/page` | any member | Lists editions, or returns one as JSON or HTML. With `?requirement=N` it has just that requirement, or gets 404 if there's none, and 400 if N isn't a whole number |
| `GET /known-words`, `PUT` or `DELETE /known-words/:word` | any member | Lists, marks or unmarks their own known words |

`…` is `/assignments/:id`. Staff are all but students, and a lecturer reaches only their own assignments. The lists of assignments and editions take `?limit=`, and `?from=` with the last page's `next`. NOTES.md has the limits, and the rules for comparing texts.

## How far the comparison goes

NOTES.md has the rules. The service goes by lists of words, and these are their limits.

- **Line breaks.** A line that starts in lower case goes on from the last. So does one that starts with a number after a word that may limit or label it, so "Look it over" limits a "500 words" on the next line, unless a blank line comes between. A limit that follows its own quantity, as in "500 words max", stays with that. A number that ends a line takes its noun from the next, as in "Cite 5" and "UK cases", only after a limit or a verb that's listed in src/text/lines.stet.
- **Lists.** A line is an item if it starts with a bullet, or with a dash and a space. One that starts with "5." or "(b)", and goes on, is an item if it's next in order to another such line, or is a "1." under a plural such as "Questions". A dash that touches its number is a minus sign. After a line that could be complete, it's a bullet if it counts things, as in "-20 samples", or if the line next to it starts with a dash too.
- **Marks.** A lone asterisk, underscore or quotation mark isn't taken out, nor is one between two digits, as in 2\*3, so it can still part a value from its limit. Nor is the mark before an "A" or "I" that starts a title or a sentence, so that the book "A Doll's House" isn't book A.
- **Limits that aren't known.** The wordings that hold an edition back are in src/text/qualifiers.stet and trailing.stet. Doubtful ones, such as "nearly" or "tops", are in src/text/hints.stet, and only give an `unread_limit` warning, when they stand beside a value or a grade. Any other wording, such as "500 words should be plenty", is passed over with no warning.
- **Limits after a quantity.** It knows "or more", "or fewer", "or over", "or under", "maximum", "minimum" and their close synonyms, which are in src/text/trailing.stet. One stays with its quantity across a description of up to 12 words, such as "articles from journals". Beyond that, or after a clause, it only has to be somewhere in the passages, so a fair "at least" may be held back. There it's missed if it seems to describe the next word, as in "or more recent art".
- **Limits on a time.** "From" before a date is always taken as a limit, even in "your notes from Monday", unless it starts a range. A year is four digits, and "from 2000 students" and "from the 2015 report" have no limit. Losing "by" or "or earlier" is only a warning, and so is losing a doubtful wording such as "starting" or "till". In "before Monday of week 3", the limit is for Monday alone.
- **Times in words.** The seasons, terms, relative days and zones that it knows are in src/text/periods.stet. "After reading week", "the end of the exam", "at night" and "the sixties" aren't read, nor is AD or BC before a year. "Sun" and "may" only count with a capital, and "sat", "wed" and "mar" with one or after a word such as "by". In "early to mid March", only "mid" is read. "Jan" is always a month, even where it's a person, as "April" and "June" are. A number after "Oct." is taken for its day, unless it has one already, or the number counts things after the likes of "the end of Oct."
- **Parts.** A letter or a numeral counts after a word such as section, part, question, appendix, act, option, plan or grade, and in a list that goes on from one. 2(a) needs no such word. A lower-case "a" or "i" isn't noticed, nor is a lone "(a)", except after "answer" or "attempt". C and L are letters, and I, V and X are numbers, up to 39. As with figures, "Part I or II" doesn't match "Part I or Part II". With no label, 3.10 is the number 3.1.
- **"A page".** It's 1 page unless it touches a quantity before it, which makes it a rate, or a noun after it, which it describes. So "give 3 topics a page" and "a page summary" aren't counted, and "page" may become "paragraph" there. A noun is any word that isn't known to be something else, such as "on", "long" or one in -ing, -ed, -ly or -s. "A page long" and "a page each" are never rates. The other way round, "3 photos on a slide" and "a page settings menu" are counted, so a fair rewording may be held back. Only words such as "short", "full" or "typed" may come between, so "a title page", "an A4 page" and "an introductory paragraph" aren't counted. Nor are "a point" and "a degree of", which seldom measure anything.
- **Units.** Any other unit counts only with a number, so "hundreds of" may go. It's looked for in the next six words. A unit may have up to seven symbols, as "5 N m" has two. Those after the first have to be in src/text/symbols.stet, so the ends of "5 lb in" and "5 kW hours" are passed over. So is an "A" before a noun or a "min" there, unless a "·" joins it, and a quotation mark for feet or inches. "5 Nm" doesn't match "5 N m". After "/" or "per", it knows common units of measure and short abbreviations. "Per page" and "per person" aren't units, so losing or changing one is a warning. 1 square metre doesn't match 10,000 square cm. "Per second" is part of the unit, and other rates over time are values of their own.
- **Terms.** The endings are -s, -es, -ed and -ing, with their changes of spelling, and a few Latin and Greek plurals. List the plain word, since "formatting" doesn't find "format". "Formatter" and "submission" have to be listed as `forms`. So does "course work" for "coursework", since a space hides a term that has no space or hyphen there. A term's inner punctuation has to be there too, so "Ph.D." doesn't find "PhD". Case is ignored in a short form as well, so "information technology (IT)" finds every "it", and "mean (statistics)" every "statistics". Each bracket or other sign counts as one of a term's 6 words. `term_not_found` only says that a term was found nowhere, so it misses one that's spelled as listed in the original and another way in a passage.
- **Bans and exceptions** are known by the wordings in src/text/qualifiers.stet. A prefix, as in "non-academic", isn't one.
- **Saying less.** `said_less` only counts. It can't tell a fair "500 words each" from a lost essay, or notice a "not" that has moved.
- **Quotes** can't cut a value short, but may start after a "not" or stop before an "unless". That's an `unmarked` warning, unless another quote takes that word in.
- **Explanations** are held back for new values, but a new limit on one is only a warning, since "late" may fairly be explained as "after 3 May".
- **Sign-offs.** "By" counts as a limit before any value but a quantity, so not in "by 5". "Due" and "deadline" are taken to be for the next time in their sentence, or else the last. A "before" or "after" is held to its side only if a value follows it, or a length of time comes just before it in both wordings. So a sign-off can turn "before the exam" into "after the exam", and "2 days before the exam" into "after the exam, within 2 days". A number whose meaning wasn't read may pass as bare, and so gain any unit, as in "the events of 1914", "meet at 5" or "a 1 in margin".
- **Editions that are already published** aren't compared again. One that uses a term without explaining it is withdrawn at its assignment's next change. To check one, read its assignment's review.

## What's proved, and what isn't

Each proof about a text is about what was *found* in it. Finding is only tested, so a word that the service passes over or misreads is outside every proof. REVIEWS.md has dates, limits and units that got through that way. The proofs cover calls that return, and trust the server library.

Three gaps are shared by the rules about dates, quantities and limits:
- "By", "due" and "no later than" don't count as limits. Their date is proved to stay, but they may go.
- A limit is proved to stay with its value only if the two were read as one, as "before 3 May" and "before the end of May" are. In "before the exam", the word just has to stay somewhere.
- What's said twice only has to be kept once.

**Proved,** of any edition that this version approves:
- It has the draft's passages in order, and nothing else but the title and explanations that staff wrote. There's at least one marked requirement, and each has a passage linked to it.
- Each requirement stands word for word in the original's title or in its text, apart from case, spacing, single line breaks, asterisks, underscores, quotation marks and the full stop in "Oct." or "Fri." It doesn't cut short a value that was found there, or leave off that value's limit.
- Each date, quantity, limit, "not", "unless" or "both" that was found in a requirement is found in a passage linked to it, unless the requirement is signed off.
- Each date, quantity, limit, "not" or "unless" that was found in a passage is in a requirement that it's linked to, unless it has links and they're all signed off. Each one found in the title is in the original's title.
- Even with a sign-off, a requirement and its passages keep the dates, quantities and parts that were found in them, with their units, and gain no others. Their limits may change, and a number with no unit may gain one. It's only tested that the right ones are accepted. That includes telling "groups of 4" from "Act 4", and matching each such number to one quantity in the passages.
- Even with a sign-off, a length of time that was found just before a "before" or an "after" in a requirement isn't found on only the other side in its passages. That goes for "2 days early" against "2 days after" too.
- Of the other words that hold an edition back, a sign-off accepts only "not", "unless", "if", "only", "may", "both", "before", "after" and their synonyms.
- Each date, time or measurement that was found in an explanation, or in its term's name, is somewhere in the original, though perhaps with another limit. This leaves out most counts, such as "9 slides", and a day by itself, such as "the 9th".
- Each listed term that was found in its title, a passage or another term's explanation is explained earlier.
- None of its texts has one of the six invisible marks that run right to left.

**Proved,** of holding back:
- A draft is refused only if it fails one of those checks, loses an "if", or loses or adds a word such as "only" or "next". The check of a quote is a little stricter, since it also keeps the "or above" in "grade B or above". That a fair quote passes is only tested.
- A draft is never refused over the order of its explanations, if any order would work. This assumes that its title has no term, and that all its texts pass the other checks, even unused explanations.
- That the route then saves the edition is only tested. So is that sign-offs accept all that they should.

**Proved,** of every route:
- Only its lecturer can publish an assignment's edition, and nobody changes another member's known words.
- Only its lecturer can sign off a requirement or change the reason, and no sign-off outlasts a change to its quote, or to the text, links, number or order of its passages. That signing needs the revision that the lecturer read is only tested.
- No change leaves an edition up unless it was approved for the original as it now stands, and explains first each term now listed that's found in it. For an approval, that holds because it's checked again as it's saved.
- Only three functions can read known words. They get an edition, list one's own words, and mark or unmark one. What they return or refuse never depends on another member's words, and marking a word changes no assignment or edition. This trusts the sign-in, and says nothing of timing or of the files on disk.

**Proved,** of one requirement: a member gets it just if the published edition has that number. It starts with the edition's title, and has exactly the passages that the edition links to it, word for word and in order, and nothing that the edition lacks. Each term now listed that's found in it is explained first, so long as the whole edition does that. One that an older version approved may not. Reading the number from the query is only tested. So is that each explanation comes once and only where it's needed, and that it stays when its term is unlisted.

**Also proved:** a student's copy has every part of the edition in order, or of the requirement that they asked for, and only the explanations of their own known words are tucked away. Marking or unmarking a word changes just that one, and no word of over 256 bytes can be marked. Turning what a member sends into that word is only tested. Adding and scaling amounts never rounds.

**Only checked at run time:** that a lecturer has at most 1,000 assignments.

**Only tested:** that the approval route saves the edition that was checked, with no change in between, and that taking a sign-off back withdraws just an edition that needed it. Also finding the dates, quantities, limits, units, parts, small words and terms in English text, deciding which line breaks and marks to read past, in a comparison or a quote, finding the title's requirements that an explanation may draw on, deciding which spellings are equal, and telling a measurement or a time such as "week 9" from any other number. One test tries over 150 wordings of a limit, in varied surroundings, and fails if dropping one goes unnoticed. Warnings, including those for what a title drops, sentence difficulty, the page and the JSON, what each role may see and do otherwise, races and crashes are only tested too.

**Left to the lecturer:** the service doesn't understand a sentence. It can't tell that "describe" replaced "evaluate", that "peer-reviewed" went missing from "5 sources", or which thing a date or a "not" belongs to within one requirement or passage. Two values that change places there get at most a warning. So mark requirements one at a time, and read the preview before approving.

## The code
src/text/ reads English. src/comparison.stet, src/directions.stet, src/additions.stet and src/layout.stet hold the main rules, src/rewording.stet says what can be signed off, src/review.stet gathers them, and src/edition.stet is the only way to make an edition. src/excerpt.stet picks out one requirement. src/routes/ has the handlers, src/access.stet the permissions and src/state.stet the stored data. src/layout_proof.stet and src/privacy.stet only hold proofs.
