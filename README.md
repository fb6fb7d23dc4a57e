# Plain Editions of Assignments

This HTTP service publishes easier-to-read editions of college assignments, so that a dyslexic student gets a clearer sheet that still asks for the same work.

A lecturer marks the requirements in the original, and support staff write short passages that are linked to them. The lecturer can approve the result only if every requirement is covered, its dates and quantities are unchanged, and each listed difficult term is explained before it's used. Students get the edition as JSON or as a page, whole or one requirement at a time, with explanations tucked away for the words that they know.

## What a lecturer needs to know

- **Read the preview before you approve.** The service goes by lists of words, and doesn't understand a sentence. "You must not use AI" can become "You do not have to use AI" with no warning. [Limits](#limits) has the other changes that it misses.
- **Only what you mark is protected.** Mark each requirement by itself, in the text or the title, and check that its passages are linked to it alone where they can be. The service can't tell which thing a date or a "not" belongs to within one requirement or passage.
- **A problem holds the edition back, and a warning doesn't.** The review lists both. Read the warnings too, since losing the "by" of a deadline is only a warning.
- **What you sign off rests on you.** Good plain English can be held back, as when it brings in a "not", and you can then sign off that requirement. The service still checks its dates, numbers, parts and units, but lets a "not", an "unless" or an "at most" come or go. So first read the review's `side_by_side`, and each problem that has `can_sign_off`.
- **Changing the original takes its edition down** until you approve it again. Only you can approve your assignment's edition.

NOTES.md has the exact rules.

## Running it

Build the service and start it with its first admin:

    stet build
    ADMIN_NAME=admin ADMIN_PASSWORD='a long password' tmp/main

It listens on `HOST` and `PORT` (127.0.0.1:8080), and saves its data in the folder `DATA` (data/).

The examples need bash, curl and python3. Run them in order, in another shell. First sign up a lecturer, a member of support staff and a student:

```sh
call() { curl -s -w '\n' -X "$2" "127.0.0.1:8080$3" ${1:+--oauth2-bearer "$1"} ${4:+--json "$4"}; }
field() { python3 -c "import json, sys; print(json.load(sys.stdin)['$1'])"; }
enter() { call "" POST "$1" '{"name": "'$2'", "password": "a long password"}'; }

admin=$(enter /login admin | field token)
call $admin PUT /members/$(enter /join lee | field id)/role '{"role": "lecturer"}'
call $admin PUT /members/$(enter /join sue | field id)/role '{"role": "support"}'
lee=$(enter /login lee | field token)
sue=$(enter /login sue | field token)
ann=$(enter /join ann | field token)
```

Lee sets an assignment and marks its requirement. Sue explains a term and writes the passages, and Lee reviews and approves them. Each change makes a new `revision`, and a draft or an approval has to name the latest.

```sh
text="Submit a synopsis not exceeding five hundred words by the third of May, unless exempt."
id=$(call $lee POST /assignments '{"title": "Hamlet", "text": "'"$text"'"}' | field id)
call $lee POST /assignments/$id/requirements '{"quote": "'"$text"'"}'
call $sue PUT /assignments/$id/terms/synopsis '{"explanation": "The story, told in short."}'
call $sue PUT /assignments/$id/draft '{"revision": 3, "passages": [
  {"text": "Write a synopsis. Use up to 500 words.", "covers": [1]},
  {"text": "Hand it in by 3 May, unless you have been let off.", "covers": [1]}]}'
call $lee GET /assignments/$id/review | field is_ready  # True
call $lee PUT /assignments/$id/approval '{"revision": 4}'
```

Ann marks "synopsis" as a word that she knows, and gets the edition. It has the title, the explanation with `is_tucked_away` true, and the two passages. She can also ask for one requirement, by its number in a passage's `covers`.

```sh
call $ann PUT /known-words/synopsis
call $ann GET /editions/$id
call $ann GET "/editions/$id/page?requirement=1"
```

This fair rewording is held back for its "not", so Lee signs it off:

```sh
text="Work must be anonymous."
id=$(call $lee POST /assignments '{"title": "Essay", "text": "'"$text"'"}' | field id)
call $lee POST /assignments/$id/requirements '{"quote": "'"$text"'"}'
call $sue PUT /assignments/$id/draft '{"revision": 2, "passages": [
  {"text": "Do not put your name on it.", "covers": [1]}]}'
call $sue GET /assignments/$id/review | field problems  # made_up "not", with can_sign_off true
call $lee GET /assignments/$id/review | field side_by_side
call $lee PUT /assignments/$id/requirements/1/sign-off '{"revision": 3, "reason": "It means the same."}'
call $lee GET /assignments/$id/review | field accepted  # the "not" has moved here
call $lee PUT /assignments/$id/approval '{"revision": 4}'
```

## What's proved, and what isn't

Each proof about a text is about what was *found* in it. Finding is only tested, so a word that the service passes over or misreads is outside every proof. [Limits](#limits) lists what's known to get through that way. The proofs cover calls that return, and trust the server library.

The proofs about dates, quantities and limits all stop short in three ways:
- "By", "due" and "no later than" don't count as limits. Their date is proved to stay, but they may go.
- A limit is proved to stay with its value only if the two were read as one, as "before 3 May" and "before the end of May" are. In "before the exam", the word just has to stay somewhere.
- What's said twice only has to be kept once.

### Proved

These hold for any edition that this version approves:
- It has the draft's passages in order, and nothing else but the title and explanations that staff wrote. There's at least one marked requirement, and each has a passage linked to it.
- Each requirement stands word for word in the original's title or in its text, apart from case, spacing, single line breaks, asterisks, underscores, quotation marks and the full stop in "Oct." or "Fri." It doesn't cut short a value that was found there, or leave off that value's limit.
- Each date, quantity, limit, "not", "unless" or "both" that was found in a requirement is found in a passage linked to it, unless the requirement is signed off.
- Each date, quantity, limit, "not" or "unless" that was found in a passage is in a requirement that it's linked to, unless it has links and they're all signed off. Each one found in the title is in the original's title.
- Even with a sign-off, a requirement and its passages keep the dates, quantities and parts that were found in them, with their units, and gain no others. Their limits may change, and a number with no unit may gain one. It's only tested that the right ones are accepted. That includes telling "groups of 4" from "Act 4", and matching each such number to one quantity in the passages.
- Even with a sign-off, a length of time that was found just before a "before" or an "after" in a requirement isn't found on only the other side in its passages. That goes for "2 days early" against "2 days after" too.
- Of the other words that hold an edition back, a sign-off accepts only "not", "unless", "if", "only", "may", "both", "before", "after" and their synonyms.
- Each date, time or measurement that was found in an explanation, or in its term's name, is somewhere in the original, though perhaps with another limit. This leaves out most counts, such as "9 slides", and a day by itself, such as "the 9th".
- Each listed term that was found in its title, a passage or another term's explanation is explained earlier.
- None of its texts has one of the six invisible marks that run right to left, which can show 21 as 12.

These say when a draft is held back:
- A draft is refused only if it fails one of those checks, loses an "if", or loses or adds a word such as "only" or "next". The check of a quote is a little stricter, since it also keeps the "or above" in "grade B or above". That a fair quote passes is only tested.
- A draft is never refused over the order of its explanations, if any order would work. This assumes that its title has no term, and that all its texts pass the other checks, even unused explanations.
- That the route then saves the edition is only tested. So is that sign-offs accept all that they should.

These hold for every route:
- Only its lecturer can publish an assignment's edition, and nobody changes another member's known words.
- Only its lecturer can sign off a requirement or change the reason, and no sign-off outlasts a change to its quote, or to the text, links, number or order of its passages. That signing needs the revision that the lecturer read is only tested.
- No change leaves an edition up unless it was approved for the original as it now stands, and explains first each term now listed that's found in it. For an approval, that holds because it's checked again as it's saved.
- Only three functions can read known words. They get an edition, list one's own words, and mark or unmark one. What they return or refuse never depends on another member's words, and marking a word changes no assignment or edition. This trusts the sign-in, and says nothing of timing or of the files on disk.

A member who asks for one requirement gets it just if the published edition has that number. It starts with the edition's title, and has exactly the passages that the edition links to it, word for word and in order, and nothing that the edition lacks. Each term now listed that's found in it is explained first, so long as the whole edition does that. One that an older version approved may not. Reading the number from the query is only tested. So is that each explanation comes once and only where it's needed, and that it stays when its term is unlisted.

A student's copy has every part of the edition in order, or of the requirement that they asked for, and only the explanations of their own known words are tucked away. Marking or unmarking a word changes just that one, and no word of over 256 bytes can be marked. Turning what a member sends into that word is only tested. Adding and scaling amounts never rounds.

### Only tested

- Reading English is only tested. That covers finding dates, quantities, limits, units, parts, small words and terms, deciding which spellings are equal, and telling a measurement or a time such as "week 9" from any other number. One test tries over 150 wordings of a limit, in varied surroundings, and fails if dropping one goes unnoticed.
- So is deciding which line breaks and marks to read past, in a comparison or a quote, and finding the title's requirements that an explanation may draw on.
- It's only tested that the approval route saves the edition that was checked, with no change in between, and that taking a sign-off back withdraws just an edition that needed it.
- All warnings are only tested, including those for what a title drops. So are sentence difficulty, the page and the JSON, what each role may see and do otherwise, races and crashes.

That a lecturer has at most 1,000 assignments is checked on every change.

## Limits

These are the ways in which the service is known to fall short. An arrow leads from a requirement to a passage.

### Changes that get no warning

- **A ban or its object can change.** The worst case is "must not" → "do not have to". Others are "books, not websites" → "websites, not books", "instead of" → "and", and a lost "cant" or "non-". An explanation can also waive the work, as "You do not have to write this" does.
- **Ordinary words aren't compared.** So "evaluate" → "describe", "odd-numbered" → "even-numbered" and "including references" → "plus references" all pass, and "peer-reviewed" can go. So can a limit in a wording that isn't listed, or one that a lone asterisk parts from its value.
- **Dates can change places.** "The plan by 3 May and the essay by 9 May" → "the essay by 3 May and the plan by 9 May" passes. So do swapped dates in passages that are each linked to both requirements, and "wait until 3 May" → "submit by 3 May".
- **Some times aren't read in full.** "11:59" → "11:59 am" passes, and the "pm" can change in "11:59:59 pm", "5 (pm)" and "5 o'clock pm". "At night", "AoE", "reading week", "the end of the exam", "the sixties" and AD or BC before a year aren't read, nor is the "early" in "early to mid March".
- **How often can change,** as in "every week" → "in 7 days", "bi-weekly" → "every week" and "every other Friday" → "every Friday".
- **A range can become its two ends,** as in "Q1 to Q5" → "Q1 and Q5". That also happens to "from 2:00 to 4:00", "between the 3rd and the 9th of May" and "between 3 books and 5 books".
- **A unit can change or go.** The last word isn't kept in "2,000 (±10%) words", "2k words", "5 UK cases", "3 news articles", "each section 3 paragraphs", "by 3 May, 1500 survey responses", "5 lb in", "5 kW hours" or "$5 CAD". Nor is the unit in "Time (minutes): 90", or a quotation mark for inches.
- **An amount can change.** The scale can go from "$5B" or "£5mn", and the minus sign from "≤-20", "[-5, 10]" or "10^-3". "Hundreds of", "in pairs" and the sign in "x + 5" aren't read. "A page" isn't counted in "a title page", "a page summary" or "give 3 topics a page".
- **A part can change,** as in "Act 2" → "Scene 2", "Ch. 3" → "Fig. 3", "Text A" → "Text B", "Section: A" → "Section: B" and "Do (a)" → "Do (b)". So can "World War I", "the last chapter", "at least a B" and the star of "grade A\*".

### Changes that get only a warning

- **A limit can weaken,** as in "no later than 3 May" → "starting 3 May", "nearly 500 words" → "500 words" and "per page" → "per person".
- **A thing that's said twice can be said once,** so one of two 500-word pieces can go. The service only counts, and can't tell that from a fair "500 words each".
- **A quote can leave off its "not",** as "use Wikipedia" does in "Do not use Wikipedia".
- **An explanation can mislead,** with a new limit such as "after 3 May", or a number such as "9 slides" or "the 9th".

### Changes that a sign-off lets through

- **"Before" can become "after"** unless a value follows it, or a length of time comes just before it in both wordings. So "before the exam on 3 May" and "one class before" can be turned around, and "2 days before the exam" can become "after the exam, within 2 days".
- **Any "not" can turn a limit around,** as in "at most 500 words" → "more than 500 words. Do not be late."
- **A number that was misread as bare can gain any unit,** as in "meet at 5" → "meet for 5 hours", "Lab 3" → "3 labs" and "Word count: 2,000" → "2,000 pages".

### Fair wordings that are held back

- **A heading can take the next line's number,** so "Task" above "3 short essays" is read as Task 3. In the same way, "Look it over" limits a "500 words" on the next line. A blank line between them avoids that.
- **A weekday can't be added after its date.** "3 May 2027 (Monday)" is held back as a rewording of "3 May 2027", but "Monday 3 May 2027" passes.
- **Some ordinary words are read as values or limits.** That happens to the "1." of a numbered step, the "from" in "your notes from Monday", the "a slide" in "3 photos on a slide", and a person called Jan, April or June.
- **The faithful wording of something that was misread can be refused,** as "$5B" → "$5 billion" is. So can "at least" for an "or more" that stood far from its value.

### Terms and sentences

- **Some spellings hide a term,** which then goes unexplained, so list the plain word and give the rest as its `forms`. "Formatting" doesn't find "format", nor "format" "formatter". Also missed are "PhD" for "Ph.D.", "course work" for "coursework", "OSes", "axes", "shelf lives", "Bayes's" for "Bayes'", and "\*p\*-value". There's no warning if the original has the listed spelling.
- **Case is ignored.** Listing "mm" replaces a listed "mM", so a student can get the wrong meaning. "Information technology (IT)" finds every "it", and "mean (statistics)" every "statistics".
- **An abbreviation can hide a hard sentence,** since the stop in "U.S. Civil War" or "vol. 2" splits it in two.

### For whoever runs it

- **Anyone who can reach the service may join, and read every edition.** There are no courses, so nobody has to disclose a disability. Run it inside the college's network if assignments are confidential.
- **Marking known words has no rate limit,** and one mark can rewrite about 0.5 MB on disk.
- **The audit log shows who marks words,** though not the words. That can reveal who needs help, so keep the log as private as the data.
- **Support staff can take an edition down** by listing a word that it uses. Only its lecturer can put it back, so nobody can once they've left.
- **Published editions aren't compared again** by a newer version, since students may be working from them. One that uses a term without explaining it is withdrawn at its assignment's next change. To check one, read its assignment's review.

## Routes

| Route | Who | What it does |
|-|-|-|
| `GET /healthz` | anyone | Returns 200 while the service is up |
| `POST /join`, `POST /login` | anyone | Takes `name` and `password`, and returns `id` and a bearer `token` |
| `POST /logout`, `DELETE /me` | any member | Ends the session, or the account |
| `PUT /members/:id/role` | admin | Sets `role` to student, support, lecturer or admin |
| `POST /assignments`, `PUT /assignments/:id` | lecturer | Sets the original's `title` and `text` |
| `GET /assignments`, `GET /assignments/:id` | staff | Shows the work so far, with its `revision` |
| `DELETE /assignments/:id` | lecturer, admin | Deletes it, and its edition |
| `POST …/requirements`, `PUT` or `DELETE …/requirements/:number` | lecturer | Marks a `quote` from the original's title or text, quotes it afresh, or unmarks it |
| `PUT …/requirements/:number/sign-off` | lecturer | Signs off its rewording at that `revision`, with a `reason`, or gets 409 `stale` or `not_covered` |
| `DELETE …/requirements/:number/sign-off` | lecturer | Takes that back, and withdraws an edition that was published thanks to it |
| `PUT …/terms/:term` | lecturer, support | Lists a difficult term, with an optional `explanation` and other `forms` |
| `DELETE …/terms/:term` | lecturer | Takes it off the list |
| `PUT …/draft` | support | Replaces the `passages` and the optional `title` of that `revision` |
| `GET …/review` | staff | Returns `problems`, those that sign-offs have `accepted`, `warnings`, `difficulty`, each requirement `side_by_side` with its passages, and a `preview` |
| `PUT …/approval` | lecturer | Publishes that `revision`, or gets 409 `held_back` or `stale` |
| `DELETE …/approval` | lecturer, admin | Withdraws the edition |
| `GET /editions`, `GET /editions/:id`, `GET /editions/:id/page` | any member | Lists editions, or returns one as JSON or HTML. With `?requirement=N` it has just that requirement, or gets 404 if there's none, and 400 if N isn't a whole number |
| `GET /known-words`, `PUT` or `DELETE /known-words/:word` | any member | Lists, marks or unmarks their own known words |

In the table, `…` stands for `/assignments/:id`. Staff are all but students, and a lecturer reaches only their own assignments. The lists of assignments and editions take a `?limit=` of 1 to 200, and `?from=` with the last page's `next`. NOTES.md has the largest size of each thing.

## The code

- src/text/ reads English. preparing.stet there turns a text into tokens, values.stet reads a value from them, and facts.stet gathers what's compared. grammar.stet has the word lists that the readers share.
- src/comparison_rules.stet says what passages owe to their requirements. src/comparison.stet finds the problems, src/comparison_warnings.stet the warnings, and src/rewording.stet what can be signed off.
- src/directions.stet keeps "2 days before" on its side, src/additions.stet checks the title and the explanations, and src/sources.stet says what a requirement may quote.
- src/layout.stet puts explanations in order, and src/review.stet gathers all the checks. src/edition.stet is the only way to make an edition, and src/excerpt.stet picks out one requirement.
- src/routes/ has the handlers, src/access.stet the permissions and src/state.stet the stored data.
- src/comparison_proof.stet, src/layout_proof.stet and src/privacy.stet only hold proofs.
- A module's tests are beside it, and src/rule_tests/ has the tests of wordings, with a file for each rule. Their helpers are in src/verdicts.tests, and those for the real server are in src/college.tests. test/run.stet takes the largest assignments through the built program.

`stet test` runs the tests, and `stet prove` proves the claims.
