# Plain Editions of Assignments

An HTTP service that publishes easier-to-read editions of college assignments. A lecturer marks the requirements in the original, and support staff write short passages linked to them. The lecturer can approve the result only if every requirement is covered, its dates and quantities are unchanged, and each listed difficult term is explained before it's used. Students get the edition as JSON or as a page, with explanations tucked away for the words that they know.

## Running it

    stet build
    ADMIN_NAME=admin ADMIN_PASSWORD='a long password' tmp/main

It listens on `HOST` and `PORT` (127.0.0.1:8080), and saves its data in the folder `DATA` (data/). In another shell:

```sh
call() { curl -s -X "$2" "127.0.0.1:8080$3" ${1:+--oauth2-bearer "$1"} ${4:+--json "$4"}; }
field() { python3 -c "import json, sys; print(json.load(sys.stdin)['$1'])"; }
enter() { call "" POST "$1" '{"name": "'$2'", "password": "a long password"}'; }

admin=$(enter /login admin | field token)
call $admin PUT /members/$(enter /join lee | field id)/role '{"role": "lecturer"}'
call $admin PUT /members/$(enter /join sue | field id)/role '{"role": "support"}'
lee=$(enter /login lee | field token)
sue=$(enter /login sue | field token)
ann=$(enter /join ann | field token)

text="Submit a synopsis not exceeding five hundred words by the third of May, unless exempt."
id=$(call $lee POST /assignments '{"title": "Hamlet", "text": "'"$text"'"}' | field id)
call $lee POST /assignments/$id/requirements '{"quote": "'"$text"'"}'
call $sue PUT /assignments/$id/terms/synopsis '{"explanation": "The story, told in short."}'
call $sue PUT /assignments/$id/draft '{"revision": 3, "passages": [
  {"text": "Write a synopsis. Use up to 500 words.", "covers": [1]},
  {"text": "Hand it in by 3 May, unless you have been let off.", "covers": [1]}]}'
call $lee GET /assignments/$id/review
call $lee PUT /assignments/$id/approval '{"revision": 4}'

call $ann PUT /known-words/synopsis
call $ann GET /editions/$id
```

## Routes

| Route | Who | What it does |
|-|-|-|
| `POST /join`, `POST /login` | anyone | Takes `name` and `password`, and returns `id` and a bearer `token` |
| `POST /logout`, `DELETE /me` | any member | Ends the session, or the account |
| `PUT /members/:id/role` | admin | Sets `role` to student, support, lecturer or admin |
| `POST /assignments`, `PUT /assignments/:id` | lecturer | Sets the original's `title` and `text` |
| `GET /assignments`, `GET /assignments/:id` | staff | Shows the work so far, with its `revision` |
| `DELETE /assignments/:id` | lecturer, admin | Deletes it, and its edition |
| `POST …/requirements`, `PUT` or `DELETE …/requirements/:number` | lecturer | Marks a `quote` from the original, quotes it afresh, or unmarks it |
| `PUT …/terms/:term` | lecturer, support | Lists a difficult term, with an optional `explanation` and other `forms` |
| `DELETE …/terms/:term` | lecturer | Takes it off the list |
| `PUT …/draft` | support | Replaces the `passages` and the optional `title` of that `revision` |
| `GET …/review` | staff | Returns `problems`, `warnings`, `difficulty` and a `preview` |
| `PUT …/approval` | lecturer | Publishes that `revision`, or gets 409 `held_back` or `stale` |
| `DELETE …/approval` | lecturer, admin | Withdraws the edition |
| `GET /editions`, `GET /editions/:id`, `GET /editions/:id/page` | any member | Lists editions, or returns one as JSON or HTML |
| `GET /known-words`, `PUT` or `DELETE /known-words/:word` | any member | Lists, marks or unmarks their own known words |

`…` is `/assignments/:id`. Staff are all but students, and a lecturer reaches only their own assignments. The lists of assignments and editions take `?limit=`, and `?from=` with the last page's `next`. NOTES.md has the limits, and the rules for comparing texts.

## How far the comparison goes

NOTES.md has the rules. The service goes by lists of words, and these are their limits.

- **Limits after a quantity.** It knows "or more", "or fewer", "or over", "or under", "maximum", "minimum" and their close synonyms, which are in src/text/trailing.stet. One stays with its quantity across a description of up to 12 words, such as "articles from journals". Beyond that, or after a clause, it only has to be somewhere in the passages, so a fair "at least" may be held back. There it's missed if it seems to describe the next word, as in "or more recent art".
- **Limits on a time.** "From" before a date is always taken as a limit, even in "your notes from Monday", unless it starts a range. A year is four digits, and "from 2000 students" and "from the 2015 report" have no limit. Other wordings, such as "starting 3 May", aren't known. Losing "by" or "or earlier" is only a warning.
- **Parts.** A letter or a numeral counts after a word such as section, part, question, appendix, act or option, and in a list that goes on from one. 2(a) needs no such word. "Section b", "part ii", "Plan B" and a lone "(a)" aren't noticed. C and L are letters, and I, V and X are numbers, up to 39. As with figures, "Part I or II" doesn't match "Part I or Part II".
- **Units.** A unit counts only with a number. After "/" or "per", it knows common units of measure and short abbreviations. "Per page" and "per person" aren't units, so losing one is at most a warning. 1 square metre doesn't match 10,000 square cm. "Per second" is part of the unit, and other rates over time are values of their own.
- **Terms.** The endings are -s, -es, -ed and -ing, with their changes of spelling, and a few Latin and Greek plurals. List the plain word, since "formatting" doesn't find "format". "Formatter" and "submission" have to be listed as `forms`. So does "course work" for "coursework", since a space hides a term that has no space or hyphen there.
- **Saying less.** `said_less` only counts. It can't tell a fair "500 words each" from a lost essay, or notice a "not" that has moved.
- **Explanations** are checked for new values, but not for the limits on them, since "late" may fairly be explained as "after 3 May".
- **Editions that are already published** aren't compared again. One that uses a term without explaining it is withdrawn at its assignment's next change. To check one, read its assignment's review.

## What's proved, and what isn't

**Proved,** of any edition as it's approved:
- It has the draft's passages in order, and every marked requirement has a passage linked to it.
- Each date, quantity or "unless" that was found in a requirement is found in a passage linked to it, and each one found in a passage is in a requirement that it's linked to.
- Each listed term that was found in its title, a passage or another term's explanation is explained earlier.

**Also proved:** a student's copy has every part of the edition in order, and only the explanations of the given known words are tucked away. Only its lecturer can publish an assignment's edition. Nobody changes another member's known words. Adding and scaling amounts never rounds.

**Checked at every change to an assignment:** its published edition was approved for the original as it now stands, and explains first each term now listed that it uses.

**Only tested:** finding the dates, quantities, limits, units, parts, small words and terms in English text, and deciding which spellings are equal. So are the checks of quotes and of the values in titles and explanations, that a sound draft is accepted, warnings such as `said_less`, sentence difficulty, the page, what each role may see and do otherwise, races and crashes.

**Left to the lecturer:** the service doesn't understand a sentence. It can't tell that "describe" replaced "evaluate", that "peer-reviewed" went missing from "5 sources", or which thing a date or a "not" belongs to within one requirement or passage. Two values that change places there get only a warning. So mark requirements one at a time, and read the preview before approving.

## The code
src/text/ reads English. src/comparison.stet and src/layout.stet hold the main rules, src/review.stet gathers them, and src/edition.stet is the only way to make an edition. src/routes/ has the handlers, src/access.stet the permissions and src/state.stet the stored data.
