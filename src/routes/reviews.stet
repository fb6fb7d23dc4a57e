// The routes by which staff see how a draft measures up, and its lecturer approves it.
import error
import json { Json }
import server/http { Request, Response, SignedIn }
import server/verbs { Verbs }
import ../access
import ../assignment { Assignment }
import ../edition
import ../findings { Finding, Place, Problem }
import ../layout { Block }
import ../review { Review }
import ../state { database }
import ../text/difficulty { Sentence, overall_grade, sentences_in }

pub fn add_routes(edit router: http.Router<Text>) {
  router.read("GET /assignments/:id/review", show)
  router.write("PUT /assignments/:id/approval", approve)
  router.write("DELETE /assignments/:id/approval", withdraw)
}

data ProblemView { kind: Text, place: Place, words: Text, message: Text, can_sign_off: Bool }
data WarningView { kind: Text, place: Place, words: Text, message: Text }
data Difficulty { original_grade: Int?, draft_grade: Int?, sentences: List<Sentence> }

data SideBySide { number: Int, quote: Text, passages: List<Text>, reason: Text? }
SideBySide is Json { writes_null = true }

data ReviewView is Json {
  revision: Int,
  is_ready: Bool,
  problems: List<ProblemView>,
  accepted: List<ProblemView>,
  warnings: List<WarningView>,
  difficulty: Difficulty,
  side_by_side: List<SideBySide>,
  preview: List<Block>,
}

fn ProblemView.new(problem: Finding<Problem>) -> ProblemView {
  Finding { kind, place, words, .. } = problem
  ProblemView {
    kind: kind.name,
    place,
    words,
    message: kind.message,
    can_sign_off: problem.can_sign_off(),
  }
}

fn view_of(assignment: Assignment) -> ReviewView {
  Review { blocks, problems, accepted } = Review(assignment)
  sentences = assignment.draft.passages.flat_map(passage => sentences_in(passage.text))
  ReviewView {
    revision: assignment.revision,
    is_ready: problems.is_empty(),
    problems: problems.map(it => ProblemView(it)),
    accepted: accepted.map(it => ProblemView(it)),
    warnings: review.warnings(assignment, blocks).map(it => {
      WarningView { kind: it.kind.name, place: it.place, words: it.words, message: it.kind.message }
    }),
    difficulty: Difficulty {
      original_grade: overall_grade(sentences_in(assignment.original.text)),
      draft_grade: overall_grade(sentences),
      sentences,
    },
    side_by_side: assignment.original.requirements.map(it => SideBySide {
      number: it.number,
      quote: it.quote,
      passages: assignment.draft.linked_to(it.number).map(passage => passage.text),
      reason: assignment.sign_offs.get(it.number),
    }),
    preview: blocks,
  }
}

fn show(caller: SignedIn<Text>, request: Request, id: Str) -> ReviewView {
  database.read(request, state => {
    view_of(access.assignment(state, access.viewer_for(caller), id, :see_work))
  })
}

// `revision` is the one that the lecturer read, so they can't approve words that they haven't seen.
data Approval is Json { revision: Int }

fn approve(caller: SignedIn<Text>, request: Request, id: Str, approval: Approval) -> Response {
  now = Clock.now()

  // Other writers wait for a change, so the review comes first. The revision shows that it's still
  // the same assignment when the edition is saved.
  approved = database.read(request, state => {
    assignment = access.assignment(state, access.viewer_for(caller), id, :set_work)
    assignment.check_revision(approval.revision)
    edition.approve(assignment, now)
      else fail error.conflict("the draft has problems, which its review lists", code: "held_back")
  })

  database.write(request, caller, (state, tx) => {
    assignment = access.assignment(state, access.writer_for(tx), id, :set_work)
    assignment.check_revision(approved.revision)
    if not approved.stands_for(assignment) { panic("each change makes a new revision") }
    state.editions.put(id, approved)
    http.empty(204)
  })
}

fn withdraw(caller: SignedIn<Text>, request: Request, id: Str) -> Response {
  database.write(request, caller, (state, tx) => {
    _ = access.assignment(state, access.writer_for(tx), id, :remove_work)
    state.editions.remove(id)
    http.empty(204)
  })
}
