// The route by which staff see how a draft measures up.
import json { Json }
import server/http { Request, SignedIn }
import server/verbs { Verbs }
import ../access
import ../assignment { Assignment }
import ../findings { Place }
import ../layout { Block }
import ../review { Review }
import ../state { database }
import ../text/difficulty { Sentence, overall_grade, sentences_in }

pub fn add_routes(edit router: http.Router<Text>) {
  router.read("GET /assignments/:id/review", show)
}

data FindingView { kind: Text, place: Place, words: Text, message: Text }
data Difficulty { original_grade: Int?, draft_grade: Int?, sentences: List<Sentence> }

data ReviewView is Json {
  revision: Int,
  is_ready: Bool,
  problems: List<FindingView>,
  warnings: List<FindingView>,
  difficulty: Difficulty,
  preview: List<Block>,
}

fn view_of(assignment: Assignment) -> ReviewView {
  Review { blocks, problems } = Review(assignment)
  sentences = assignment.draft.passages.flat_map(passage => sentences_in(passage.text))
  ReviewView {
    revision: assignment.revision,
    is_ready: problems.is_empty(),
    problems: problems.map(it => {
      FindingView { kind: it.kind.name, place: it.place, words: it.words, message: it.kind.message }
    }),
    warnings: review.warnings(assignment, blocks).map(it => {
      FindingView { kind: it.kind.name, place: it.place, words: it.words, message: it.kind.message }
    }),
    difficulty: Difficulty {
      original_grade: overall_grade(sentences_in(assignment.original.text)),
      draft_grade: overall_grade(sentences),
      sentences,
    },
    preview: blocks,
  }
}

fn show(caller: SignedIn<Text>, request: Request, id: Str) -> ReviewView {
  database.read(request, state => {
    view_of(access.assignment(state, access.viewer_for(caller), id, :see_work))
  })
}
