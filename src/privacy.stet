// Proves what the routes that read one file can't give away, even in a refusal. Nothing calls this
// code, and it trusts each handler to pass the real caller as the viewer. A new route of that kind
// needs a line in `answers`.
import error
import time { Date }
import server/private_rows { Private }
import ./access { Opened, Viewer }
import ./destination { Destination }
import ./history { Entry }
import ./placement { Placement }
import ./routes/file_tasks
import ./routes/files
import ./routes/paging { Page, Wanted }
import ./routes/plans { PlanView, Wish }
import ./routes/views { FileView, stages_of }
import ./routes/worklist { Listed }
import ./state { State }

// All that a request can say. Its `id` may be that of any file.
pub data Question { id: Text, wanted: Wanted, wish: Wish, today: Date, through: Date }

type Outcome<T> = replied(T) | refused(error.Error)

fn outcome<T>(reply: fn() -> T fails error.Error) -> Outcome<T> {
  :replied(reply() catch refusal { return :refused(refusal) })
}

type Answers {
  file: Outcome<FileView>,
  history: Outcome<Page<Entry>>,
  plan: Outcome<PlanView>,
  tasks: Outcome<List<Listed>>,
}

fn answers(state: State, viewer: Viewer, asked: Question) -> Answers {
  Answers {
    file: outcome(() => files.file_for(state, viewer, asked.id, asked.today)),
    history: outcome(() => files.history_for(state, viewer, asked.id, asked.wanted)),
    plan: outcome(() => plans.plan_for(state, viewer, asked.id, asked.wish, asked.today)),
    tasks: outcome(
      () => worklist.tasks_for(
        state, viewer, asked.id, asked.today, asked.through, asked.wish.spare_days,
      )
    ),
  }
}

// Someone who has no part in a file, or asks about another, is answered as if it didn't exist.
pub fn stranger_learns_nothing(
  edit state: State,
  viewer: Viewer,
  asked: Question,
  id: Str,
  file: Placement,
) -> ProofOnly<Bool> fails nothing {
  proved require not viewer.is_entitled_to(:read, file) or asked.id != id
  claim result

  state.files.remove(id)
  first = answers(state, viewer, asked)
  state.files.put(id, Private(file.nurse.id, file))
  second = answers(state, viewer, asked)

  // Each route is taken by itself, so that a failure names the one that leaks.
  prove identical(first.file, second.file)
  prove identical(first.history, second.history)
  prove identical(first.plan, second.plan)
  prove identical(first.tasks, second.tasks)
  proof_only(identical(first, second))
}

// If two files differ only in their documents, and have the same stages, an employer is shown the
// same of either. That's all they get, since `history_for` and `plan_for` claim to refuse them.
pub fn employer_learns_only_stages(
  rules: Destination,
  id: Str,
  today: Date,
  one: Opened,
  other: Opened,
) -> ProofOnly<Bool> fails nothing {
  proved require one.capacity is :employer, other.capacity is :employer
  proved require differ_only_in_documents(one.file, other.file)
  proved require identical(stages_of(one.file, today), stages_of(other.file, today))
  claim result

  first = views.file_view(rules, id, one, today)
  second = views.file_view(rules, id, other, today)
  proof_only(identical(first, second))
}

// Once she has withdrawn, an employer is shown the same whatever her documents are.
pub fn withdrawal_hides_documents(
  rules: Destination,
  id: Str,
  today: Date,
  one: Opened,
  other: Opened,
) -> ProofOnly<Bool> fails nothing {
  proved require one.capacity is :employer, other.capacity is :employer
  proved require differ_only_in_documents(one.file, other.file), one.file.is_withdrawn
  claim result

  first = views.file_view(rules, id, one, today)
  second = views.file_view(rules, id, other, today)
  proof_only(identical(first, second))
}

// An employer has the same tasks whatever her documents are, unless the clock was set back to
// before one's issue.
pub fn employer_tasks_hide_documents(
  viewer: Viewer,
  rules: Destination,
  asked: Question,
  one: Opened,
  other: Opened,
) -> ProofOnly<Bool> fails nothing {
  proved require one.capacity is :employer, other.capacity is :employer
  proved require viewer.acts_as(:employer, one.file), differ_only_in_documents(one.file, other.file)
  proved require has_no_later_issue(one.file, asked.today),
    has_no_later_issue(other.file, asked.today)
  claim result

  proof placement.signatures_cover_days_left(one.file, asked.today)
  proof placement.signatures_cover_days_left(other.file, asked.today)
  first = file_tasks.list(one, viewer, rules, asked.today, asked.through, asked.wish.spare_days)
  second = file_tasks.list(other, viewer, rules, asked.today, asked.through, asked.wish.spare_days)
  proof_only(identical(first, second))
}

spec fn has_no_later_issue(file: Placement, today: Date) -> Bool {
  every one in file.documents { (one.issue?.issued_on else today) <= today }
}

spec fn differ_only_in_documents(one: Placement, other: Placement) -> Bool {
  identical(one.nurse, other.nurse)
    and identical(one.terms, other.terms)
    and identical(one.signatures, other.signatures)
    and one.revision == other.revision
    and one.is_withdrawn == other.is_withdrawn
}
