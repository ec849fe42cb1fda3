// Each caller's tasks, across all of their files. They're worked out for each request.
import codec
import error
import format
import json { Json }
import time { Date }
import unicode
import server/http { Request, SignedIn }
import server/verbs { Verbs }
import ../access { Viewer }
import ../days { Day, end_of_time }
import ../placement { Placement }
import ../spare { SpareDays }
import ../state { database, State }
import ./file_tasks { Work }
import ./paging { Page, PageSize, Wanted }

pub fn add_routes(edit router: http.Router<Text>) {
  // An agent's page plans every file, which may take more than a request's usual CPU time.
  router.with(http.Options { slow: :cut }, group => group.read("GET /worklist", show))
}

const usual_days_ahead = 7

data Horizon is http.Query { through: Date?, spare_days: SpareDays = 0 }

fn Horizon.last_day(self, today: Date) -> Date {
  day = @through else days.date_of(today.day_number() + usual_days_ahead)
  if day > today { day } else { today }
}

pub data TaskView is Json {
  file: Text,
  nurse: Text,
  destination: Text,
  work: format.Flat<Work>,
  due: Date?,
}

// Where a task comes in a worklist. No two have the same place.
pub data Place is Json { due: Int, nurse: Text, file: Text, kind: Int, position: Int }
Place is Ordered

// A cursor is the last task's place and not a count, since people do their tasks between pages.
fn Place.to_cursor(self) -> Text { codec.base64_url(json.encode(self)) }

fn Place.from_cursor(cursor: Str) -> Place? {
  bytes = try codec.from_base64_exact(cursor, codec.base64_url_safe)
  json.try_decode<Place>(try bytes.utf8())
}

table rank(work: Work) -> Int {
  :late(_)    => 0
  :no_plan(_) => 1
  :set_terms  => 2
  :chase(_)   => 3
  :apply(_)   => 4
  :verify(_)  => 5
  :sign       => 6
}

pub data Listed { place: Place, task: TaskView }

fn show(
  caller: SignedIn<Text>,
  request: Request,
  horizon: Horizon,
  wanted: Wanted,
) -> Page<TaskView> {
  today = days.today(Clock.now())
  database.read(request, state => {
    page_for(state, access.viewer_for(state, caller), wanted, today, horizon)
  })
}

fn page_for(
  state: State,
  viewer: Viewer,
  wanted: Wanted,
  today: Date,
  horizon: Horizon,
) -> Page<TaskView> {
  ids = if viewer.is_staff() {
    state.files.all().keys()
  } else {
    state.files.all_with_key(it => it.party, viewer.id).keys()
  }

  through = horizon.last_day(today)
  var shortlist = Shortlist { after: Place.from_cursor(wanted.from), limit: wanted.limit }
  for id in ids {
    shortlist.add(tasks_for(state, viewer, id, today, through, horizon.spare_days))
  }

  shortlist.to_page()
}

pub fn tasks_for(
  state: State,
  viewer: Viewer,
  id: Str,
  today: Date,
  through: Date,
  spare_days: SpareDays,
) -> List<Listed> {
  // An employer who has lost that role is still in the index of a file's parties.
  opened = access.open(state, viewer, id, :read) catch error.Error { status: 404, .. } { return [] }
  file = opened.file
  found = file_tasks.list(opened, viewer, state.current_rules(file), today, through, spare_days)
  name_key = unicode.name_key(file.nurse.name)
  found.map(task => {
    Listed {
      place: Place {
        due: task.due?.day_number() else end_of_time,
        nurse: name_key,
        file: id,
        kind: rank(task.work),
        position: task.position,
      },
      task: TaskView {
        file: id,
        nurse: file.nurse.name,
        destination: file.terms.destination.name,
        work: format.Flat(copy task.work),
        due: task.due,
      },
    }
  })
}

// The first tasks that come after a cursor, in order. It keeps one more than a page, to tell
// whether there's another.
type Shortlist { after: Place?, limit: PageSize, kept: List<Listed> = [] }

fn Shortlist.add(edit self, take found: List<Listed>) {
  for listed in take found {
    if @after is some(last) and listed.place <= last { continue }
    at = @kept.partition_point(it => it.place < listed.place)
    @kept.insert(at, listed)
    @kept.truncate(@limit + 1)
  }
}

fn Shortlist.to_page(self) -> Page<TaskView> {
  Page {
    items: @kept.first_items(@limit).map(it => copy it.task),
    next: if @kept.size > @limit { @kept[@limit - 1].place.to_cursor() } else { none },
  }
}
