// The routes that offer leads.
import format { Flat }
import json { Json }
import server/http { Request, SignedIn }
import server/verbs { Verbs }
import ./access
import ./entry { Role }
import ./entry_routes { EntryReply }
import ./replies { PageSize }
import ./scoring { Verdict }
import ./search { Lead, PageQuery, Place, Roles, Search }
import ./state { database, State }

pub fn add_routes(edit router: http.Router<Text>) {
  router.read("GET /ancestors/:id/leads", list)
  router.read("GET /inbox", inbox)
}

// A common name doesn't reach this by itself, but does with the right parish or a close date.
const usual_min_score = 30

// `birth_range` is what the age in the entry implies.
data LeadReply is Json {
  ancestor: Text,
  verdict: Flat<Verdict>,
  role: Role,
  birth_range: Text?,
  entry: EntryReply,
}

fn reply_for(state: State, lead: Lead) -> LeadReply {
  claim identical(result.verdict.value, lead.verdict)

  entry = state.entry(lead.entry_id).entry
  LeadReply {
    ancestor: lead.ancestor_id,
    verdict: Flat(lead.verdict),
    role: lead.role,
    birth_range: entry.shown_birth_range(lead.role, lead.leeway).map(born => born.to_text()),
    entry: entry_routes.reply_for(state, lead.entry_id),
  }
}

fn roles_for(relatives: Bool) -> Roles {
  if relatives { :all } else { :own }
}

data LeadQuery is http.Query {
  min_score: Int = usual_min_score,
  limit: PageSize = 50,
  relatives: Bool = true,
}

data LeadList is Json { leads: List<LeadReply>, total: Int }

fn list(caller: SignedIn<Text>, request: Request, id: Str, query: LeadQuery) -> LeadList {
  database.read(request, state => {
    wanted = Search(state, access.viewer_for(caller), id, roles_for(query.relatives))
    best = wanted.best_leads(state, query.min_score, query.limit)
    LeadList { leads: best.leads.map(lead => reply_for(state, lead)), total: best.total }
  })
}

// `from` is the `next` of the page before.
data InboxQuery is http.Query {
  min_score: Int = usual_min_score,
  from: Text = "",
  limit: PageSize = 50,
  relatives: Bool = true,
}

data InboxPage { leads: List<LeadReply>, next: Text? }
InboxPage is Json { writes_null = true }

fn cursor_for(place: Place) -> Text { "{place.entry_id}.{place.ancestor_id}" }

// Anything but a cursor gets the first page, as it does in the other lists.
fn read_cursor(cursor: Str) -> Place? {
  (entry_id, ancestor_id) = cursor.cut('.')
  Place { entry_id, ancestor_id: try ancestor_id }
}

fn inbox(caller: SignedIn<Text>, request: Request, query: InboxQuery) -> InboxPage {
  database.read(request, state => {
    after = read_cursor(query.from)
    asked = PageQuery { min_score: query.min_score, after, limit: query.limit }
    page = search.inbox(state, access.viewer_for(caller), asked, roles_for(query.relatives))
    InboxPage {
      leads: page.leads.map(lead => reply_for(state, lead)),
      next: page.next.map(place => cursor_for(place)),
    }
  })
}
