// The routes that put researchers in touch when they've accepted the same entry.
import json { Json }
import server/http { Request, Response, SignedIn }
import server/members { Members }
import server/private_rows { Private }
import server/verbs { Verbs }
import ./access { Viewer }
import ./entry { Role }
import ./replies { Paging }
import ./state { Contact, database, State }

pub fn add_routes(edit router: http.Router<Text>) {
  router.write("PUT /me/contact", set_contact)
  router.read("GET /introductions", list)
}

data NewContact is Json { contact: Contact }

// A blank contact removes it.
fn set_contact(caller: SignedIn<Text>, request: Request, new: NewContact) -> Response {
  database.write(request, caller, (state, tx) => {
    if new.contact.is_blank() {
      state.contacts.remove(tx.user_id)
    } else {
      state.contacts.put(tx.user_id, Private(tx.user_id, new.contact))
    }

    http.empty(204)
  })
}

// `role` is the person in the entry whom they accepted, who may not be the viewer's ancestor.
pub data Researcher is Json { name: Text, contact: Text?, role: Role }

pub fn researchers_for(
  state: State,
  accounts: Members,
  viewer: Viewer,
  ancestor_id: Str,
  entry_id: Str,
) -> List<Researcher> {
  var researchers = List<Researcher>(), seen = Set<(Text, Role)>()
  for other in access.introductions(state, viewer, ancestor_id, entry_id) {
    // The rows of someone who has left are deleted a little later.
    member = accounts.get(other.member_id) else continue
    if not seen.add((other.member_id, other.role)) { continue }
    researchers.push(Researcher { name: member.name, contact: other.contact, role: other.role })
  }

  researchers
}

data SharedEntry is Json { ancestor: Text, entry: Text, researchers: List<Researcher> }

data IntroductionPage { introductions: List<SharedEntry>, next: Text? }
IntroductionPage is Json { writes_null = true }

fn list(caller: SignedIn<Text>, request: Request, paging: Paging) -> IntroductionPage {
  accounts = database.members()
  database.read(request, state => {
    viewer = access.viewer_for(caller)
    rows = state.decisions.all().under(viewer.member_id())
    page = rows.page(paging.from, paging.limit, ((_, ancestor, entry), _) => {
      researchers = researchers_for(state, accounts, viewer, ancestor, entry)
      if researchers.is_empty() { none } else { SharedEntry { ancestor, entry, researchers } }
    })

    IntroductionPage { introductions: page.items, next: page.next }
  })
}
