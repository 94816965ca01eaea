// The routes for parishes, which all members share.
import json { Json }
import server/http { Created, Reply, Request, Response, SignedIn }
import server/verbs { Verbs }
import ./parish { Parish }
import ./state { database, ParishRow }

pub fn add_routes(edit router: http.Router<Text>) { router.write("POST /parishes", add) }

data ParishReply is Json { id: Text, name: Text, latitude: F64, longitude: F64 }

fn reply_for(id: Str, parish: Parish) -> ParishReply {
  ParishReply { id, name: parish.name, latitude: parish.latitude, longitude: parish.longitude }
}

fn add(caller: SignedIn<Text>, request: Request, parish: Parish) -> Response {
  database.write(request, caller, (state, tx) => {
    id = tx.new_id()
    state.parishes.insert(id, ParishRow { added_by: tx.user_id, parish })
    Created(reply_for(id, parish)).respond()
  })
}
