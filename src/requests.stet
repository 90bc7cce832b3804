// The routes for requests as a whole.
import json { Json }
import server/http { Created, Reply, Response, Staff }
import server/private_rows { Private }
import server/verbs { Verbs }
import ./checklist { Checklist }
import ./slots { Slot, Slots }
import ./state { database, Request, Title }

pub fn add_routes(edit router: http.Router<Text>) { router.write("POST /requests", create) }

data NewRequest is Json { title: Title, slots: Slots }
data RequestView is Json { id: Text, title: Text, slots: List<Slot> }

fn create(staff: Staff<Text>, call: http.Request, new: NewRequest) -> Response {
  database.write(call, staff, (state, tx) => {
    id = tx.new_id()
    state.requests.insert(id, Private(id, Request {
      title: new.title,
      checklist: Checklist(new.slots),
    }))

    Created(RequestView { id, title: new.title, slots: new.slots }).respond()
  })
}
