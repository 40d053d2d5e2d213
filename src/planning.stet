// The routes by which editors plan issues.
import json { Json }
import server/http { Created, Reply, Request, Response }
import server/verbs { Verbs }
import ./access { Editor }
import ./issue { Issue }
import ./state { database }
import ./wording { Title }

pub fn add_routes(edit router: http.Router<Text>) { router.write("POST /issues", create) }

data NewIssue is Json { title: Title, planned_at: Moment }
data Plan is Json { id: Text, title: Text, planned_at: Moment }

fn create(editor: Editor, request: Request, new: NewIssue) -> Response {
  database.write(request, editor.caller, (state, tx) => {
    id = tx.new_id()
    state.issues.insert(id, Issue { title: new.title, planned_at: new.planned_at })
    Created(Plan { id, title: new.title, planned_at: new.planned_at }).respond()
  })
}
