// The routes for the images that fill a puzzle's pictures. A draft refers to each by its name.
import error
import settings
import system
import server/attachments
import server/http { Request, Response }
import server/rules
import server/verbs { Verbs }
import ./access { Setter, Subscriber, Viewer }
import ./draft { ImageName }
import ./puzzles
import ./state { database, Image, max_images_per_puzzle, max_puzzles_per_setter, State }
import ./unfinished

const max_image_bytes = 20 << 20

// How much room each setter has for the images of their unreleased puzzles.
pub data Quota { bytes: Size }

// The library's own limits count released images too, so a setter mustn't be able to reach them.
pub const file_limits = attachments.Options {
  max_bytes_per_owner: system.no_limit,
  max_files_per_owner: max_puzzles_per_setter * max_images_per_puzzle,
}

pub fn add_routes(edit router: http.Router<Text>) {
  router.with(http.Options { max_body: max_image_bytes, stream_body: true }, group => {
    group.write_stream("PUT /puzzles/:id/images/:name", upload)
  })

  router.write("DELETE /puzzles/:id/images/:name", delete)
  router.stream("GET /puzzles/:id/images/:name", show_to_setter)
  router.stream("GET /magazine/puzzles/:puzzle/images/:name", show_to_subscriber)
}

fn upload(setter: Setter, edit out: http.Stream, request: Request, id: Str, name: ImageName) {
  reservation = unfinished.reserve(setter_to_charge(setter, request, id), declared_bytes(request))
  has_room = reservation is not none
  attachments.receive_only(
    [:png, :jpeg, :webp],
    request,
    rules.caller(setter.caller),
    database.upload_folder(),
    max_image_bytes,
    edit out,
    database,
    (state, tx) => {
      // Refusing is left until here, so that a repeated request, a 404 and a 409 come first.
      owner = puzzles.puzzle_to_change(state, access.writer_for(tx), id).setter
      if not has_room {
        fail error.with_retry_after(
          error.unavailable("the setter's unfinished uploads are full"),
          5s,
        )
      }

      owner
    },
    (state, tx, file, file_type) => {
      // The puzzle may have been placed or deleted while the image arrived.
      owner = puzzles.puzzle_to_change(state, access.writer_for(tx), id).setter
      state.images.put((id, name), Image { file, media_type: file_type.media_type })
      check_quota(state, owner)
      http.empty(204)
    },
  )
}

// Someone who may not see the puzzle mustn't take its setter's room, even for a moment.
fn setter_to_charge(setter: Setter, request: Request, id: Str) -> Text {
  viewer = access.viewer_for(setter.caller)
  database.read(request, state => access.puzzle(state, viewer, id).setter catch _ { viewer.id })
}

// An upload that's sent in chunks gives no size, and may turn out to be the largest.
fn declared_bytes(request: Request) -> Size {
  length = request.header("content-length") else return max_image_bytes
  Size(length.to_int() else panic("the library refuses a length that isn't a number"))
}

fn check_quota(state: State, setter: Str) {
  if state.unreleased_image_bytes(setter) > settings.Given<Quota>.get().bytes {
    fail error.forbidden(
      "The setter's unreleased puzzles have no room for this image. Delete some of their images.",
      code: "over_quota",
    )
  }
}

fn delete(setter: Setter, request: Request, id: Str, name: ImageName) -> Response {
  database.write(request, setter.caller, (state, tx) => {
    _ = puzzles.puzzle_to_change(state, access.writer_for(tx), id)
    if not state.images.has((id, name)) { fail error.not_found() }
    state.images.remove((id, name))
    http.empty(204)
  })
}

fn show_to_setter(
  setter: Setter,
  edit out: http.Stream,
  request: Request,
  id: Str,
  name: ImageName,
) {
  image = database.read(request, state => {
    _ = access.puzzle(state, access.viewer_for(setter.caller), id)
    error.found(state.images.get((id, name)))
  })

  attachments.show(request, database.upload_folder(), image.file, image.media_type, edit out)
}

// Here `name` is a picture's position. It takes any text, so that every wrong one gets the
// same 404.
fn show_to_subscriber(
  subscriber: Subscriber,
  edit out: http.Stream,
  request: Request,
  puzzle: Str,
  name: Str,
) {
  image = database.read(request, state => {
    printed_image(state, access.viewer_for(subscriber.caller), puzzle, name)
  })

  attachments.show(request, database.upload_folder(), image.file, image.media_type, edit out)
}

pub fn printed_image(state: State, viewer: Viewer, puzzle: Str, position: Str) -> Image {
  claim if succeeds {
    state.issue_with(puzzle) is some(id) and state.issues.row(id)?.released_at is not none
  }

  claim if succeeds {
    access.stored_draft(state, puzzle) is some(draft) and any i, picture in draft.pictures {
      position == "{i + 1}"
        and picture.image is some(name)
        and state.images.row((puzzle, name)) == result
    }
  }

  issue = error.found(state.issue_with(puzzle))
  access.released_issue(state, viewer, issue).image(state, puzzle, position)
}
