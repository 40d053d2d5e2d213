import codec
import json
import tasks
import server/scenarios {
  becomes_true, count_files_containing, kill, Reply, start, TestClient, wait,
}
import ./draft { Draft, ImageName, Picture }
import ./magazine { Edition }
import ./samples { at, boat, clue, gif, illustrated_boat, jpeg, png, webp }
import ./scenes {
  add_issue, add_puzzle, in_magazine, member, placing, publisher, try_release, small_quota,
  upload_bytes, with_server, with_small_quota,
}

with scenarios

test "a puzzle needs its images to be placed, and subscribers get just those that it uses" {
  with_server(() => {
    (pia, sam, bo) = (publisher(), member("sam", "setter"), member("bo", "subscriber"))
    (issue, id) = (add_issue(pia, "2027-03-01"), add_puzzle(sam, illustrated_boat()))
    expect sam.get("/puzzles/{id}").json_at("missing_images") == `["field"]`
    expect pia.put("{issue}/puzzles/{id}", `{}`).text_at("error") == "missing_image"

    for name in ["field", "sketch"] {
      expect sam.call_with_bytes("PUT", "/puzzles/{id}/images/{name}", png()).status() == 204
    }

    expect sam.get("/puzzles/{id}").json_at("images") == `["field","sketch"]`
    expect pia.put("{issue}/puzzles/{id}", `{}`).status() == 200
    expect sam.call_with_bytes("PUT", "/puzzles/{id}/images/field", png()).text_at("error")
      == "placed"
    expect sam.delete("/puzzles/{id}/images/field").text_at("error") == "placed"

    printed = "/magazine/puzzles/{id}/images"
    expect bo.get("{printed}/1").status() == 404
    expect try_release(pia, issue).status() == 200
    expect bo.get("{printed}/1").bytes() == png()
    expect bo.get("{printed}/1").header("content-type") == "image/png"
    expect bo.get("{printed}/sketch").status() == 404
  })
}

test "an image is for its puzzle's setter, has to be a picture, and goes with its puzzle" {
  with_server(() => {
    (sam, siv) = (member("sam", "setter"), member("siv", "setter"))
    id = add_puzzle(sam, illustrated_boat())
    image = "/puzzles/{id}/images/field"
    expect sam.call_with_bytes("PUT", image, "<svg onload='alert(1)'/>").status() == 415
    expect sam.call_with_bytes("PUT", image, png()).status() == 204
    expect siv.call_with_bytes("PUT", image, png()).status() == 404
    expect siv.get(image).status() == 404 and siv.delete(image).status() == 404
    expect sam.get(image).bytes() == png()

    expect sam.delete(image).status() == 204 and sam.get(image).status() == 404

    // A file is kept for as long as any row holds it.
    expect sam.call_with_bytes("PUT", image, concat([png(), "a rye field"])).status() == 204
    expect count_files_containing("a rye field") > 0
    expect sam.delete("/puzzles/{id}").status() == 204
    expect becomes_true(1m, () => count_files_containing("a rye field") == 0)
  })
}

test "two puzzles' images of one name each keep their own bytes and type, and a GIF is refused" {
  var draft = boat()
  draft.pictures[0].image = "foto"
  uploads = [(jpeg(), "image/jpeg"), (webp(), "image/webp")]
  with_server(() => {
    (pia, bo) = (publisher(), member("bo", "subscriber"))
    issue = add_issue(pia, "2027-03-01")
    ids = uploads.map(((bytes, _)) => {
      id = add_puzzle(pia, draft)
      expect pia.call_with_bytes("PUT", "/puzzles/{id}/images/foto", bytes).status() == 204
      expect pia.call_with_bytes("PUT", "/puzzles/{id}/images/foto", gif()).status() == 415
      expect pia.put("{issue}/puzzles/{id}", `{}`).status() == 200
      id
    })

    expect try_release(pia, issue).status() == 200
    for i, (bytes, media_type) in uploads {
      sent = bo.get("/magazine/puzzles/{ids[i]}/images/1")
      expect sent.bytes() == bytes and sent.header("content-type") == media_type
    }
  })
}

test "an image that's still arriving when its puzzle is placed is refused" {
  with_server(() => {
    pia = publisher()
    (issue, id) = (add_issue(pia, "2027-03-01"), add_puzzle(pia, illustrated_boat()))
    image = "/puzzles/{id}/images/field"
    expect pia.call_with_bytes("PUT", image, png()).status() == 204

    (upload, placing) = tasks.all(
      () => pia.with_slow_body(10s).call_with_bytes("PUT", image, png() + png()),
      () => {
        wait(5s)
        pia.put("{issue}/puzzles/{id}", `{}`)
      },
    )

    expect placing.status() == 200 and upload.text_at("error") == "placed"
    expect pia.get(image).bytes() == png()
  })
}

test "a puzzle has at most 100 images" {
  with_server(() => {
    pia = publisher()
    images = "/puzzles/{add_puzzle(pia, illustrated_boat())}/images"
    for n in 1..=100 {
      expect pia.call_with_bytes("PUT", "{images}/{n}", png()).status() == 204
    }

    expect pia.call_with_bytes("PUT", "{images}/101", png()).status() == 409
  })
}

// A row of three pictures, and then ELEFANT, which is the prize phrase too.
fn elephant(names: [ImageName?]) -> Draft {
  Draft {
    title: "Djur",
    rows: 1,
    columns: 10,
    pictures: List.filled_by(3, i => Picture {
      at: at(1, i + 1),
      rows: 1,
      columns: 1,
      caption: "Vy",
      image: names[i],
    }),
    clues: [clue(at(1, 3), :right, "", "elefant")],
    prize: [List.filled_by(7, i => at(1, i + 4))],
  }
}

fn numbered_png(number: Int) -> List<u8> { concat([png(), "{number}"]) }

// Uploads a different image under each name, and releases the puzzle. Returns its issue and its id.
fn release_with_images(
  editor: TestClient,
  setter: TestClient,
  draft: Draft,
  names: [ImageName],
) -> (Text, Text) {
  (issue, id) = (add_issue(editor, "2027-03-01"), add_puzzle(setter, draft))
  for i, name in names {
    expect setter.call_with_bytes("PUT", "/puzzles/{id}/images/{name}", numbered_png(i)).status()
      == 204
  }

  expect editor.put("{issue}/puzzles/{id}", placing(draft)).status() == 200
  expect editor.get("{issue}/warnings").json_at("prize_giveaways") == "[]"
  expect try_release(editor, issue).status() == 200
  (issue, id)
}

test "subscribers get an image by its picture's position, and never by its name" {
  var draft = elephant([none, "elefant", "2"])
  if each(true, false) { draft.prize = [] }
  with_server(() => {
    (pia, sam, bo) = (publisher(), member("sam", "setter"), member("bo", "subscriber"))
    (issue, id) = release_with_images(pia, sam, draft, ["elefant", "2"])
    printed = bo.get(in_magazine(issue))
    expect not printed.contains("elefant")
    expect printed.json_at("puzzles.0.pictures.0")
      == `{"at":{"row":1,"column":1},"rows":1,"columns":1,"caption":"Vy"}`

    images = "/magazine/puzzles/{id}/images"
    for i, position in ["2", "3"] {
      expect printed.json_at("puzzles.0.pictures.{i + 1}.image") == json.quote(position)
      expect bo.get("{images}/{position}").bytes() == numbered_png(i)
    }

    for other in [
      "1", "4", "02", "elefant", "giraff", "0", "-1", "+2", "2.0", "ELEFANT", "2%20",
      "18446744073709551618",
    ] {
      refused = bo.get("{images}/{other}")
      expect refused.status() == 404 and refused.body == bo.get("{images}/1").body
    }

    expect sam.get("/puzzles/{id}/images/elefant").bytes() == numbered_png(0)
    expect pia.get("/puzzles/{id}").text_at("draft.pictures.1.image") == "elefant"
  })
}

// Two pictures can share a name, and a name can look like a position.
const some_names: List<ImageName> = ["1", "2", "3", "elefant", "a_b-c"]
type WhichName = Int where 0 <= it <= 4

// All that a subscriber can get of a puzzle, without the ids and the times.
fn seen_by(subscriber: TestClient, issue: Str, id: Str) -> List<Text> {
  edition = json.decode<Edition>(subscriber.get(in_magazine(issue)).body)
  [json.encode(edition.puzzles[0].blank.value)] + some_names.map(name => {
    reply = subscriber.get("/magazine/puzzles/{id}/images/{name}")
    headers = reply.header_text.lines().filter(line => line.cut(':').0 is not "date" | "etag")
    "{reply.status()} {headers} {codec.hex(reply.bytes())}"
  })
}

test "subscribers get the same whatever a puzzle's images are named" (
  used: [WhichName?; 3],
  shift: WhichName,
) {
  set_time_limit(5m)
  with_server(() => {
    (pia, bo) = (publisher(), member("bo", "subscriber"))
    seen = [0, shift].map(by => {
      names = List.filled_by(5, i => copy some_names[(i + by) % 5])
      draft = Draft { ..elephant(used.map(which => which.map(i => copy names[i]))), prize: [] }
      (issue, id) = release_with_images(pia, pia, draft, names)
      seen_by(bo, issue, id)
    })

    expect seen[0] == seen[1]
  })
}

test "a setter can fill their quota exactly, and a release makes room" {
  mib = small_quota / 1_024  // at the scale of a quota of 1 GiB
  with_small_quota(() => {
    (pia, sam) = (publisher(), member("sam", "setter"))
    ids = List.filled_by(53, _ => add_puzzle(sam, boat()))
    for id in ids[..51] {
      expect upload_bytes(sam, id, "photo", 20 * mib).status() == 204
    }

    refused = upload_bytes(sam, ids[51], "photo", 20 * mib)
    expect refused.status() == 403 and refused.text_at("error") == "over_quota"
    expect refused.text_at("message").contains("unreleased puzzles have no room")
    expect sam.get("/puzzles/{ids[51]}").json_at("images") == "[]"
    for _ in 0..2 {
      expect upload_bytes(sam, ids[51], "photo", 4 * mib).status() == 204
    }

    expect upload_bytes(sam, ids[51], "photo", 4 * mib + 1).status() == 403
    expect sam.get("/puzzles/{ids[51]}/images/photo").bytes().size == 4 * mib

    issue = add_issue(pia, "2027-03-01")
    expect pia.put("{issue}/puzzles/{ids[0]}", `{}`).status() == 200
    expect upload_bytes(sam, ids[52], "photo", 20 * mib).status() == 403
    expect try_release(pia, issue).status() == 200
    expect upload_bytes(sam, ids[52], "photo", 20 * mib).status() == 204
  })
}

test "uploads that arrive at once can't share the same room" {
  with_small_quota(() => {
    pia = publisher()
    ids = List.filled_by(3, _ => add_puzzle(pia, boat()))
    statuses = simulate(only: [], () => {
      tasks.map_index(3, i => upload_bytes(pia, ids[i], "photo", small_quota / 2).status())
    })

    expect statuses.sorted() == [204, 204, 403]
  })
}

type WhichPuzzle = Int where 0 <= it <= 3
type Units = Int where 1 <= it <= 3

type Step =
  | upload(puzzle: WhichPuzzle, is_sketch: Bool, units: Units, by_editor: Bool)
  | delete_image(WhichPuzzle)
  | delete_puzzle(WhichPuzzle)
  | place(WhichPuzzle)
  | release(WhichPuzzle)
  | restart

data ModelPuzzle { id: Text, setter: Int, sizes: Map<Text, Int> = Map(), counts: Bool = true }

fn bytes_in_use(puzzles: [ModelPuzzle], setter: Int) -> Int {
  puzzles.filter(it => it.setter == setter and it.counts).sum(it => it.sizes.values().sum())
}

test "a setter's room is always the quota, less the images of their unreleased puzzles" (
  steps: [Step; 12],
) {
  set_time_limit(5m)
  unit = small_quota / 5
  with_small_quota(() => {
    (pia, setters) = (publisher(), [member("sam", "setter"), member("siv", "setter")])

    // The first four are being drafted. When one leaves, it moves to the end of the list.
    var model = List<ModelPuzzle>()
    for setter in [0, 0, 0, 1] {
      id = add_puzzle(setters[setter], boat())
      expect upload_bytes(setters[setter], id, "photo", unit).status() == 204
      model.push(ModelPuzzle { id, setter, sizes: Map.of_pairs([("photo", unit)]) })
    }

    for step in steps {
      match step {
        :upload(which, is_sketch, units, by_editor) => {
          (name, setter) = (if is_sketch { "sketch" } else { "photo" }, model[which].setter)
          var wanted = copy model
          wanted[which].sizes[name] = units * unit
          fits = bytes_in_use(wanted, setter) <= small_quota
          reply = upload_bytes(
            if by_editor { pia } else { setters[setter] },
            model[which].id,
            name,
            units * unit,
          )
          expect reply.status() == if fits { 204 } else { 403 }
          if fits { model = wanted }
        }
        :delete_image(which) => if model[which].sizes.swap_remove("photo") is not none {
          expect pia.delete("/puzzles/{model[which].id}/images/photo").status() == 204
        }
        :delete_puzzle(which) | :place(which) | :release(which) => {
          left = copy model[which]
          if step is :delete_puzzle(_) {
            expect pia.delete("/puzzles/{left.id}").status() == 204
          } else {
            issue = add_issue(pia, "2027-03-01")
            expect pia.put("{issue}/puzzles/{left.id}", `{}`).status() == 200
            if step is :release(_) { expect try_release(pia, issue).status() == 200 }
          }

          model[which] = ModelPuzzle {
            id: add_puzzle(setters[left.setter], boat()),
            setter: left.setter,
          }

          model.push(ModelPuzzle { ..left, counts: step is :place(_) })
        }
        :restart => {
          kill()
          start([])
        }
      }
    }

    for i, setter in setters {
      (id, room) = (add_puzzle(setter, boat()), small_quota - bytes_in_use(model, i))
      expect upload_bytes(setter, id, "photo", room + 1).text_at("error") == "over_quota"
      if room > 0 {
        expect upload_bytes(setter, id, "photo", room).status() == 204
      }
    }
  })
}
