import tasks
import server/scenarios { wait }
import ./samples { illustrated_boat, png }
import ./scenes { add_issue, add_puzzle, member, publisher, try_release, with_server }

with scenarios

test "a puzzle needs its images to be placed, and subscribers get just those that it uses" {
  with_server(() => {
    (eva, sam, bo) = (publisher(), member("sam", "setter"), member("bo", "subscriber"))
    (issue, id) = (add_issue(eva, "2027-03-01"), add_puzzle(sam, illustrated_boat()))
    expect sam.get("/puzzles/{id}").json_at("missing_images") == `["field"]`
    expect eva.put("{issue}/puzzles/{id}", `{}`).text_at("error") == "missing_image"

    for name in ["field", "sketch"] {
      expect sam.call_with_bytes("PUT", "/puzzles/{id}/images/{name}", png()).status() == 204
    }

    expect sam.get("/puzzles/{id}").json_at("images") == `["field","sketch"]`
    expect eva.put("{issue}/puzzles/{id}", `{}`).status() == 200
    expect sam.call_with_bytes("PUT", "/puzzles/{id}/images/field", png()).text_at("error")
      == "placed"
    expect sam.delete("/puzzles/{id}/images/field").text_at("error") == "placed"

    printed = "/magazine/puzzles/{id}/images"
    expect bo.get("{printed}/field").status() == 404
    expect try_release(eva, issue).status() == 200
    expect bo.get("{printed}/field").bytes() == png()
    expect bo.get("{printed}/field").header("content-type") == "image/png"
    expect bo.get("{printed}/sketch").status() == 404
  })
}

test "an image is for its puzzle's setter, has to be a picture, and goes with its puzzle" {
  with_server(() => {
    (sam, siv) = (member("sam", "setter"), member("siv", "setter"))
    id = add_puzzle(sam, illustrated_boat())
    image = "/puzzles/{id}/images/field"
    expect sam.call_with_bytes("PUT", image, "<svg onload='alert(1)'/>").status() == 415
    expect sam.call_with_bytes("PUT", image, png()).status() == 204
    expect siv.call_with_bytes("PUT", image, png()).status() == 404
    expect siv.get(image).status() == 404 and siv.delete(image).status() == 404
    expect sam.get(image).bytes() == png()

    expect sam.delete(image).status() == 204 and sam.get(image).status() == 404
    expect sam.call_with_bytes("PUT", image, png()).status() == 204
    expect sam.delete("/puzzles/{id}").status() == 204
    expect scenarios.stored_rows("images").size == 0
  })
}

test "an image that's still arriving when its puzzle is placed is refused" {
  with_server(() => {
    eva = publisher()
    (issue, id) = (add_issue(eva, "2027-03-01"), add_puzzle(eva, illustrated_boat()))
    image = "/puzzles/{id}/images/field"
    expect eva.call_with_bytes("PUT", image, png()).status() == 204

    (upload, placing) = tasks.all(
      () => eva.with_slow_body(10s).call_with_bytes("PUT", image, png() + png()),
      () => {
        wait(5s)
        eva.put("{issue}/puzzles/{id}", `{}`)
      },
    )

    expect placing.status() == 200 and upload.text_at("error") == "placed"
    expect eva.get(image).bytes() == png()
  })
}

test "a puzzle has at most 100 images" {
  with_server(() => {
    eva = publisher()
    images = "/puzzles/{add_puzzle(eva, illustrated_boat())}/images"
    for n in 1..=100 {
      expect eva.call_with_bytes("PUT", "{images}/{n}", png()).status() == 204
    }

    expect eva.call_with_bytes("PUT", "{images}/101", png()).status() == 409
  })
}
