// Urgent recalls, as members see them.
import server/scenarios { kill, start }
import ./scenes { put_file, recall, sign_up, statuses, with_server }

with scenarios

test "a recall is urgent only if it asks to be, and stays so after a restart" {
  (field, shown) = each(("", "false"), (`,"urgent":false`, "false"), (`,"urgent":true`, "true"))
  with_server(() => {
    ann = sign_up("ann")
    _ = put_file(ann, "storm", "a", "wind")
    made = ann.post("/recalls", `{"experiment":"storm"` + field + "}")
    expect made.status() == 201 and made.json_at("urgent") == shown

    kill()
    start([])
    expect ann.get("/recalls/{made.text_at("id")}").json_at("urgent") == shown
    expect ann.get("/recalls").json_at("items.0.urgent") == shown
  })
}

test "any other value for urgent is refused, and makes nothing" {
  with_server(() => {
    ann = sign_up("ann")
    _ = put_file(ann, "storm", "a", "wind")
    for value in [`"soon"`, `"true"`, "1", "0", "null", "[]"] {
      expect ann.post("/recalls", `{"experiment":"storm","urgent":` + value + "}").status() == 400
    }

    expect ann.get("/recalls").int_at("items.size") == 0
  })
}

test "an urgent recall of a file on disk is ready at once, and no tape waits" {
  with_server(() => {
    ann = sign_up("ann")
    _ = put_file(ann, "storm", "a", "wind")
    expect statuses(ann, recall(ann, "storm", urgent: true)) == ["ready"]
    expect ann.get("/status").json_at("waiting") == "[]"
  })
}
