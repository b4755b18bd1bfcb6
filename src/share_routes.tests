import server/scenarios
import ./scenes {
  advance_drives, operator, put_file, recall, share_of, sign_up, wait_for_migration, with_server,
}

with scenarios

test "a file counts once for each member who wants it, and not at all on the fast disk" {
  with_server(() => {
    (ann, bo) = (sign_up("ann"), sign_up("bo"))
    _ = put_file(ann, "storm", "old", "wind")
    wait_for_migration()
    _ = put_file(ann, "storm", "new", "sleet")

    (first, second) = (recall(ann, "storm"), recall(ann, "storm"))
    _ = recall(bo, "storm")
    if each(true, false) { _ = advance_drives(operator()) }
    _ = ann.delete(first)
    expect share_of(ann) == `{"member":"ann","used":4}`

    _ = ann.delete("{second}/files/old")
    expect share_of(ann) == `{"member":"ann","used":0}`
    expect share_of(bo) == `{"member":"bo","used":4}`
  })
}

test "a member sees only their own share, and operators see everyone's, in pages" {
  with_server(() => {
    (_, bo, olga) = (sign_up("ann"), sign_up("bo"), operator())
    expect bo.get("/shares").body == `{"items":[{"member":"bo","used":0}],"next":null}`

    first = olga.get("/shares?limit=2")
    expect first.int_at("items.size") == 2
    expect first.text_at("items.0.member") == "olga" and first.text_at("items.1.member") == "ann"
    expect olga.get("/shares?limit=2&from={first.text_at("next")}").body == bo.get("/shares").body
  })
}
