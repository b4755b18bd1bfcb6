import server/scenarios { kill, start, stored_rows, wait }
import ./scenes {
  advance_drives, operator, put_file, recall, set_share, share_of, sign_up, wait_for_migration,
  with_server,
}

with scenarios

test "a file counts once for each member who wants it, and not at all on the fast disk" {
  with_server(() => {
    (ann, bo) = (sign_up("ann"), sign_up("bo"))
    _ = put_file(ann, "storm", "old", "wind")
    wait_for_migration()
    _ = put_file(ann, "storm", "new", "sleet")

    (first, second) = (recall(ann, "storm"), recall(ann, "storm"))
    _ = recall(bo, "storm")
    if each(true, false) { _ = advance_drives(operator()) }
    _ = ann.delete(first)
    expect share_of(ann) == `{"member":"ann","used":4,"deferred":0}`

    _ = ann.delete("{second}/files/old")
    expect share_of(ann) == `{"member":"ann","used":0,"deferred":0}`
    expect share_of(bo) == `{"member":"bo","used":4,"deferred":0}`
  })
}

test "a member sees only their own share, and operators see everyone's, in pages" {
  with_server(() => {
    (_, bo, olga) = (sign_up("ann"), sign_up("bo"), operator())
    expect bo.get("/shares").body == `{"items":[{"member":"bo","used":0,"deferred":0}],"next":null}`

    first = olga.get("/shares?limit=2")
    expect first.int_at("items.size") == 2
    expect first.text_at("items.0.member") == "olga" and first.text_at("items.1.member") == "ann"
    expect olga.get("/shares?limit=2&from={first.text_at("next")}").body == bo.get("/shares").body
  })
}

test "a member's own share replaces everyone's, outlasts a restart, and goes when they leave" {
  with_server(["SHARE_BYTES=1KB"], () => {
    (ann, bo, olga) = (sign_up("ann"), sign_up("bo"), operator())
    for name in ["ann", "bo"] { expect set_share(olga, name, 1 << 50).status() == 204 }
    for _ in 0..2 { expect olga.delete("/shares/bo").status() == 204 }

    kill()
    start([])
    expect ann.get("/shares").int_at("items.0.limit") == 1 << 50
    expect bo.get("/shares").int_at("items.0.limit") == 1000

    _ = ann.delete("/me")
    wait(5s)
    expect stored_rows("own_shares").is_empty()
    expect sign_up("ann").get("/shares").int_at("items.0.limit") == 1000
  })
}

test "a share is set only by an operator, for a member, and within its bounds" {
  with_server(() => {
    (ann, olga) = (sign_up("ann"), operator())
    for name in ["ann", "nobody"] {
      expect set_share(ann, name, 50).status() == 403
        and ann.delete("/shares/{name}").status() == 403
    }

    expect set_share(olga, "nobody", 50).status() == 404
    expect olga.delete("/shares/nobody").status() == 404
    for bytes in [-1, 0, (1 << 50) + 1] { expect set_share(olga, "ann", bytes).status() == 400 }
    expect olga.put("/shares/ann", `{}`).status() == 400
    expect stored_rows("own_shares").is_empty()
  })
}

test "a member can be given a share whatever their name is like" {
  (name, in_path) =
    each(("Ann", "ann"), ("ann@example.com", "ann@example.com"), ("zo%C3%AB", "zo%C3%AB"))
  with_server(() => {
    member = sign_up(name)
    expect set_share(operator(), in_path, 1).status() == 204
    expect member.get("/shares").int_at("items.0.limit") == 1
  })
}
