import keys
import tasks
import server/scenarios
import ./club { mentor, send_approval, send_count, send_edit, send_wish, usual_stock, with_bench }
import ./parts { bench, gearbox_of }
import ./ratio { Ratio }

with scenarios
with Keys, keys.KeyChecks = club.secrets()

test "a result is used again only for its own design and wish, and while its gears are in stock" {
  wish = Wish { from_shaft: "a", to_shaft: "b", target_rpm: Ratio(600) }
  (two, one) = (Bin { teeth: 12, count: 2 }, Bin { teeth: 12, count: 1 })
  search = SearchRequest { plan: bench(), wish, bins: [two] }
  searched = SearchResult { search, proposal: propose(bench(), wish, [two]) }
  expect reuse_or_request_search(searched, bench(), wish, [two, Bin { teeth: 6, count: 2 }]).gearbox
    == gearbox_of([(12, 12)])

  expect reuse_or_request_search(none, bench(), wish, [two]) fails SearchRequest { .. }
  expect reuse_or_request_search(searched, bench(), wish, [one]) fails SearchRequest { .. }
  expect reuse_or_request_search(searched, bench(["c"]), wish, [two]) fails SearchRequest { .. }
  expect reuse_or_request_search(searched, bench(), Wish { ..wish, max_stages: 2 }, [
    two,
  ]) fails SearchRequest { .. }
}

test "when a gear runs out as a wish is made, the wish gets the best pair with it or without it" {
  with_bench(usual_stock, (ann, path) => {
    (reply, _) = simulate(
      only: [],
      () => tasks.all(() => send_wish(ann, path, "120"), () => send_count(mentor(), 60, 0, 2)),
    )
    expect reply.status() == 201 and reply.int_at("pair.driven_teeth") is 60 | 48
  })
}

test "when a wish races an edit, it's answered for the design before or after it" {
  with_bench(usual_stock, (ann, path) => {
    var slower = bench()
    slower.motors[0].rpm = Ratio(360)
    (reply, _) = simulate(
      only: [],
      () => tasks.all(() => send_wish(ann, path, "120"), () => send_edit(ann, path, 1, slower)),
    )
    expect reply.int_at("pair.driven_teeth") is 60 | 36 and reply.text_at("speed.rpm") == "120"
  })
}

test "when a wish races its design's deletion, no suggestion is left" {
  with_bench(usual_stock, (ann, path) => {
    (reply, deleted) =
      simulate(only: [], () => tasks.all(() => send_wish(ann, path, "120"), () => ann.delete(path)))
    expect reply.status() is 201 | 404 and deleted.status() == 204
    expect mentor().get("/suggestions").int_at("items.size") == 0
  })
}

test "when wishes race for a design's last pending place, one gets it" {
  set_time_limit(120s)
  with_bench(usual_stock, (ann, path) => {
    for _ in 0..99 { expect send_wish(ann, path, "120").status() == 201 }
    expect tasks.map_index(3, _ => send_wish(ann, path, "120").status()).sorted() == [201, 409, 409]
  })
}

test "a wish that's repeated with its key is saved once, and gets its first reply" {
  with_bench(usual_stock, (ann, path) => {
    retrying = ann.with_header("idempotency-key", "k")
    twins = simulate(only: [], () => tasks.map_index(2, _ => send_wish(retrying, path, "120")))
    expect twins[0].status() == 201 and twins[1].body == twins[0].body

    // A new wish would now be refused, since the shaft is no longer idle.
    expect send_approval(mentor(), twins[0]).status() == 200
    expect send_wish(retrying, path, "120").body == twins[0].body
    expect send_wish(retrying, path, "150").text_at("code") == "key_reused"
    expect ann.get("/suggestions").int_at("items.size") == 1
  })
}

test "whatever fails, a wish that's retried with its key is saved once" {
  set_time_limit(5m)
  with_bench(usual_stock, (ann, path) => {
    retrying = ann.with_header("idempotency-key", "k")
    _ = simulate(() => send_wish(retrying, path, "120"))
    expect send_wish(retrying, path, "120").status() == 201
    expect ann.get("/suggestions").int_at("items.size") == 1
  })
}
