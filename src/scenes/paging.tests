// Paging through the lists of tests.
import random
import server/scenarios { move_clock, start }
import ./asked { approve_daily, bursts, march, submit, today }
import ./steps { cancel, delete, listed_ids, open_g1, open_lab, with_server }

test "a page has 50 tests, or from 1 to 200 if it's given a limit" with scenarios {
  set_time_limit(120s)
  with_server(() => {
    olga = open_g1()
    newest_first = approve_daily(olga, 1000).map(approved => approved.text_at("id")).reversed()
    first = olga.get("/tests")
    expect listed_ids(first) == newest_first[..50] and first.json_at("next") != "null"
    expect listed_ids(olga.get("/tests?limit=200")) == newest_first[..200]
    for limit in [0, 201] { expect olga.get("/tests?limit={limit}").status() == 400 }
  })
}

test "paging goes on from a test that has been deleted" with scenarios {
  (query, order) = each(("limit=1", [2, 1, 0]), ("limit=1&pending=true", [0, 1, 2]))
  with_server(() => {
    (olga, ann) = open_lab()
    approved = ["01", "05", "06"].map(day => submit(ann, bursts(march("{day}T10:00:00"), 10)))
    first = ann.get("/tests?{query}")
    expect first.text_at("tests.0.id") == approved[order[0]].text_at("id")

    for i in order[..2] {
      expect cancel(ann, approved[i]).status() == 200 and delete(olga, approved[i]).status() == 204
    }

    // This one comes before the others in both orders, so it would show if the paging began again.
    expect submit(ann, bursts(march("01T08:00:00"), 10)).status() == 201
    rest = ann.get("/tests?{query}&from={first.text_at("next")}")
    expect rest.text_at("tests.0.id") == approved[order[2]].text_at("id")
    expect rest.json_at("next") == "null"
  })
}

test "a from that isn't this list's next gets 400, and a real one outlasts a restart"
    with scenarios {
  with_server(() => {
    (_, ann) = open_lab()
    ids = ["01", "02", "03"].map(
      day => submit(ann, bursts(march("{day}T10:00:00"), 10)).text_at("id")
    )
    first = ann.get("/tests?limit=1")
    expect listed_ids(first) == [ids[2]] and ann.get("/tests?limit=1&from=").body == first.body

    next = first.text_at("next")
    expect ann.get("/tests?from=null").status() == 400
    expect ann.get("/tests?from={next[..next.size - 3]}").status() == 400
    expect ann.get("/tests?from={next}&pending=true").status() == 400

    start([])
    expect listed_ids(ann.get("/tests?from={next}&limit=2")) == [ids[1], ids[0]]
  })
}

// Near misses: every way to cut it short, and some ways to change or lengthen it.
fn damaged(next: Str, edit rng: random.Rng) -> List<Text> {
  var texts: List<Text> = ["{next}{next}"]
  for at in 1..next.size { texts.push(next[..at]) }
  for letter in ["", "0", "a", "A", "-", "_", "%20", "%C3%A9"] {
    at = rng.below(next.size)
    texts.extend(["{next[..at]}{letter}{next[at + 1..]}", "{letter}{next}", "{next}{letter}"])
  }

  texts.filter(text => text != next)
}

test "in either list, only a real next is taken, and it gives just what comes after" (seed: u32)
    with scenarios {
  with_server(() => {
    var rng = random.new(seed)
    (olga, ann) = open_lab()
    for _ in 0..8 {
      expect submit(ann, bursts(today("1{rng.below(4)}:00:00"), 1)).status() == 201
    }

    pending = rng.below(2) == 0
    path = "/tests?pending={pending}"
    all = listed_ids(ann.get(path))
    seen = 1 + rng.below(7)
    next = ann.get("{path}&limit={seen}").text_at("next")
    for from in damaged(next, edit rng) + all {
      refused = ann.get("{path}&from={from}")
      expect refused.status() == 400 and all.all(id => not refused.contains(id))
    }

    expect ann.get("/tests?pending={not pending}&from={next}").status() == 400

    // Some tests end, and some are deleted, before the next page is asked for.
    for id in all.filter(_ => rng.below(3) == 0) {
      expect delete(olga, ann.post("/tests/{id}/cancel", "")).status() == 204
    }

    move_clock(50m * rng.below(6))
    start([])
    left = listed_ids(ann.get(path))
    limit = 1 + rng.below(8)
    expect listed_ids(ann.get("{path}&from={next}&limit={limit}"))
      == all[seen..].filter(id => left.has(id)).first_items(limit)
  })
}
