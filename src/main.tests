// These tests find each route by themselves. The scenes for each subject are in scenes/.
import json
import server/access_test { Customer }
import server/request_search
import server/scenarios
import ./plain_site { PlainSite, closed, days, open_on }
import ./scenes/asked { bursts, check_only, submit, today }
import ./scenes/steps {
  add_engineer, cancel, credentials, delete, limit_g1, log_in, put_band, put_site, with_server,
}

// Shows the tests below a request that works for each route.
fn set_up_engineer(name: Str) -> Customer {
  olga = log_in("olga")
  _ = limit_g1(olga, 36_000)
  _ = put_band(olga, "spare-{name}", 100, 200, 1000)
  for day in days {
    hours = open_on([day, "mon"], "08:00", "18:00")
    _ = put_site(olga, PlainSite { hours, closures: [closed(1, 2), closed(3, 4)] })
  }

  same_password =
    json.object().put("old_password", "{name} password").put("password", "{name} password")
  _ = add_engineer(olga, name).post("/password", same_password.finish())
  engineer = log_in(name)
  _ = check_only(engineer, bursts(today("10:00:00"), 10))
  _ = submit(engineer, bursts(today("10:00:00"), 10))
  _ = cancel(engineer, submit(engineer, bursts(today("10:30:00"), 10)))
  _ = delete(olga, cancel(engineer, submit(engineer, bursts(today("10:30:00"), 10))))

  leaver_id = olga.post("/members", credentials("{name}-leaver")).text_at("id")
  leaver = log_in("{name}-leaver")
  _ = olga.delete("/members/{leaver_id}")

  Customer {
    people: [engineer],
    staff: [olga],
    staff_only: ["/members/*", "PUT DELETE /bands/:name", "PUT /site", "DELETE /tests/:id"],
    refused: [(leaver, "/* except /login /healthz")],
  }
}

test "one engineer can't change another's tests, or use an officer's routes" with scenarios {
  set_time_limit(5m)
  access_test.run(with_server, set_up_engineer, [
    :shared("GET /tests/*"),
    :shared("GET /bands"),
    :shared("GET /site"),
    :shared_reply("POST /checks"),
    :shared_reply("POST /tests"),
  ])
}

test "no sequence of requests breaks a rule or causes a panic" (seed: request_search.Seed)
    with scenarios {
  request_search.run(with_server, seed, set_up_engineer)
}
