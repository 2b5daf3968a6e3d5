// Logging in, what each role may do, and shutting a member out.
import json
import tasks
import server/scenarios { TestClient, anonymous, as_user, start }
import ./asked { bursts, submit, today }
import ./steps {
  add_engineer, all_data, cancel, credentials, delete, limit_g1, log_in, login_reply,
  officer_settings, open_g1, open_lab, put_band, put_site, usual_site, with_server,
}

fn add_officer(name: Str) -> TestClient {
  start(officer_settings(name))
  log_in(name)
}

fn member_path(name: Str) -> Text { "/members/{login_reply(name).text_at("id")}" }

fn expect_shut_out(client: TestClient, name: Str) {
  expect limit_g1(client, 3_600_000).status() == 401
  refused = login_reply(name)
  expect refused.status() == 403 and refused.text_at("error") == "shut_out"
}

test "an engineer can't change a limit or an account" with scenarios {
  with_server(() => {
    olga = log_in("olga")
    ann = add_engineer(olga, "ann")
    expect put_band(ann, "g1", 100, 200, 36_000).status() == 403
    expect ann.delete("/bands/g1").status() == 403
    expect ann.post("/members", credentials("bo")).status() == 403
    expect ann.get("/members").status() == 403

    _ = add_engineer(olga, "bo")
    for name in ["olga", "ann", "bo"] {
      expect ann.delete(member_path(name)).status() == 403
      expect login_reply(name).status() == 200
    }
  })
}

test "an engineer changes their password, and is shut out when they leave" with scenarios {
  with_server(() => {
    olga = log_in("olga")
    id = olga.post("/members", credentials("ann")).text_at("id")
    changed =
      log_in("ann").post("/password", `{"old_password":"ann password","password":"only mine now"}`)
    expect anonymous().post("/login", credentials("ann")).status() == 401

    expect olga.delete("/members/{id}").status() == 204
    expect as_user("ann").with_login(changed).post("/logout", "").status() == 401
    expect anonymous().post("/login", `{"name":"ann","password":"only mine now"}`).status() == 403
  })
}

test "logging out ends just one session, and the list shows who is shut out" with scenarios {
  with_server(() => {
    olga = open_g1()
    added = olga.post("/members", credentials("erik"))
    expect added.json_at("disabled") == "false"

    (first, second) = (log_in("erik"), log_in("erik"))
    expect first.post("/logout", "").status() == 204
    expect first.get("/bands").status() == 401 and second.get("/bands").status() == 200

    expect olga.delete("/members/{added.text_at("id")}").status() == 204
    listed = json.parse(olga.get("/members").body)
    flags = listed.at("members")
      .items()
      .map(member => (member.at("name").text(), member.at("shut").bool()))
    expect flags.sorted() == [("erik", true), ("olga", false)]
  })
}

test "the officer can't shut herself out" with scenarios {
  has_colleague = each(false, true)
  with_server(() => {
    if has_colleague { _ = add_officer("omar") }
    olga = log_in("olga")
    refused = olga.delete(member_path("olga"))
    expect refused.status() == 403 and refused.text_at("error") == "outranked"
    expect olga.delete("/members/{login_reply("olga").text_at("id").upper_ascii()}").status() == 404
    expect olga.delete("/members/nobody").status() == 404
  })
}

test "an officer who is shut out stays out, and her bands and tests stay" with scenarios {
  with_server(() => {
    (olga, _) = open_lab()
    omar = add_officer("omar")
    expect submit(olga, bursts(today("10:00:00"), 20)).status() == 201
    bands = omar.get("/bands")
    tests = omar.get("/tests")

    expect omar.delete(member_path("olga")).status() == 204
    expect_shut_out(olga, "olga")

    scenarios.power_loss()
    for name in ["olga", "Olga"] {
      start(["OFFICER_NAME={name}", "OFFICER_PASSWORD=olga password"])
      expect_shut_out(olga, "olga")
      expect omar.get("/members").int_at("members.size") == 3
    }

    expect omar.get("/bands").body == bands.body and omar.get("/tests").body == tests.body
  })
}

test "when officers shut each other out at once, one is always left" with scenarios {
  count = each(2, 3)
  with_server(() => {
    names = ["olga", "omar", "oona"].first_items(count)
    officers = names.map(name => add_officer(name))
    paths = names.map(name => member_path(name))

    // Each shuts out the next, and the last shuts out the first.
    statuses = simulate(only: [], () => tasks.map_index(count, i => {
      officers[i].delete(paths[(i + 1) % count]).status()
    }))

    expect 1 <= statuses.count(status => status == 204) < count
    for i, status in statuses {
      next = (i + 1) % count
      if status == 204 {
        expect_shut_out(officers[next], names[next])
      } else {
        expect status == 401 or status == 403
        expect_shut_out(officers[i], names[i])
        expect put_band(officers[next], "g1", 100, 200, 36_000).status() == 200
      }
    }
  })
}

type Write =
  | set_band
  | remove_band
  | set_site
  | submit
  | cancel
  | delete
  | add_member
  | shut_out
  | password
  | login

test "a request that's under way changes nothing once its member is shut out" with scenarios {
  write = each(Write.all)
  with_server(() => {
    (olga, ann) = open_lab()
    omar = add_officer("omar")
    approved = submit(ann, bursts(today("10:00:00"), 20))
    if write is :delete { expect cancel(ann, approved).status() == 200 }
    (olgas_path, anns_path) = (member_path("olga"), member_path("ann"))

    (reply, when_shut_out) = simulate(
      only: [],
      () => tasks.all(
        () => match write {
          :set_band => limit_g1(olga, 3_600_000)
          :remove_band => olga.delete("/bands/g2")
          :set_site => put_site(olga, usual_site())
          :submit => submit(olga, bursts(today("10:00:00"), 1))
          :cancel => cancel(olga, approved)
          :delete => delete(olga, approved)
          :add_member => olga.post("/members", credentials("spare"))
          :shut_out => olga.delete(anns_path)
          :password =>
            olga.post("/password", `{"old_password":"olga password","password":"olga password"}`)
          :login => login_reply("olga")
        },
        () => {
          expect omar.delete(olgas_path).status() == 204
          all_data(omar)
        },
      ),
    )

    expect reply.status() is 200..=204 | 401 | 403
    expect_shut_out(olga, "olga")
    if write is :password | :login and reply.status() == 200 {
      expect_shut_out(as_user("olga").with_login(reply), "olga")
    }

    expect all_data(omar) == when_shut_out
  })
}

test "a request whose body is held back until its member is shut out changes nothing"
    with scenarios {
  with_server(() => {
    omar = add_officer("omar")
    body = `{"low_hz":100,"high_hz":200,"limit_ms":3600000}`
    head = [
      "PUT /bands/g1 HTTP/1.1",
      "host: 127.0.0.1",
      "authorization: Bearer {login_reply("olga").text_at("token")}",
      "content-type: application/json",
      "content-length: {body.size}",
    ].join("\r\n")
    expect scenarios.write("held", "{head}\r\n\r\n", 1s)[0].end is :gave_up

    expect omar.delete(member_path("olga")).status() == 204
    expect scenarios.write("held", body, 1s)[0].status() == 401
    expect omar.get("/bands").int_at("bands.size") == 0
  })
}
