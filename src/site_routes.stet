// The routes for the site's calendar.
import server/http { Request, Response, SignedIn, Staff }
import server/verbs { Verbs }
import ./calendar { Calendar }
import ./replies
import ./state { database }

pub fn add_routes(edit router: http.Router<Text>) {
  router.read("GET /site", show)

  // The most closures don't fit in the usual limit on a body.
  // allow(mass-assignment): an officer replaces the whole calendar.
  router.with(http.Options { max_body: 512 << 10 }, group => group.write("PUT /site", put))
}

fn show(_: SignedIn<Text>) -> Calendar { database.state().calendar() }

fn put(caller: Staff<Text>, request: Request, calendar: Calendar) -> Response {
  database.write(request, caller, (state, tx) => {
    in_the_way = state.put_calendar(calendar, tx.now)
    if in_the_way.is_empty() { http.json_of(200, calendar) } else { replies.blocked(in_the_way) }
  })
}
