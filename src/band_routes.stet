// The routes for bands and their limits.
import error
import json { Json }
import server/http { Request, Response, SignedIn, Staff }
import server/verbs { Verbs }
import ./replies { BandList }
import ./spectrum { Band, Hz, LimitMs }
import ./state { database }

pub fn add_routes(edit router: http.Router<Text>) {
  router.read("GET /bands", list)
  router.write("PUT /bands/:name", put)
  router.write("DELETE /bands/:name", remove)
}

fn list(_: SignedIn<Text>, request: Request) -> BandList {
  now = Clock.now()
  database.read(request, state => replies.band_list(state.loads(now)))
}

const name_bytes = ascii_set_where(c => c is 'a'..='z' | '0'..='9' | '-' | '_' | '.')

data BandBody is Json { low_hz: Hz, high_hz: Hz, limit_ms: LimitMs }

fn put(caller: Staff<Text>, request: Request, name: Str, body: BandBody) -> Response {
  error.check(
    1 <= name.size <= 64 and name.bytes.all(byte => name_bytes.has(byte)),
    "A band's name is 1 to 64 lower-case letters, digits, dots, hyphens or underscores.",
  )

  BandBody { low_hz, high_hz, limit_ms } = body
  error.check(low_hz < high_hz, "low_hz has to be below high_hz.")

  database.write(request, caller, (state, tx) => {
    match state.set_band(name, Band { name, low_hz, high_hz, limit_ms }, tx.now) {
      :fits(loads) => {
        load = loads.first_where(load => load.band.name == name) else panic("every band has a load")
        http.json_of(200, replies.band_view(load))
      }
      :refused(refusal) => replies.refused(refusal)
    }
  })
}

fn remove(caller: Staff<Text>, request: Request, name: Str) -> Response {
  database.write(request, caller, (state, tx) => {
    if not state.bands.has(name) { fail error.not_found() }
    match state.set_band(name, none, tx.now) {
      :fits(_) => http.empty(204)
      :refused(refusal) => replies.refused(refusal)
    }
  })
}
