// The routes for bands and their limits.
import error
import json { Json }
import server/http { Request, Response, Staff }
import server/verbs { Verbs }
import ./spectrum { Band, Hz, LimitMs }
import ./state { database }

pub fn add_routes(edit router: http.Router<Text>) { router.write("PUT /bands/:name", put) }

const name_bytes = ascii_set_where(c => c is 'a'..='z' | '0'..='9' | '-' | '_' | '.')

data BandBody is Json { low_hz: Hz, high_hz: Hz, limit_ms: LimitMs }
data BandView is Json { name: Text, low_hz: Hz, high_hz: Hz, limit_ms: LimitMs }

fn put(caller: Staff<Text>, request: Request, name: Str, body: BandBody) -> Response {
  error.check(
    1 <= name.size <= 64 and name.bytes.all(byte => name_bytes.has(byte)),
    "A band's name is 1 to 64 lower-case letters, digits, dots, hyphens or underscores.",
  )

  BandBody { low_hz, high_hz, limit_ms } = body
  error.check(low_hz < high_hz, "low_hz has to be below high_hz.")

  database.write(request, caller, (state, _) => {
    state.bands.put(name, Band { name, low_hz, high_hz, limit_ms })
    http.json_of(200, BandView { name, low_hz, high_hz, limit_ms })
  })
}
