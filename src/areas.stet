// The routes for growing areas.
import error
import json { Json }
import server/http { Created, Reply, Request, Response, SignedIn, Staff }
import server/verbs { Verbs }
import ./paging { Listing, Wanted }
import ./state { Area, AreaCode, database, Name }

pub fn add_routes(edit router: http.Router<Text>) {
  router.write("POST /areas", add)
  router.read("GET /areas", list)
}

data AreaJson is Json { code: AreaCode, name: Name }

fn add(official: Staff<Text>, request: Request, new: AreaJson) -> Response {
  database.write(request, official, (state, _) => {
    if state.areas.has(new.code) {
      fail error.conflict("Another area has that code.", code: "code_taken")
    }

    state.areas.insert(new.code, Area { name: new.name })
    Created(new).respond()
  })
}

fn list(_: SignedIn<Text>, request: Request, wanted: Wanted) -> Listing<AreaJson> {
  database.read(request, state => {
    areas = state.areas.all()
    Listing(areas.page(wanted.cursor, wanted.limit, (code, area) => AreaJson {
      code,
      name: area.name,
    }))
  })
}
