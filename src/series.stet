// The routes for series.
import json { Json }
import server/http { Created, Reply, Request, Response, SignedIn }
import server/verbs { Verbs }
import ./state { database, Title }

pub fn add_routes(edit router: http.Router<Text>) {
  router.write("POST /series", create)
  router.read("GET /series", list)
}

data NewSeries is Json { title: Title }
data SeriesResponse is Json { id: Text, title: Text }

fn create(caller: SignedIn<Text>, request: Request, new: NewSeries) -> Response {
  database.write(request, caller, (state, tx) => {
    id = state.add_series(edit tx, new.title)
    Created(SeriesResponse { id, title: new.title }).respond()
  })
}

data SeriesList is Json { series: List<SeriesResponse> }

fn list(caller: SignedIn<Text>, request: Request) -> SeriesList {
  rows = database.read(request, state => state.series_for(caller.id))
  SeriesList { series: rows.map(((id, series)) => SeriesResponse { id, title: series.title }) }
}
