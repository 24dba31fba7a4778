// The service's paths, and the order in which a request is checked.
import error
import settings
import server/http { Body, Request, Response, SignedIn }
import server/verbs { Verbs }
import ./answers { Get, answer }
import ./callers { Callers }
import ./memory
import ./refusal { Refusal }
import ./replies
import ./requests { ListQuery, path_id }
import ./state { State, database }
import ./values { Stamp }
import ./writes { Written }

pub fn add_routes(edit router: http.Router<Text>) {
  router.write("POST /banks", post_bank)
  router.read("GET /banks", list_banks)
  router.read("GET /banks/:id", get_bank)
  router.write("POST /banks/:id/surveys", post_survey)
  router.read("GET /banks/:id/surveys", list_surveys)
  router.write("POST /permits", post_permit)
  router.read("GET /permits", list_permits)
  router.read("GET /permits/:id", get_permit)
  router.write("POST /permits/:id/sellers", post_amendment)
  router.write("POST /sales", post_sale)
  router.read("GET /sales", list_sales)
  router.read("GET /sales/:id", get_sale)
  router.write("POST /reservations", post_reservation)
  router.read("GET /reservations", list_reservations)
  router.read("GET /reservations/:id", get_reservation)
  router.write("POST /reservations/:id/cancel", post_cancellation)
}

// Refuses as the top of SPEC.md's table of failures does: 401, 404, 405 and then 413.
pub data SpecOrder {}

pub SpecOrder is http.Order<Text> {
  fn answer(self, edit arrived: http.Arrived<Text>, steps: http.OrderSteps<Text>) -> Response {
    if arrived.caller() is none { fail Refusal.unauthorized.to_error() }

    // A path with a malformed id is no path at all, so it gets 404 whatever the method is.
    path_exists = arrived.routes_at(arrived.request().path)
      .any(route => { arrived.values(route).all(((_, id)) => is_path_id(id)) })

    if not path_exists { fail Refusal.not_found.to_error() }

    route = arrived.require_route()
    arrived.run(steps, route)
  }
}

fn is_path_id(text: Str) -> Bool { values.is_digits(text) and not text.starts_with("0") }

// Every read goes through here, so each is answered for the caller who signed in.
fn show(caller: SignedIn<Text>, request: Request, get: Get) -> Response {
  claim before answer(viewer: name) { name == caller.id }

  body = database.read(request, state => {
    answer(state, caller.id, get) catch refusal { fail refusal.to_error() }
  })

  http.json(200, body)
}

fn get_bank(caller: SignedIn<Text>, request: Request, id: Str) -> Response {
  show(caller, request, :bank(id))
}

fn get_permit(caller: SignedIn<Text>, request: Request, id: Str) -> Response {
  show(caller, request, :permit(id))
}

fn get_sale(caller: SignedIn<Text>, request: Request, id: Str) -> Response {
  show(caller, request, :sale(id))
}

fn get_reservation(caller: SignedIn<Text>, request: Request, id: Str) -> Response {
  show(caller, request, :reservation(id))
}

fn list_banks(caller: SignedIn<Text>, request: Request, query: ListQuery) -> Response {
  show(caller, request, :banks(query))
}

fn list_surveys(caller: SignedIn<Text>, request: Request, id: Str, query: ListQuery) -> Response {
  show(caller, request, :surveys(id, query))
}

fn list_permits(caller: SignedIn<Text>, request: Request, query: ListQuery) -> Response {
  show(caller, request, :permits(query))
}

fn list_sales(caller: SignedIn<Text>, request: Request, query: ListQuery) -> Response {
  show(caller, request, :sales(query))
}

fn list_reservations(caller: SignedIn<Text>, request: Request, query: ListQuery) -> Response {
  show(caller, request, :reservations(query))
}

// Makes a write as one change, and answers with its record once that's safely stored. Only a
// freeze may use the last of the memory.
fn save(
  caller: SignedIn<Text>,
  request: Request,
  write: fn(edit State, Stamp) -> Written fails Refusal,
) -> Response {
  is_memory_short = memory.is_only_for_freezes()
  database.write(request, caller, (state, tx) => {
    stamp = Stamp { by: tx.user_id, at: tx.now }
    written = write(edit state, stamp) catch refusal { fail refusal.to_error() }
    if written.is_freeze {
      tx.allow_when_full()
    } else if is_memory_short and not written.is_repeat {
      fail error.new(507, "the memory that's left is kept for freezes, so nothing was saved")
    }

    body = replies.record_json(state, written.record) catch _ {
      panic("a ref names a stored record")
    }

    http.json(if written.is_repeat { 200 } else { 201 }, body)
  })
}

fn post_bank(caller: SignedIn<Text>, request: Request, body: Body) -> Response {
  terms = requests.bank_terms(body.bytes) catch refusal { fail refusal.to_error() }
  known = settings.Given<Callers>.get()
  save(caller, request, (state, stamp) => writes.add_bank(edit state, stamp, terms, known))
}

fn post_survey(caller: SignedIn<Text>, request: Request, id: Str, body: Body) -> Response {
  terms = requests.survey_terms(body.bytes) catch refusal { fail refusal.to_error() }
  save(caller, request, (state, stamp) => writes.add_survey(edit state, stamp, path_id(id), terms))
}

fn post_permit(caller: SignedIn<Text>, request: Request, body: Body) -> Response {
  terms = requests.permit_terms(body.bytes) catch refusal { fail refusal.to_error() }
  known = settings.Given<Callers>.get()
  save(caller, request, (state, stamp) => writes.add_permit(edit state, stamp, terms, known))
}

fn post_amendment(caller: SignedIn<Text>, request: Request, id: Str, body: Body) -> Response {
  terms = requests.amendment_terms(body.bytes) catch refusal { fail refusal.to_error() }
  known = settings.Given<Callers>.get()
  save(
    caller,
    request,
    (state, stamp) => writes.amend_permit(edit state, stamp, path_id(id), terms, known),
  )
}

fn post_sale(caller: SignedIn<Text>, request: Request, body: Body) -> Response {
  terms = requests.sale_terms(body.bytes) catch refusal { fail refusal.to_error() }
  save(caller, request, (state, stamp) => writes.add_sale(edit state, stamp, terms))
}

fn post_reservation(caller: SignedIn<Text>, request: Request, body: Body) -> Response {
  terms = requests.reservation_terms(body.bytes) catch refusal { fail refusal.to_error() }
  save(caller, request, (state, stamp) => writes.add_reservation(edit state, stamp, terms))
}

fn post_cancellation(caller: SignedIn<Text>, request: Request, id: Str, body: Body) -> Response {
  ref = requests.cancellation_ref(body.bytes) catch refusal { fail refusal.to_error() }
  save(
    caller,
    request,
    (state, stamp) => writes.cancel_reservation(edit state, stamp, path_id(id), ref),
  )
}
