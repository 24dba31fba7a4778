// The service's paths, and the order in which a request is checked.
import settings
import server/http { Body, Request, Response, SignedIn }
import server/verbs { Verbs }
import ./callers { Callers }
import ./reads
import ./refusal { Refusal }
import ./replies
import ./requests { ListQuery }
import ./state { State, database }
import ./values { Stamp }
import ./writes { Written }

pub fn add_routes(edit router: http.Router<Text>) {
  router.write("POST /banks", post_bank)
  router.read("GET /banks", list_banks)
  router.read("GET /banks/:id", get_bank)
  router.write("POST /banks/:id/surveys", post_survey)
  router.read("GET /banks/:id/surveys", list_surveys)
  router.write("POST /permits", post_permit)
  router.read("GET /permits", list_permits)
  router.read("GET /permits/:id", get_permit)
  router.write("POST /sales", post_sale)
  router.read("GET /sales", list_sales)
  router.read("GET /sales/:id", get_sale)
}

// Refuses as the top of SPEC.md's table of failures does: 401, 404, 405 and then 413.
pub data SpecOrder {}

pub SpecOrder is http.Order<Text> {
  fn answer(self, edit arrived: http.Arrived<Text>, steps: http.OrderSteps<Text>) -> Response {
    if arrived.caller() is none { fail Refusal.unauthorized.to_error() }

    // A path with a malformed id is no path at all, so it gets 404 whatever the method is.
    path_exists = arrived.routes_at(arrived.request().path)
      .any(route => { arrived.values(route).all(((_, id)) => is_path_id(id)) })

    if not path_exists { fail Refusal.not_found.to_error() }

    route = arrived.require_route()
    arrived.run(steps, route)
  }
}

fn is_path_id(text: Str) -> Bool { values.is_digits(text) and not text.starts_with("0") }

// SpecOrder has checked the id's form. One that's too large for an Int names no record.
fn path_id(digits: Str) -> Int { digits.to_int() else fail Refusal.not_found }

// Answers with the JSON that `find` makes from the saved state.
fn show(request: Request, find: pure fn(State) -> Text fails Refusal) -> Response {
  body = database.read(request, state => find(state) catch refusal { fail refusal.to_error() })
  http.json(200, body)
}

fn get_bank(_: SignedIn<Text>, request: Request, id: Str) -> Response {
  show(request, state => {
    bank_id = path_id(id)
    replies.bank_json(bank_id, state.bank(bank_id))
  })
}

fn get_permit(caller: SignedIn<Text>, request: Request, id: Str) -> Response {
  show(request, state => {
    permit_id = path_id(id)
    replies.permit_json(permit_id, reads.visible_permit(state, caller.id, permit_id))
  })
}

fn get_sale(caller: SignedIn<Text>, request: Request, id: Str) -> Response {
  show(request, state => {
    sale_id = path_id(id)
    replies.sale_json(sale_id, reads.visible_sale(state, caller.id, sale_id))
  })
}

fn list_banks(_: SignedIn<Text>, request: Request, query: ListQuery) -> Response {
  show(
    request,
    state => replies.page_json(reads.bank_page(state, query.paging()), replies.bank_json),
  )
}

fn list_surveys(_: SignedIn<Text>, request: Request, id: Str, query: ListQuery) -> Response {
  show(request, state => {
    paging = query.paging()  // An invalid parameter is refused before a missing bank.
    bank_id = path_id(id)
    replies.page_json(
      reads.survey_page(state, bank_id, paging),
      (survey_id, survey) => replies.survey_json(bank_id, survey_id, survey),
    )
  })
}

fn list_permits(caller: SignedIn<Text>, request: Request, query: ListQuery) -> Response {
  show(request, state => {
    replies.page_json(reads.permit_page(state, caller.id, query.paging()), replies.permit_json)
  })
}

fn list_sales(caller: SignedIn<Text>, request: Request, query: ListQuery) -> Response {
  show(request, state => {
    replies.page_json(reads.sale_page(state, caller.id, query.paging()), replies.sale_json)
  })
}

// Makes a write as one change, and answers with its record once that's safely stored. An urgent
// one may use the room that the store holds back for when memory is full.
fn save(
  caller: SignedIn<Text>,
  request: Request,
  write: fn(edit State, Stamp) -> Written fails Refusal,
  is_urgent: Bool = false,
) -> Response {
  database.write(request, caller, (state, tx) => {
    if is_urgent { tx.allow_when_full() }
    stamp = Stamp { by: tx.user_id, at: tx.now }
    written = write(edit state, stamp) catch refusal { fail refusal.to_error() }
    body = replies.record_json(state, written.record) catch _ {
      panic("a ref names a stored record")
    }

    http.json(if written.is_repeat { 200 } else { 201 }, body)
  })
}

fn post_bank(caller: SignedIn<Text>, request: Request, body: Body) -> Response {
  terms = requests.bank_terms(body.bytes) catch refusal { fail refusal.to_error() }
  known = settings.Given<Callers>.get()
  save(caller, request, (state, stamp) => writes.add_bank(edit state, stamp, terms, known))
}

fn post_survey(caller: SignedIn<Text>, request: Request, id: Str, body: Body) -> Response {
  terms = requests.survey_terms(body.bytes) catch refusal { fail refusal.to_error() }
  save(
    caller,
    request,
    (state, stamp) => writes.add_survey(edit state, stamp, path_id(id), terms),
    is_urgent: terms.finding == :failure,
  )
}

fn post_permit(caller: SignedIn<Text>, request: Request, body: Body) -> Response {
  terms = requests.permit_terms(body.bytes) catch refusal { fail refusal.to_error() }
  known = settings.Given<Callers>.get()
  save(caller, request, (state, stamp) => writes.add_permit(edit state, stamp, terms, known))
}

fn post_sale(caller: SignedIn<Text>, request: Request, body: Body) -> Response {
  terms = requests.sale_terms(body.bytes) catch refusal { fail refusal.to_error() }
  save(caller, request, (state, stamp) => writes.add_sale(edit state, stamp, terms))
}
