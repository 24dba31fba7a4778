// The body of the reply to each GET, which depends only on the stored data and the viewer.
import ./reads
import ./replies { bank_json, page_json, permit_json, reservation_json, sale_json, survey_json }
import ./requests { ListQuery, path_id }
import ./state { State }

// What a caller asked for, with the id in its path as they sent it.
pub type Get =
  | bank(Text)
  | permit(Text)
  | sale(Text)
  | reservation(Text)
  | banks(ListQuery)
  | surveys(Text, ListQuery)
  | permits(ListQuery)
  | sales(ListQuery)
  | reservations(ListQuery)

pub fn answer(state: State, viewer: Str, get: Get) -> Text {
  match get {
    :bank(digits) => {
      id = path_id(digits)
      bank_json(id, state.bank(id))
    }
    :permit(digits) => {
      id = path_id(digits)
      permit_json(id, reads.visible_permit(state, viewer, id))
    }
    :sale(digits) => {
      id = path_id(digits)
      sale_json(id, reads.visible_sale(state, viewer, id))
    }
    :reservation(digits) => {
      id = path_id(digits)
      reservation_json(id, reads.visible_reservation(state, viewer, id))
    }
    :banks(query) => page_json(reads.bank_page(state, query.paging()), bank_json)
    :surveys(digits, query) => {
      paging = query.paging()  // An invalid parameter is refused before a missing bank.
      bank_id = path_id(digits)
      page_json(
        reads.survey_page(state, bank_id, paging),
        (id, survey) => survey_json(bank_id, id, survey),
      )
    }
    :permits(query) => page_json(reads.permit_page(state, viewer, query.paging()), permit_json)
    :sales(query) => page_json(reads.sale_page(state, viewer, query.paging()), sale_json)
    :reservations(query) =>
      page_json(reads.reservation_page(state, viewer, query.paging()), reservation_json)
  }
}
