// The JSON that the service sends.
import error
import json
import time
import server/http { Request, Response }
import ./bank { Bank, Survey }
import ./permit { Permit }
import ./reads { Page }
import ./refusal { Refusal }
import ./reservation { Reservation }
import ./sale { Sale }
import ./state { RecordId, State }
import ./values { Stamp }

pub fn record_json(state: State, record: RecordId) -> Text {
  match record {
    :bank(id) => bank_json(id, state.bank(id))
    :survey(bank_id, id) => survey_json(bank_id, id, state.survey(bank_id, id))
    :permit(id) | :amendment(id, _) => permit_json(id, state.permit(id))
    :sale(id) => sale_json(id, state.sale(id))
    :reservation(id) | :cancellation(id) => reservation_json(id, state.reservation(id))
  }
}

pub fn page_json<T>(page: Page<T>, item_json: fn(Int, T) -> Text) -> Text {
  items = page.items.map(((id, item)) => item_json(id, item))
  json.object().raw_list("items", items).int("next", page.next).finish()
}

// Starts a record with the fields that every kind has.
fn common_fields(id: Int, ref: Str, stamp: Stamp) -> json.Writer {
  json.object().put("id", id).text("ref", ref).put("by", stamp.by).put("at", time_text(stamp.at))
}

fn time_text(at: Moment) -> Text { time.Timestamp.of(at).format_fixed(0) }

pub fn bank_json(id: Int, bank: Bank) -> Text {
  milestones = bank.terms.milestones.map(milestone => {
    json.object().text("name", milestone.name).int("percent", milestone.percent).finish()
  })

  common_fields(id, bank.terms.ref, bank.stamp)
    .text("name", bank.terms.name)
    .text("sponsor", bank.terms.sponsor)
    .text("watershed", bank.terms.watershed)
    .int("total", bank.terms.total)
    .raw_list("milestones", milestones)
    .text("status", bank.status.name)
    .int("passed", bank.passed)
    .int("released", bank.released)
    .int("available", bank.available)
    .int("reserved", bank.reserved)
    .int("frozen", bank.frozen)
    .int("sold", bank.sold)
    .finish()
}

pub fn survey_json(bank_id: Int, id: Int, survey: Survey) -> Text {
  common = common_fields(id, survey.terms.ref, survey.stamp)
  with_result = match survey.terms.finding {
    :pass(milestone) => common.text("result", "pass").int("milestone", milestone)
    :failure => common.text("result", "fail")
    :clear => common.text("result", "clear")
  }

  with_result.text("note", survey.terms.note)
    .int("bank", bank_id)
    .int("units", survey.units)
    .finish()
}

pub fn permit_json(id: Int, permit: Permit) -> Text {
  fields = common_fields(id, permit.terms.ref, permit.stamp)
    .text("holder", permit.terms.holder)
    .text("watershed", permit.terms.watershed)
    .int("required", permit.terms.required)
    .put("sellers", permit.sellers())
    .int("covered", permit.covered)
    .int("reserved", permit.reserved)

  latest = permit.latest_amendment else return fields.finish()
  fields.put("amended_by", latest.stamp.by).put("amended_at", time_text(latest.stamp.at)).finish()
}

pub fn sale_json(id: Int, sale: Sale) -> Text {
  fields = common_fields(id, sale.terms.ref, sale.stamp)
    .int("bank", sale.terms.bank)
    .int("permit", sale.terms.permit)
    .int("units", sale.terms.units)
    .text("holder", sale.holder)

  reservation_id = sale.terms.reservation else return fields.finish()
  fields.int("reservation", reservation_id).finish()
}

pub fn reservation_json(id: Int, reservation: Reservation) -> Text {
  fields = common_fields(id, reservation.terms.ref, reservation.stamp)
    .int("bank", reservation.terms.bank)
    .int("permit", reservation.terms.permit)
    .int("units", reservation.terms.units)
    .text("holder", reservation.holder)
    .text("status", reservation.status().name)
    .int("sold", reservation.sold)

  cancellation = reservation.cancellation else return fields.finish()
  fields
    .put("cancelled_by", cancellation.stamp.by)
    .put("cancelled_at", time_text(cancellation.stamp.at))
    .finish()
}

// Answers every failure. One that SPEC.md has no word for, such as a full disk, keeps the server
// library's status.
pub fn error_response(_request: Request, failure: error.Error) -> Response {
  refusal: Refusal = match http.refusal_of(failure) {
    some(:not_signed_in | :too_many) => :unauthorized
    some(:no_route | :bad_path | :bad_param) => :not_found
    some(:wrong_method) => :method_not_allowed
    some(:too_large) => :too_large
    some(:bad_input) => :invalid_field
    some(other) => return error_json(failure.status, other.name)
    none => Refusal.from_name(failure.client_code())
      else return error_json(failure.status, server_trouble(failure.status))
  }

  error_json(refusal.status, refusal.name)
}

table server_trouble(status: u16) -> Str {
  503 or 504 => "unavailable"
  507        => "storage_full"
  else       => "server_error"
}

fn error_json(status: u16, word: Str) -> Response {
  http.json(status, json.object().text("error", word).finish())
}
