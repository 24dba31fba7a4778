// The errors that SPEC.md lists. A case's name is its word on the wire.
import error

pub table Refusal      | status: u16 {
  unauthorized         | 401
  not_found            | 404
  method_not_allowed   | 405
  too_large            | 413
  bad_json             | 400
  missing_field        | 400
  invalid_field        | 400
  forbidden            | 403
  ref_conflict         | 409
  unknown_party        | 422
  frozen               | 409
  wrong_milestone      | 409
  not_frozen           | 409
  not_seller           | 409
  wrong_watershed      | 409
  insufficient_credits | 409
  over_requirement     | 409
  wrong_reservation    | 409
  not_open             | 409
  over_reservation     | 409
  has_reservation      | 409
  limit_reached        | 409
}

pub fn Refusal.to_error(self) -> error.Error { error.new(@status, code: "{self}") }
