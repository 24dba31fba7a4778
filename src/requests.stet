// Reads what a caller sent. Every missing field is looked for before any value is judged, since
// `missing_field` comes before `invalid_field`.
import json { Doc, Node }
import server/http
import ./bank { BankTerms, Finding, Milestone, Schedule, SurveyTerms }
import ./fields { allow_only, integer, list, parse_fields, parse_object, require_all, text, valid }
import ./permit { AmendmentTerms, PermitTerms, Sellers, Subwatershed }
import ./reads { Cursor, PageSize, Paging }
import ./refusal { Refusal }
import ./release { Percent }
import ./reservation { ReservationTerms }
import ./sale { SaleTerms }
import ./values { Amount, Id, Label, Note, Party, Ref, Watershed, is_digits }

const bank_fields: [Str] = ["ref", "name", "sponsor", "watershed", "total", "milestones"]
const milestone_fields: [Str] = ["name", "percent"]

pub fn bank_terms(body: [u8]) -> BankTerms {
  doc = parse_object(body, required: bank_fields)
  if doc.at("milestones").as_list() is some(items) {
    for item in items {
      if item.as_object() is not none { require_all(item, milestone_fields) }
    }
  }

  allow_only(doc.root(), bank_fields)
  BankTerms {
    ref: ref_in(doc),
    name: label(doc.at("name")),
    sponsor: party(doc.at("sponsor")),
    watershed: valid(Watershed.of(text(doc.at("watershed")))),
    total: amount(doc.at("total")),
    milestones: valid(Schedule.of(list(doc.at("milestones"), milestone))),
  }
}

fn milestone(object: Node) -> Milestone {
  allow_only(object, milestone_fields)
  Milestone {
    name: label(object.at("name")),
    percent: valid(Percent.of(integer(object.at("percent")))),
  }
}

type MilestoneNumber = Int where 1 <= it <= 20

pub fn survey_terms(body: [u8]) -> SurveyTerms {
  doc = parse_object(body, required: ["ref", "result"])
  finding: Finding = match text(doc.at("result")) {
    "pass" => {
      require_all(doc.root(), ["milestone"])
      :pass(valid(MilestoneNumber.of(integer(doc.at("milestone")))))
    }
    "fail" => :failure
    "clear" => :clear
    else => fail Refusal.invalid_field
  }

  allow_only(doc.root(), ["ref", "result", "milestone", "note"])
  if finding is not :pass(_) and doc.root().get("milestone") is not none {
    fail Refusal.invalid_field
  }

  SurveyTerms {
    ref: ref_in(doc),
    finding,
    note: if doc.root().get("note") is some(note) { valid(Note.of(text(note))) } else { "" },
  }
}

pub fn permit_terms(body: [u8]) -> PermitTerms {
  doc = parse_fields(body, ["ref", "holder", "watershed", "required", "sellers"])
  PermitTerms {
    ref: ref_in(doc),
    holder: party(doc.at("holder")),
    watershed: valid(Subwatershed.of(text(doc.at("watershed")))),
    required: amount(doc.at("required")),
    sellers: sellers(doc.at("sellers")),
  }
}

pub fn amendment_terms(body: [u8]) -> AmendmentTerms {
  doc = parse_fields(body, ["ref", "sellers"])
  AmendmentTerms { ref: ref_in(doc), sellers: sellers(doc.at("sellers")) }
}

// A sale has the fields of a reservation, and may also name one.
const reservation_fields: [Str] = ["ref", "bank", "permit", "units"]
const sale_fields: [Str] = reservation_fields + ["reservation"]

pub fn reservation_terms(body: [u8]) -> ReservationTerms {
  trade_in(parse_fields(body, reservation_fields))
}

pub fn sale_terms(body: [u8]) -> SaleTerms {
  doc = parse_object(body, required: reservation_fields)
  allow_only(doc.root(), sale_fields)
  ReservationTerms { ref, bank, permit, units } = take trade_in(doc)
  reservation: Id? = if doc.root().get("reservation") is some(named) {
    record_id(named)
  } else {
    none
  }

  SaleTerms { ref, bank, permit, units, reservation }
}

fn trade_in(doc: Doc) -> ReservationTerms {
  ReservationTerms {
    ref: ref_in(doc),
    bank: record_id(doc.at("bank")),
    permit: record_id(doc.at("permit")),
    units: amount(doc.at("units")),
  }
}

pub fn cancellation_ref(body: [u8]) -> Ref { ref_in(parse_fields(body, ["ref"])) }

// The values that several fields have.
fn ref_in(doc: Doc) -> Ref { valid(Ref.of(text(doc.at("ref")))) }
fn record_id(node: Node) -> Id { valid(Id.of(integer(node))) }
fn amount(node: Node) -> Amount { valid(Amount.of(integer(node))) }
fn label(node: Node) -> Label { valid(Label.of(text(node))) }
fn party(node: Node) -> Party { valid(Party.of(text(node))) }
fn sellers(node: Node) -> Sellers { valid(Sellers.of(list(node, party))) }

// `routes.SpecOrder` has checked the id's form. One that's too large for an Int names no record.
pub fn path_id(digits: Str) -> Int { digits.to_int() else fail Refusal.not_found }

// A list's parameters, with each value that they were given. They're read as text, since the spec
// takes only digits, and refuses an empty value.
pub data ListQuery is http.Query { after: List<Text> = [], limit: List<Text> = [] }

pub fn ListQuery.paging(self) -> Paging {
  var paging = Paging {}
  if parameter(@after) is some(after) { paging.after = valid(Cursor.of(after)) }
  if parameter(@limit) is some(limit) { paging.limit = valid(PageSize.of(limit)) }
  paging
}

fn parameter(given: [Text]) -> Int? {
  digits = try given.first()
  if given.size > 1 or not is_digits(digits) { fail Refusal.invalid_field }
  valid(digits.to_int())
}
