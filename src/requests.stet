// Reads what a caller sent. Every missing field is looked for before any value is judged, since
// `missing_field` comes before `invalid_field`.
import json { Node }
import server/http
import ./bank { BankTerms, Finding, Milestone, Schedule, SurveyTerms }
import ./fields { allow_only, integer, list, parse_object, require_all, text, valid }
import ./permit { AmendmentTerms, PermitTerms, Sellers, Subwatershed }
import ./reads { Cursor, PageSize, Paging }
import ./refusal { Refusal }
import ./release { Percent }
import ./reservation { ReservationTerms }
import ./sale { SaleTerms }
import ./values { Amount, Id, Label, Note, Party, Ref, Watershed, is_digits }

const bank_fields: [Str] = ["ref", "name", "sponsor", "watershed", "total", "milestones"]
const milestone_fields: [Str] = ["name", "percent"]

pub fn bank_terms(body: [u8]) -> BankTerms {
  doc = parse_object(body)
  require_all(doc.root(), bank_fields)
  if doc.at("milestones").as_list() is some(items) {
    for item in items {
      if item.as_object() is not none { require_all(item, milestone_fields) }
    }
  }

  allow_only(doc.root(), bank_fields)
  BankTerms {
    ref: valid(Ref.of(text(doc.at("ref")))),
    name: valid(Label.of(text(doc.at("name")))),
    sponsor: party(doc.at("sponsor")),
    watershed: valid(Watershed.of(text(doc.at("watershed")))),
    total: valid(Amount.of(integer(doc.at("total")))),
    milestones: valid(Schedule.of(list(doc.at("milestones"), milestone))),
  }
}

fn milestone(object: Node) -> Milestone {
  allow_only(object, milestone_fields)
  Milestone {
    name: valid(Label.of(text(object.at("name")))),
    percent: valid(Percent.of(integer(object.at("percent")))),
  }
}

type MilestoneNumber = Int where 1 <= it <= 20

pub fn survey_terms(body: [u8]) -> SurveyTerms {
  doc = parse_object(body)
  require_all(doc.root(), ["ref", "result"])
  finding: Finding = match text(doc.at("result")) {
    "pass" => {
      require_all(doc.root(), ["milestone"])
      :pass(valid(MilestoneNumber.of(integer(doc.at("milestone")))))
    }
    "fail" => :failure
    "clear" => :clear
    else => fail Refusal.invalid_field
  }

  allow_only(doc.root(), ["ref", "result", "milestone", "note"])
  if finding is not :pass(_) and doc.root().get("milestone") is not none {
    fail Refusal.invalid_field
  }

  SurveyTerms {
    ref: valid(Ref.of(text(doc.at("ref")))),
    finding,
    note: if doc.root().get("note") is some(note) { valid(Note.of(text(note))) } else { "" },
  }
}

const permit_fields: [Str] = ["ref", "holder", "watershed", "required", "sellers"]

pub fn permit_terms(body: [u8]) -> PermitTerms {
  doc = parse_object(body)
  require_all(doc.root(), permit_fields)
  allow_only(doc.root(), permit_fields)
  PermitTerms {
    ref: valid(Ref.of(text(doc.at("ref")))),
    holder: party(doc.at("holder")),
    watershed: valid(Subwatershed.of(text(doc.at("watershed")))),
    required: valid(Amount.of(integer(doc.at("required")))),
    sellers: sellers(doc.at("sellers")),
  }
}

const amendment_fields: [Str] = ["ref", "sellers"]

pub fn amendment_terms(body: [u8]) -> AmendmentTerms {
  doc = parse_object(body)
  require_all(doc.root(), amendment_fields)
  allow_only(doc.root(), amendment_fields)
  AmendmentTerms { ref: valid(Ref.of(text(doc.at("ref")))), sellers: sellers(doc.at("sellers")) }
}

fn sellers(node: Node) -> Sellers { valid(Sellers.of(list(node, party))) }
fn party(node: Node) -> Party { valid(Party.of(text(node))) }

const sale_fields: [Str] = ["ref", "bank", "permit", "units"]

pub fn sale_terms(body: [u8]) -> SaleTerms {
  doc = parse_object(body)
  require_all(doc.root(), sale_fields)
  allow_only(doc.root(), ["ref", "bank", "permit", "units", "reservation"])
  SaleTerms {
    ref: valid(Ref.of(text(doc.at("ref")))),
    bank: valid(Id.of(integer(doc.at("bank")))),
    permit: valid(Id.of(integer(doc.at("permit")))),
    units: valid(Amount.of(integer(doc.at("units")))),
    reservation: if doc.root().get("reservation") is some(id) {
      valid(Id.of(integer(id)))
    } else {
      none
    },
  }
}

pub fn reservation_terms(body: [u8]) -> ReservationTerms {
  doc = parse_object(body)
  require_all(doc.root(), sale_fields)
  allow_only(doc.root(), sale_fields)
  ReservationTerms {
    ref: valid(Ref.of(text(doc.at("ref")))),
    bank: valid(Id.of(integer(doc.at("bank")))),
    permit: valid(Id.of(integer(doc.at("permit")))),
    units: valid(Amount.of(integer(doc.at("units")))),
  }
}

pub fn cancellation_ref(body: [u8]) -> Ref {
  doc = parse_object(body)
  require_all(doc.root(), ["ref"])
  allow_only(doc.root(), ["ref"])
  valid(Ref.of(text(doc.at("ref"))))
}

// `routes.SpecOrder` has checked the id's form. One that's too large for an Int names no record.
pub fn path_id(digits: Str) -> Int { digits.to_int() else fail Refusal.not_found }

// A list's parameters, with each value that they were given. They're read as text, since the spec
// takes only digits, and refuses an empty value.
pub data ListQuery is http.Query { after: List<Text> = [], limit: List<Text> = [] }

pub fn ListQuery.paging(self) -> Paging {
  var paging = Paging {}
  if parameter(@after) is some(after) { paging.after = valid(Cursor.of(after)) }
  if parameter(@limit) is some(limit) { paging.limit = valid(PageSize.of(limit)) }
  paging
}

fn parameter(given: [Text]) -> Int? {
  digits = try given.first()
  if given.size > 1 or not is_digits(digits) { fail Refusal.invalid_field }
  valid(digits.to_int())
}
