// Reads what a caller sent. Every missing field is looked for before any value is judged, since
// `missing_field` comes before `invalid_field`.
import json { Node }
import ./bank { BankTerms, Milestone, Schedule }
import ./fields { allow_only, integer, list, parse_object, require_all, text, valid }
import ./release { Percent }
import ./values { Amount, Label, Party, Ref, Watershed }

const bank_fields: [Str] = ["ref", "name", "sponsor", "watershed", "total", "milestones"]
const milestone_fields: [Str] = ["name", "percent"]

pub fn bank_terms(body: [u8]) -> BankTerms {
  doc = parse_object(body)
  require_all(doc.root(), bank_fields)
  if doc.at("milestones").as_list() is some(items) {
    for item in items {
      if item.as_object() is not none { require_all(item, milestone_fields) }
    }
  }

  allow_only(doc.root(), bank_fields)
  BankTerms {
    ref: valid(Ref.of(text(doc.at("ref")))),
    name: valid(Label.of(text(doc.at("name")))),
    sponsor: valid(Party.of(text(doc.at("sponsor")))),
    watershed: valid(Watershed.of(text(doc.at("watershed")))),
    total: valid(Amount.of(integer(doc.at("total")))),
    milestones: valid(Schedule.of(list(doc.at("milestones"), milestone))),
  }
}

fn milestone(object: Node) -> Milestone {
  allow_only(object, milestone_fields)
  Milestone {
    name: valid(Label.of(text(object.at("name")))),
    percent: valid(Percent.of(integer(object.at("percent")))),
  }
}
