// Reads the values in a JSON body as strictly as SPEC.md asks.
import json { Node }
import ./refusal { Refusal }

// Deep nesting is valid JSON, so it's left for the field that holds it to refuse.
const parsing = json.Options { allow_duplicates: true, from_request: true, keep_deeper_raw: true }

// Parses a body that has just these fields.
pub fn parse_fields(body: [u8], names: [Str]) -> json.Doc {
  doc = parse_object(body, required: names)
  allow_only(doc.root(), names)
  doc
}

// Parses a body that may have or need more fields. Its reader then calls `allow_only`.
pub fn parse_object(body: [u8], required: [Str]) -> json.Doc {
  doc = json.parse_with(body, parsing) catch _ { fail Refusal.bad_json }
  if doc.root().as_object() is none { fail Refusal.bad_json }
  require_all(doc.root(), required)
  doc
}

// A null counts as present, and is refused as invalid when it's read.
pub fn require_all(object: Node, names: [Str]) {
  if names.any(name => object.get(name) is none) { fail Refusal.missing_field }
}

pub fn allow_only(object: Node, names: [Str]) {
  object.deny_unknown_names(names) catch _ { fail Refusal.invalid_field }
}

pub fn valid<T>(take value: T?) -> T { value else fail Refusal.invalid_field }

// Half a surrogate pair would be stored as U+FFFD, so two different strings would compare equal.
pub fn text(node: Node) -> Text {
  string = node.as_text() else fail Refusal.invalid_field
  if json.has_lone_surrogate(node.json()) { fail Refusal.invalid_field }
  string
}

pub fn integer(node: Node) -> Int {
  :number(written) = node.value() else fail Refusal.invalid_field
  valid(written.to_int())
}

pub fn list<T>(node: Node, read_item: fn(Node) -> T fails Refusal) -> List<T> {
  items = node.as_list() else fail Refusal.invalid_field
  items.map(item => read_item(item))
}
