import ./refusal { Refusal }

const good_bank: List<(Text, Text)> = [
  ("ref", `"b1"`),
  ("name", `"Heron Marsh"`),
  ("sponsor", `"ann"`),
  ("watershed", `"0206"`),
  ("total", "1001"),
  ("milestones", `[{"name":"All","percent":100}]`),
]

fn object_of(members: [(Text, Text)]) -> Text {
  "\{{members.map(((name, value)) => "\"{name}\":{value}").join(",")}}"
}

fn without(members: [(Text, Text)], name: Str) -> List<(Text, Text)> {
  members.filter(member => member.0 != name)
}

// Returns a body in which the field `name` has this JSON as its value.
fn changed(members: [(Text, Text)], name: Str, value: Str) -> Text {
  object_of(without(members, name) + [("{name}", "{value}")])
}

fn bank_with(name: Str, value: Str) -> BankTerms { bank_terms(changed(good_bank, name, value)) }

fn milestones_of(percents: [Int]) -> Text {
  "[{percents.map(percent => "\{\"name\":\"m\",\"percent\":{percent}}").join(",")}]"
}

test "a body has to be a JSON object in UTF-8" {
  body =
    each("", " ", "[]", "null", "1", `"a"`, "\{", `{"a":1,}`, `{"a":01}`, "\{}\{}", "\u{feff}\{}")
  expect bank_terms(body) fails Refusal.bad_json
  expect bank_terms(concat([`{"name":"`, [u8(0xff)], `"}`])) fails Refusal.bad_json
}

test "each of a bank's fields is required, and none may be null" {
  name = good_bank[each(0..good_bank.size)].0
  expect bank_terms(object_of(without(good_bank, name))) fails Refusal.missing_field
  expect bank_with(name, each("null", "true", "\{}", "[]", `""`)) fails Refusal.invalid_field
}

test "a missing field comes before an invalid one, even inside a milestone" {
  expect bank_terms(`{"ref":7,"extra":1}`) fails Refusal.missing_field
  bad_ref = without(good_bank, "ref") + [("ref", "7"), ("extra", "1")]
  milestones = each(`[{"name":"a"}]`, `[5,{"name":null,"percent":0},{"percent":100}]`)
  expect bank_terms(changed(bad_ref, "milestones", milestones)) fails Refusal.missing_field
}

test "a bank's fields are held to their forms" {
  invalid: List<(Text, Text)> = [
    ("extra", "1"),
    ("ref", `"a_b"`),
    ("ref", `"é"`),
    ("ref", `" b1"`),
    ("ref", "\"{"r".repeat(65)}\""),
    ("name", "\"{"é".repeat(201)}\""),
    ("name", `"\ud83d"`),
    ("name", "[".repeat(30_000) + "]".repeat(30_000)),
    ("watershed", `"020"`),
    ("watershed", `"02060006010101"`),
    ("watershed", `"0x"`),
    ("watershed", `"٠٢"`),
    ("watershed", "20"),
    ("total", "0"),
    ("total", "-1"),
    ("total", "1000000001"),
    ("total", "99999999999999999999999"),
    ("total", "1.0"),
    ("total", "1e2"),
    ("total", `"5"`),
    ("milestones", "[100]"),
    ("milestones", "[null]"),
    ("milestones", `[{"name":"a","percent":100,"extra":1}]`),
    ("milestones", `[{"name":"","percent":100}]`),
    ("milestones", milestones_of([50, 49])),
    ("milestones", milestones_of([50, 51])),
    ("milestones", milestones_of([100, 0])),
    ("milestones", milestones_of([101, -1])),
    ("milestones", milestones_of(List.filled(20, 1) + [80])),
  ]

  (name, value) = invalid[each(0..invalid.size)]
  expect bank_with(name, value) fails Refusal.invalid_field
}

test "a bank's fields may reach their limits, and aren't trimmed" {
  expect bank_with("ref", "\"{"aZ-9".repeat(16)}\"").ref.size == 64
  expect bank_with("name", "\"{"🦆".repeat(200)}\"").name == "🦆".repeat(200)
  expect bank_with("name", `" \ud83e\udd86\u0000 "`).name == " 🦆\u{0} "
  expect bank_with("watershed", `"020600060101"`).watershed == "020600060101"
  expect bank_with("total", "1000000000").total == 1_000_000_000
  expect bank_with("milestones", milestones_of(List.filled(20, 5))).milestones.size == 20
}

test "if a key repeats, the last counts" {
  expect bank_terms(object_of([("total", "null"), ("name", `"\ud83d"`)] + good_bank)).total == 1001
  expect bank_terms(object_of(good_bank + [(`tot\u0061l`, "7")])).total == 7
  expect bank_terms(object_of(good_bank + [("total", "0")])) fails Refusal.invalid_field
  expect bank_with("milestones", `[{"name":"a","percent":0,"percent":100}]`).milestones.size == 1
}

const good_survey: List<(Text, Text)> = [("ref", `"v1"`), ("result", `"pass"`), ("milestone", "20")]

test "a pass needs a milestone, and the other results can't have one" {
  expect survey_terms(object_of(good_survey))
    == SurveyTerms { ref: "v1", finding: :pass(20), note: "" }
  expect survey_terms(`{"ref":"v1","result":"fail"}`).finding == :failure
  expect survey_terms(`{"ref":"v1","result":"clear"}`).finding == :clear
  for (name, _) in good_survey {
    expect survey_terms(object_of(without(good_survey, name))) fails Refusal.missing_field
  }

  expect survey_terms(`{"ref":7,"result":"pass","extra":1}`) fails Refusal.missing_field
  expect survey_terms(`{"ref":"v1","result":"PASS"}`) fails Refusal.invalid_field
  expect survey_terms(`{"ref":"v1","result":"fail","milestone":null}`) fails Refusal.invalid_field
}

test "a survey's fields are held to their forms" {
  invalid: List<(Text, Text)> = [
    ("result", `"fail"`),
    ("result", `"clear"`),
    ("result", "null"),
    ("milestone", "0"),
    ("milestone", "21"),
    ("milestone", "null"),
    ("note", "null"),
    ("note", "\"{"n".repeat(2001)}\""),
    ("bank", "1"),
  ]

  for (name, value) in invalid {
    expect survey_terms(changed(good_survey, name, value)) fails Refusal.invalid_field
  }

  longest = "🦆".repeat(2000)
  expect survey_terms(changed(good_survey, "note", json.quote(longest))).note == longest
}

const good_permit: List<(Text, Text)> = [
  ("ref", `"p1"`),
  ("holder", `"bob"`),
  ("watershed", `"020600060101"`),
  ("required", "400"),
  ("sellers", `["ann"]`),
]

fn permit_with(name: Str, value: Str) -> PermitTerms {
  permit_terms(changed(good_permit, name, value))
}

fn sellers_of(count: Size) -> Text { json.encode(List.filled_by(count, i => "seller-{i}")) }

test "each of a permit's fields is required, and none may be null" {
  name = good_permit[each(0..good_permit.size)].0
  expect permit_terms(object_of(without(good_permit, name))) fails Refusal.missing_field
  expect permit_with(name, each("null", "true", "\{}", "[]", `""`)) fails Refusal.invalid_field
}

test "a permit's fields are held to their forms" {
  invalid: List<(Text, Text)> = [
    ("covered", "0"),
    ("watershed", `"0206000601"`),
    ("watershed", `"02060006010x"`),
    ("required", "0"),
    ("sellers", `"ann"`),
    ("sellers", `["ann",""]`),
    ("sellers", `["ann",null]`),
    ("sellers", `["ann","bob","\u0061nn"]`),
    ("sellers", sellers_of(21)),
  ]

  for (name, value) in invalid { expect permit_with(name, value) fails Refusal.invalid_field }
  expect permit_with("sellers", sellers_of(20)).sellers.size == 20
}

const good_amendment: List<(Text, Text)> = [("ref", `"a1"`), ("sellers", `["cyd","ann"]`)]

test "a change of sellers has just a ref, and sellers in the form of a permit's" {
  expect amendment_terms(object_of(good_amendment))
    == AmendmentTerms { ref: "a1", sellers: ["cyd", "ann"] }
  expect amendment_terms(changed(good_amendment, "sellers", sellers_of(20))).sellers.size == 20
  expect amendment_terms(changed(good_amendment, "holder", `"bob"`)) fails Refusal.invalid_field
  for value in [`["ann",""]`, `["ann",null]`, `["ann","ann"]`, sellers_of(21)] {
    expect amendment_terms(changed(good_amendment, "sellers", value)) fails Refusal.invalid_field
  }

  name = each("ref", "sellers")
  expect amendment_terms(object_of(without(good_amendment, name))) fails Refusal.missing_field
  value = each("null", "[]", `""`, `"a 1"`)
  expect amendment_terms(changed(good_amendment, name, value)) fails Refusal.invalid_field
}

const good_sale: List<(Text, Text)> = [
  ("ref", `"s1"`),
  ("bank", "1"),
  ("permit", "2"),
  ("units", "3"),
]

test "a sale's fields are required, and held to their forms" {
  expect sale_terms(object_of(good_sale)) == SaleTerms { ref: "s1", bank: 1, permit: 2, units: 3 }
  expect sale_terms(changed(good_sale, "holder", `"bob"`)) fails Refusal.invalid_field

  name = good_sale[each(0..good_sale.size)].0
  expect sale_terms(object_of(without(good_sale, name))) fails Refusal.missing_field
  expect sale_terms(
    changed(good_sale, name, each("null", "0", "1000000001", "1.0", `""`))
  ) fails Refusal.invalid_field
}

test "a sale's reservation is an id, if it's there" {
  expect sale_terms(changed(good_sale, "reservation", "1000000000")).reservation == 1_000_000_000
  value = each("null", "0", "1000000001", "1.0", `"1"`)
  expect sale_terms(changed(good_sale, "reservation", value)) fails Refusal.invalid_field
}

test "a reservation's fields are a sale's" {
  expect reservation_terms(object_of(good_sale))
    == ReservationTerms { ref: "s1", bank: 1, permit: 2, units: 3 }
  expect reservation_terms(changed(good_sale, "reservation", "1")) fails Refusal.invalid_field

  name = good_sale[each(0..good_sale.size)].0
  expect reservation_terms(object_of(without(good_sale, name))) fails Refusal.missing_field
  value = each("null", "0", "1000000001", "1.0", `""`)
  expect reservation_terms(changed(good_sale, name, value)) fails Refusal.invalid_field
}

test "a cancellation has just a ref" {
  expect cancellation_ref(`{"ref":"c1"}`) == "c1"
  expect cancellation_ref(`{"units":1}`) fails Refusal.missing_field
  body = each(`{"ref":null}`, `{"ref":""}`, `{"ref":1}`, `{"ref":"c1","units":1}`)
  expect cancellation_ref(body) fails Refusal.invalid_field
}

test "any bytes are read or refused without a panic" (body: List<u8>) {
  _ = bank_terms(body) catch _ { return }
}
