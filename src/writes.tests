import ./bank { Finding }
import ./limits { Quota }
import ./permit { Sellers }
import ./samples { bank_terms, permit_terms, stamp_of }
import ./values { Amount, Party, Ref }

const few = Quota { in_all: 3, per_caller: 2 }

const small = Limits {
  banks: few,
  permits: few,
  sales: few,
  reservations: few,
  surveys_per_bank: 2,
}

fn known() -> Callers {
  Callers { names: Set.of(["reg-ida", "reg-joe", "ann", "bob", "cyd"]) }
}

fn register_bank(edit state: State, by: Str, ref: Ref, sponsor: Party = "ann") -> Written {
  add_bank(edit state, stamp_of(by), BankTerms { ..bank_terms(), ref, sponsor }, known(), small)
}

fn register_permit(edit state: State, by: Str, ref: Ref, holder: Party = "bob") -> Written {
  terms = PermitTerms { ..permit_terms(), ref, holder, sellers: ["ann", "cyd"] }
  add_permit(edit state, stamp_of(by), terms, known(), small)
}

fn file_survey(edit state: State, bank_id: Int, ref: Ref, finding: Finding) -> Written {
  terms = SurveyTerms { ref, finding, note: "" }
  add_survey(edit state, stamp_of("reg-ida"), bank_id, terms, small)
}

// Ann sells from bank 1, and Cyd from bank 2.
fn make_sale(edit state: State, by: Str, ref: Ref, units: Amount = 1) -> Written {
  terms = SaleTerms { ref, bank: if by == "ann" { 1 } else { 2 }, permit: 1, units }
  add_sale(edit state, stamp_of(by), terms, small)
}

fn make_reservation(edit state: State, by: Str, ref: Ref, units: Amount = 1) -> Written {
  terms = ReservationTerms { ref, bank: if by == "ann" { 1 } else { 2 }, permit: 1, units }
  add_reservation(edit state, stamp_of(by), terms, small)
}

// Each bank has 150 units available, and Cyd holds the permit.
fn market() -> State {
  var state = State {}
  _ = register_bank(edit state, "reg-ida", "b1")
  _ = register_bank(edit state, "reg-ida", "b2", sponsor: "cyd")
  _ = register_permit(edit state, "reg-ida", "p1", holder: "cyd")
  for bank_id in 1..=2 { _ = file_survey(edit state, bank_id, "v{bank_id}", :pass(1)) }
  state
}

test "banks are limited for each regulator and in all" {
  var state = State {}
  for ref in ["a", "b"] { _ = register_bank(edit state, "reg-ida", ref) }
  expect register_bank(edit state, "reg-ida", "c") fails Refusal.limit_reached
  expect register_bank(edit state, "reg-joe", "a").record == :bank(3)
  expect register_bank(edit state, "reg-joe", "b") fails Refusal.limit_reached
  expect register_bank(edit state, "reg-joe", "b", sponsor: "eve") fails Refusal.unknown_party
  expect register_bank(edit state, "reg-ida", "a").is_repeat
}

test "permits are limited for each regulator and in all" {
  var state = State {}
  for ref in ["a", "b"] { _ = register_permit(edit state, "reg-ida", ref) }
  expect register_permit(edit state, "reg-ida", "c") fails Refusal.limit_reached
  expect register_permit(edit state, "reg-joe", "a").record == :permit(3)
  expect register_permit(edit state, "reg-joe", "b") fails Refusal.limit_reached
  expect register_permit(edit state, "reg-joe", "b", holder: "eve") fails Refusal.unknown_party
  expect register_permit(edit state, "reg-ida", "a").is_repeat
}

test "sales are limited for each sponsor and in all, and buying doesn't count" {
  var state = market()
  for ref in ["a", "b"] { _ = make_sale(edit state, "ann", ref) }
  expect make_sale(edit state, "ann", "c") fails Refusal.limit_reached
  expect make_sale(edit state, "cyd", "a").record == :sale(3)
  expect make_sale(edit state, "cyd", "b") fails Refusal.limit_reached
  expect make_sale(edit state, "cyd", "b", units: 150) fails Refusal.insufficient_credits
  expect make_sale(edit state, "ann", "a").is_repeat
}

test "reservations have the limits of sales, counted separately" {
  var state = market()
  _ = make_sale(edit state, "ann", "s1")
  for ref in ["a", "b"] { _ = make_reservation(edit state, "ann", ref) }
  expect make_reservation(edit state, "ann", "c") fails Refusal.limit_reached
  expect make_reservation(edit state, "cyd", "a").record == :reservation(3)
  expect make_reservation(edit state, "cyd", "b") fails Refusal.limit_reached
  expect make_reservation(edit state, "cyd", "b", units: 150) fails Refusal.insufficient_credits
  expect make_reservation(edit state, "ann", "a").is_repeat
  expect make_sale(edit state, "ann", "s2").record == :sale(2)
  expect make_sale(edit state, "cyd", "s1").record == :sale(3)
}

test "a sponsor who has reached either limit on sales can't reserve, but keeps what they had" {
  var state = market()
  _ = make_reservation(edit state, "ann", "r1")
  for ref in ["s1", "s2"] { _ = make_sale(edit state, "ann", ref) }
  expect make_reservation(edit state, "ann", "r2") fails Refusal.limit_reached
  expect make_reservation(edit state, "ann", "r2", units: 150) fails Refusal.insufficient_credits

  _ = make_reservation(edit state, "cyd", "r1")
  _ = make_sale(edit state, "cyd", "s1")
  expect make_reservation(edit state, "cyd", "r2") fails Refusal.limit_reached

  expect make_reservation(edit state, each("ann", "cyd"), "r1").is_repeat
  expect state.permit(1).reserved == 2
  expect cancel_reservation(edit state, stamp_of("ann"), 1, "c").record == :cancellation(1)
}

test "at the limit on reservations, one can be cancelled, but that makes no room" {
  var state = market()
  for ref in ["a", "b"] { _ = make_reservation(edit state, "ann", ref) }
  _ = make_reservation(edit state, "cyd", "a")
  expect cancel_reservation(edit state, stamp_of("ann"), 1, "c").record == :cancellation(1)
  expect make_reservation(edit state, "ann", "d") fails Refusal.limit_reached
}

test "a sale from a reservation counts toward the limits on sales" {
  var state = market()
  _ = make_reservation(edit state, "ann", "r", units: 5)
  terms = SaleTerms { ref: "a", bank: 1, permit: 1, units: 1, reservation: 1 }
  _ = add_sale(edit state, stamp_of("ann"), terms, small)
  _ = make_sale(edit state, "ann", "b")
  expect add_sale(
    edit state,
    stamp_of("ann"),
    SaleTerms { ..terms, ref: "c" },
    small,
  ) fails Refusal.limit_reached
  expect state.reservation(1).held() == 4
}

fn change_sellers(edit state: State, ref: Ref, sellers: Sellers) -> Written {
  amend_permit(edit state, stamp_of("reg-ida"), 1, AmendmentTerms { ref, sellers }, known())
}

// As an older build could leave it: Ann's reservation is open, though only Cyd is listed.
fn stranded_market() -> State {
  var state = market()
  _ = make_reservation(edit state, "ann", "r", units: 5)
  terms = AmendmentTerms { ref: "old", sellers: ["cyd"] }
  to_cyd = Amendment { terms, stamp: stamp_of("reg-ida") }
  state.amendments.insert((1, 1), to_cyd)
  state.permits.put(1, state.permit(1).after_amending(to_cyd))
  state
}

test "a stranded reservation blocks changes, and can't be sold, until its maker is listed again" {
  var state = stranded_market()
  terms = SaleTerms { ref: "s", bank: 1, permit: 1, units: 5, reservation: 1 }
  expect add_sale(edit state, stamp_of("ann"), terms) fails Refusal.not_seller
  expect change_sellers(edit state, "a", ["cyd"]) fails Refusal.has_reservation
  expect change_sellers(edit state, "a", ["bob", "cyd"]) fails Refusal.has_reservation

  _ = change_sellers(edit state, "a", ["cyd", "ann"])
  expect add_sale(edit state, stamp_of("ann"), terms).record == :sale(1)
}

test "a stranded reservation gets not_seller before frozen, and can be cancelled" {
  var state = stranded_market()
  terms = SaleTerms { ref: "s", bank: 1, permit: 1, units: 6, reservation: 1 }
  _ = file_survey(edit state, 1, "freeze", :failure)
  expect add_sale(edit state, stamp_of("ann"), terms) fails Refusal.not_seller

  _ = cancel_reservation(edit state, stamp_of(each("ann", "cyd", "reg-joe")), 1, "c")
  expect add_sale(edit state, stamp_of("ann"), terms) fails Refusal.not_open
  expect change_sellers(edit state, "a", ["bob"]).record == :amendment(1, 2)
}

test "the limit on a bank's surveys never blocks a freeze, and lets nothing else by" {
  var state = State {}
  for ref in ["b1", "b2"] { _ = register_bank(edit state, "reg-ida", ref) }
  for milestone in 1..=2 {
    _ = file_survey(edit state, 1, "v{milestone}", :pass(milestone))
  }

  expect file_survey(edit state, 1, "v3", :pass(3)) fails Refusal.limit_reached
  expect file_survey(edit state, 1, "v3", :clear) fails Refusal.not_frozen

  expect file_survey(edit state, 1, "v3", :failure).record == :survey(1, 3)
  expect file_survey(edit state, 1, "v4", :failure) fails Refusal.limit_reached
  expect file_survey(edit state, 1, "v4", :clear) fails Refusal.limit_reached
  expect file_survey(edit state, 1, "v3", :failure).is_repeat
  expect file_survey(edit state, 2, "v4", :pass(1)).record == :survey(2, 1)
}
