import ./bank { survey }
import ./samples { new_bank, new_permit }

// Ann's bank in 02060006, with 150 units available.
fn open_bank() -> Bank { survey(new_bank(), :pass(1)).bank }

test "a sale is refused for the first reason that applies" {
  frozen_bank = survey(open_bank(), :failure).bank
  elsewhere = new_permit(watershed: "020700100101", required: 100)
  unlisted = new_permit(watershed: "020700100101", required: 100, seller: "cyd")
  expect sell(frozen_bank, unlisted, 151).verdict == :refused(:not_seller)
  expect sell(frozen_bank, elsewhere, 151).verdict == :refused(:frozen)
  expect sell(open_bank(), elsewhere, 151).verdict == :refused(:wrong_watershed)
  expect sell(open_bank(), new_permit(required: 100), 151).verdict
    == :refused(:insufficient_credits)
  expect sell(open_bank(), new_permit(required: 100), 101).verdict == :refused(:over_requirement)
}

test "a sale may empty the bank and fill the permit" {
  sold = sell(open_bank(), new_permit(required: 150), 150)
  expect sold.verdict == :allowed
  expect (sold.bank.available, sold.bank.sold, sold.permit.covered) == (0, 150, 150)
}

test "the permit's watershed has to begin with the bank's, and not just contain it" {
  expect sell(open_bank(), new_permit(watershed: "010206000601"), 1).verdict
    == :refused(:wrong_watershed)
}

test "a sale takes neither reserved credits nor the room for them" {
  (bank, permit) = (open_bank().after_reserving(100), new_permit().after_reserving(360))
  expect sell(bank, permit, 51).verdict == :refused(:insufficient_credits)
  expect sell(bank, permit, 41).verdict == :refused(:over_requirement)
  expect sell(bank, permit, 40).verdict == :allowed
}
