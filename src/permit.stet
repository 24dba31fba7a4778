// A permit, whose holder has to buy credits.
import server/store
import ./callers { is_regulator }
import ./values { Amount, Party, Ref, Stamp, Units, Watershed }

// The smallest kind of watershed.
pub type Subwatershed = Watershed where it.size == 12

pub type Sellers = List<Party>
  where 1 <= it.size <= 20 and it.all(seller => it.count(other => other == seller) == 1)

// What the regulator first sent, which never changes. `Permit.sellers` says who may sell now.
pub data PermitTerms {
  ref: Ref,
  holder: Party,
  watershed: Subwatershed,
  required: Amount,
  sellers: Sellers,
}

// A change of a permit's sellers.
pub data AmendmentTerms { ref: Ref, sellers: Sellers }
pub data Amendment { terms: AmendmentTerms, stamp: Stamp }

pub type Permit {
  pub readonly terms: PermitTerms,
  pub readonly stamp: Stamp,
  pub readonly covered: Units = 0,
  pub readonly reserved: Units = 0,
  pub readonly latest_amendment: Amendment? = none,
}
  claim @covered + @reserved <= @terms.required

pub Permit is store.Row

pub fn Permit.new(take terms: PermitTerms, take stamp: Stamp) -> Permit { Permit { terms, stamp } }

// R16.
pub fn Permit.sellers(self) -> [Party] {
  if @latest_amendment is some(latest) { latest.terms.sellers } else { @terms.sellers }
}

// Whether this list would remove at least one seller, and add none.
pub fn Permit.is_narrowed_to(self, sellers: [Party]) -> Bool {
  sellers.all(name => @sellers().has(name)) and @sellers().any(name => not sellers.has(name))
}

pub fn Permit.after_amending(self, take amendment: Amendment) -> Permit {
  Permit { ..self, latest_amendment: amendment }
}

pub fn Permit.after_buying(self, units: Amount) -> Permit {
  require @covered + @reserved + units <= @terms.required

  Permit { ..self, covered: @covered + units }
}

pub fn Permit.after_reserving(self, units: Amount) -> Permit {
  require @covered + @reserved + units <= @terms.required

  Permit { ..self, reserved: @reserved + units }
}

pub fn Permit.after_buying_reserved(self, units: Amount) -> Permit {
  require units <= @reserved

  Permit { ..self, reserved: @reserved - units, covered: @covered + units }
}

pub fn Permit.after_cancelling(self, held: Units) -> Permit {
  require held <= @reserved

  Permit { ..self, reserved: @reserved - held }
}

// R1.
pub fn Permit.is_seen_by(self, name: Str) -> Bool {
  is_regulator(name) or name == @terms.holder or @sellers().any(seller => seller == name)
}
