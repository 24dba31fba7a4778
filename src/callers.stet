// The roles that a caller's name gives them.

pub fn is_regulator(name: Str) -> Bool { name.starts_with("reg-") }

expect ["reg-ida", "reg-"].all(name => is_regulator(name))
expect not ["", "reg", "regina", "Reg-ida", "greg-ida"].any(name => is_regulator(name))

// The names in TOKENS.
pub data Callers { names: Set<Text> }

// R2: whether a new record may name them as a sponsor, a holder or a seller.
pub fn Callers.is_party(self, name: Str) -> Bool { @names.has(name) and not is_regulator(name) }
