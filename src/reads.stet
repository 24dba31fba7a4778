// What a caller may see (R1). Every caller sees all banks and surveys.
import ./permit { Permit }
import ./refusal { Refusal }
import ./sale { Sale }
import ./state { State }

pub fn visible_permit(state: State, viewer: Str, id: Int) -> Permit {
  permit = state.permit(id)
  if not permit.is_seen_by(viewer) { fail Refusal.forbidden }
  permit
}

pub fn visible_sale(state: State, viewer: Str, id: Int) -> Sale {
  sale = state.sale(id)
  if not sale.is_seen_by(viewer) { fail Refusal.forbidden }
  sale
}
