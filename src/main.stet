// A registry of wetland mitigation credits. SPEC.md has its API, and NOTES.md has the rules that
// must always hold.
must only panic explicitly

import cores
import settings
import system
import server/auth
import server/config
import server/http
import server/saved_state
import ./callers { Callers }
import ./guarantee  // so that its claims are proved
import ./limits { Limits, Quota }
import ./memory
import ./privacy  // likewise
import ./replies
import ./routes
import ./state { database }
import ./writes

// Every route gives its write the limits in SPEC.md. The writes' own claims say that they refuse
// exactly at the limit that they're given.
claim before writes.add_bank(limits: given) { are_as_specified(given) }
claim before writes.add_survey(limits: given) { are_as_specified(given) }
claim before writes.add_permit(limits: given) { are_as_specified(given) }
claim before writes.amend_permit(limits: given) { are_as_specified(given) }
claim before writes.add_sale(limits: given) { are_as_specified(given) }
claim before writes.add_reservation(limits: given) { are_as_specified(given) }

// This repeats the numbers, so that a slip in src/limits.stet doesn't change the claims too.
spec fn are_as_specified(given: Limits) -> Bool {
  given.banks == Quota { in_all: 10_000, per_caller: 2_000 }
    and given.permits == Quota { in_all: 100_000, per_caller: 20_000 }
    and given.sales == Quota { in_all: 1_000_000, per_caller: 100_000 }
    and given.reservations == Quota { in_all: 1_000_000, per_caller: 100_000 }
    and given.surveys_per_bank == 2_000
    and given.amendments_per_permit == 100
}

// No route gets at the stored data in any other way than these.
claim never uses saved_state.Database.read except [routes.show]
claim never uses saved_state.Database.write except [routes.save]
claim never uses saved_state.Database.state except [routes.show, routes.save]
claim never uses saved_state.Database.change except [routes.save]
claim never uses saved_state.Database.watch

const host = "127.0.0.1"

// Refs say which writes are repeats, so an idempotency-key header is ignored.
const store_options = saved_state.Options { idempotency_key_ttl: 0s }

fn main() {
  system.private_file_modes()  // so that this machine's other users can't read what it saves
  port = settings.port("PORT") else 8080
  tokens = config.tokens_from_env("TOKENS")
  known = Callers { names: Set.of(tokens.names()) }

  // A proxy may pass on any name. Nothing is served without a token, so another site's page gains
  // nothing by pointing its own name here.
  http_config = http.Config { max_body: 65_536, any_host: http.any_host() }

  // Check the settings first, since opening the data may upgrade it, and that can't be undone.
  http_config.validate(host)
  memory.require_enough()
  with saved_state.Store = database.open(store_options), settings.Given = settings.give(known) {
    cores.each(config.core_count(port), _ => {
      http.serve(
        host,
        port,
        http_config,
        request => auth.by_token(request.bearer(), tokens),
        replies.error_response,
        routes.add_routes,
        store: database.upkeep(),
        order: routes.SpecOrder {},
      )
    })
  }
}
