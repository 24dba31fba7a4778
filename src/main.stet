// A registry of wetland mitigation credits. SPEC.md has its API, and NOTES.md has the rules that
// must always hold.
must only panic explicitly

import cores
import settings
import system
import server/auth
import server/config
import server/http
import server/saved_state
import ./callers { Callers }
import ./replies
import ./routes
import ./state { database }

const host = "127.0.0.1"

// Refs say which writes are repeats, so an idempotency-key header is ignored.
const store_options = saved_state.Options { idempotency_key_ttl: 0s }

fn main() {
  system.private_file_modes()  // so that this machine's other users can't read what it saves
  port = settings.port("PORT") else 8080
  tokens = config.tokens_from_env("TOKENS")
  known = Callers { names: Set.of(tokens.names()) }
  http_config = http.Config { max_body: 65_536 }

  // Check the settings first, since opening the data may upgrade it, and that can't be undone.
  http_config.validate(host)
  with saved_state.Store = database.open(store_options), settings.Given = settings.give(known) {
    cores.each(config.core_count(port), _ => {
      http.serve(
        host,
        port,
        http_config,
        request => auth.by_token(request.bearer(), tokens),
        replies.error_response,
        routes.add_routes,
        store: database.upkeep(),
        order: routes.SpecOrder {},
      )
    })
  }
}
