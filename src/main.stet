// Starts the server, which embeds the built page. Its settings are HOST, PORT, HOSTS, DATA,
// STET_BEHIND_PROXY, ADMIN_EMAIL, ADMIN_PASSWORD and those in mail_settings.stet.

import cores
import settings
import system
import server/backend
import server/built_page
import server/compression
import server/config
import server/earlier_pages
import server/http
import server/private_rows
import server/saved_state
import ./access
import ./contests
import ./counts
import ./decisions
import ./emails
import ./finals
import ./headlines
import ./ideas
import ./overview
import ./people
import ./privacy           // for its claims
import ./proofs/deadlines  // for its claims
import ./results
import ./routes
import ./rulings
import ./secrets
import ./state { database }
import ./voting

// These are the only ways to look inside a private row.
claim never uses private_rows.read_as except [
  secrets.own_ideas,
  secrets.list,
  secrets.own_ballot,
  secrets.counted_ballots,
  secrets.standings,
  secrets.sealed_count,
  secrets.rulings,
  secrets.finalists,
  secrets.own_pick,
  secrets.past_finals,
]

// So a saved name or vote reaches just one query, but for a headline. Some mutations read names, to
// check a request.
claim never uses secrets.own_ideas except [overview.show, ideas.suggest]

claim never uses secrets.list except [
  overview.show,
  headlines.of,
  voting.tick,
  rulings.rule_out,
  finals.open,
  finals.pick,
]

claim never uses secrets.rulings except [decisions.of, rulings.rule_out]
claim never uses secrets.finalists except [decisions.of, finals.pick]
claim never uses secrets.own_ballot except [overview.show, results.of]
claim never uses secrets.own_pick except [decisions.of]
claim never uses results.of except [overview.show, finals.open]
claim never uses decisions.of except [overview.show, finals.open, headlines.of]
claim never uses secrets.standings except [headlines.of]
claim never uses headlines.of except [contests.mine, emails.body_of]

// Other people's ballots and picks go only to the functions that add them up.
claim never uses secrets.counted_ballots except [results.of]
claim never uses secrets.sealed_count except [counts.fresh, secrets.standings]
claim never uses secrets.past_finals except [decisions.of]

fn main() {
  system.private_file_modes()  // so that this machine's other users can't read what it saves
  host = settings.host("HOST") else "127.0.0.1"
  port = settings.port("PORT") else 8080
  routes.config().validate(host)  // so that a bad setting stops it before it upgrades the data
  var page = built_page.load()
  with saved_state.Store = database.open(state.store_options) {
    // After a deploy, a returning visitor then downloads only what has changed in the scripts.
    earlier_pages.remember(edit page, database.upload_folder().path)
    people.add_first_admin()

    // Up to four cores serve requests. They share what's provided above, and each has its own
    // copy of anything that's created inside this call (stet doc SERVICE.cores).
    cores.each(config.core_count(port), _ => {
      http.serve(
        host,
        port,
        routes.config(),
        routes.identify,
        backend.error_response,
        store: database.upkeep(),
        router => {
          routes.add(edit router)

          router.public_page("GET /*", page)
          router.health("/healthz", () => true)
        },
        order: compression.Gzipped(),
      )
    })
  }
}
