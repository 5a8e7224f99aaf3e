// A service that divides each zoo enclosure's daily ration among its automatic feeders. NOTES.md
// lists the rules that must always hold, and README.md says what checks each of them.
import cores
import settings
import system
import server/config
import server/http
import server/saved_state
import server/saved_state_disk
import ./access
import ./calendar
import ./check_in
import ./enclosure_routes
import ./feeder_routes
import ./meal_routes
import ./round
import ./state { database }

fn add_routes(edit router: http.Router<Text>) {
  check_in.add_routes(edit router)
  enclosure_routes.add_routes(edit router)
  feeder_routes.add_routes(edit router)
  meal_routes.add_routes(edit router)
  round.add_routes(edit router)
  router.health("/healthz", () => true)
}

fn main() {
  system.private_file_modes()  // so that this machine's other users can't read what it saves
  host = settings.host("HOST") else "127.0.0.1"
  port = settings.port("PORT") else 8080
  staff = access.read_staff_tokens()
  local = calendar.read_zone()
  http_config = http.Config { max_body: 65_536, logged_params: ["id"] }

  // Check the settings first, since opening the data may upgrade it, and that can't be undone.
  http_config.validate(host)
  with saved_state.Store = saved_state_disk.open(database), settings.Given = settings.give(local) {
    cores.each(config.core_count(port), _ => {
      http.serve(
        host,
        port,
        http_config,
        request => access.sign_in(request, staff),
        http.coded_errors,
        add_routes,
        store: database.upkeep(),
      )
    })
  }
}
