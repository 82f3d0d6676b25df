// A service that compares each CI run's snapshots with the baseline at the run's merge base.
// NOTES.md lists the rules that must always hold, and README.md says what checks each of them.

import cores
import settings
import system
import server/auth
import server/config
import server/http
import server/members
import server/private_rows
import server/saved_state
import server/saved_state_disk
import server/slots
import ./access
import ./accounts
import ./comparing
import ./history
import ./keys
import ./privacy
import ./pruning
import ./reports
import ./review_api
import ./review_forms
import ./review_page
import ./runs
import ./state { admin_role, database, store_options }
import ./teams
import ./totals
import ./uploads

// A run, a snapshot or a report can only be read with a pass for its team.
claim never uses private_rows.read_as except [access.admit, access.admit_job, state.State.rules]

fn add_routes(edit router: http.Router<Text>) {
  accounts.add_routes(edit router)
  teams.add_routes(edit router)
  keys.add_routes(edit router)
  history.add_routes(edit router)
  uploads.add_routes(edit router)
  runs.add_routes(edit router)
  pruning.add_routes(edit router)
  review_api.add_routes(edit router)
  reports.add_routes(edit router)
  totals.add_routes(edit router)
  review_page.add_routes(edit router)
  review_forms.add_routes(edit router)
  comparing.add_background_work(edit router)
  router.health("/healthz", () => true)
}

fn sign_in(request: http.SignInRequest) -> auth.SignIn<Text> {
  members.identify_caller(request, database.members())
}

fn main() { serve(store_options) }

// A test passes smaller quotas.
pub fn serve(options: saved_state.Options) {
  system.private_file_modes()  // so that this machine's other users can't read what it saves
  host = settings.host("HOST") else "127.0.0.1"
  port = settings.port("PORT") else 8080
  http_config = http.Config {
    max_body: 65_536,
    calls_per_tenant: 256,  // All of a team's keys are one tenant.
    staff_role: admin_role,
    logged_params: ["team", "id"],
  }

  // Check the settings first, since opening the data may upgrade it, and that can't be undone.
  http_config.validate(host)
  with slots.Slots = slots.SlotTable.new(),
      saved_state.Store = saved_state_disk.open(database, options),
      comparing.Workers = comparing.new_queue() {
    members.add_admin_from_env("ADMIN_NAME", "ADMIN_PASSWORD", database, role: admin_role)
    cores.each(config.core_count(port), _ => {
      http.serve(
        host,
        port,
        http_config,
        sign_in,
        review_forms.errors,
        add_routes,
        store: database.upkeep(),
      )
    })
  }
}
