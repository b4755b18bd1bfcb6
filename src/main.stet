// An archive for weather model output. NOTES.md lists what must always hold, and README.md says
// which of that is proved, which is checked on every change, and which is only tested.

import cores
import semaphore
import settings
import system
import server/auth
import server/config
import server/http
import server/members
import server/saved_state
import ./accounts
import ./catalog_disk { DataFolder }
import ./catch_up
import ./copies { Abandoned, Folders }
import ./drive_routes { Steps }
import ./file_routes
import ./hold_jobs
import ./limits
import ./line_views
import ./migration
import ./recall_routes
import ./reserve { Pledged, Resizing }
import ./share_routes
import ./startup
import ./state { database, operator_role }
import ./tapes { Shelf }
import ./upgrade
import ./uploads

// Only these delete a copy, and each claims that it has just found it to be freed.
claim never uses copies.delete except [copies.delete_freed_copies, copies.clear_away]

// A tape is read into staging only by a step, and a step is taken only with the one permit.
claim never uses drive_routes.read_into_staging except [drive_routes.take_step]
claim before drive_routes.take_step(_) inside semaphore.with_permit { true }

fn add_routes(edit router: http.Router<Text>) {
  accounts.add_routes(edit router)
  uploads.add_routes(edit router, database.state().limits)
  file_routes.add_routes(edit router)
  recall_routes.add_routes(edit router)
  share_routes.add_routes(edit router)
  drive_routes.add_routes(edit router)
  line_views.add_routes(edit router)
  router.health("/healthz", () => true)
  add_jobs(edit router)
}

fn add_jobs(edit router: http.Router<Text>) {
  hold_jobs.add_jobs(edit router)
  router.background(() => reserve.run())
  router.background(() => migration.run())
  router.background(() => catch_up.run())
  router.background(() => copies.keep_deleting_copies(:disk))
  router.background(() => copies.keep_deleting_copies(:staging))
  router.background(() => copies.retry_abandoned_copies())
}

fn sign_in(request: http.SignInRequest) -> auth.SignIn<Text> {
  members.identify_caller(request, database.members())
}

fn main() {
  system.private_file_modes()  // so that this machine's other users can't read what it saves
  host = settings.host("HOST") else "127.0.0.1"
  port = settings.port("PORT") else 8080
  chosen_limits = limits.from_settings()
  disk_path: Path = settings.path("DISK") else "disk"
  data_path: Path = settings.path("DATA") else "data"
  (folders, data_folder) = (Folders(disk_path, data_path), DataFolder(data_path))
  shelf = Shelf { folder: settings.path("TAPES") else "tapes" }
  http_config = http.Config { max_body: 65_536, staff_role: operator_role }

  // Check the settings first, since opening the data may upgrade it, and that can't be undone.
  http_config.validate(host)
  with settings.Given<DataFolder> = settings.give(data_folder) { reserve.lend_for_start() }
  with saved_state.Store = database.open(),
      settings.Given<DataFolder> = settings.give(data_folder),
      settings.Given<Folders> = settings.give(folders),
      settings.Given<Shelf> = settings.give(shelf),
      Abandoned = copies.Backlog(),
      Pledged = reserve.Pledges(),
      Resizing = semaphore.Semaphore(1),
      Steps = semaphore.Semaphore(1) {
    startup.adopt(chosen_limits)
    upgrade.count_older_wants()
    upgrade.drop_attached_copies()
    catch_up.at_start()
    copies.prepare()
    members.add_admin_from_env("OPERATOR_NAME", "OPERATOR_PASSWORD", database, operator_role)
    cores.each(config.core_count(port), _ => {
      http.serve(
        host,
        port,
        http_config,
        sign_in,
        http.coded_errors,
        add_routes,
        store: database.upkeep(),
      )
    })
  }
}
