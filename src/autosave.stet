// Saves the game during play. One task does all the writing, so saves are never out of order, and a
// slow disk doesn't hold up the screen.
import tasks
import terminal
import extra/term_ui as ui
import ./app { App }
import ./errors
import ./full_screen
import ./save_folder { SaveFolder }
import ./view

// Keys that come faster than this are saved together.
const pause_between_saves = 100ms

// A save that failed is tried again after this much longer, unless a key prompts one sooner.
const pause_before_retry = 400ms

const has_offer = tasks.Notify.new()
const has_outcome = tasks.Notify.new()

// This wakes when saving stops working, or works again.
const has_news = tasks.Notify.new()

shared port Saves = Tray { offer, offer_again, begin, finish, status }

data Tray { waiting: App? = none, is_writing: Bool = false, has_save_failed: Bool = false }
data Status { is_idle: Bool, has_save_failed: Bool }

fn Tray.offer(edit self, take app: App) {
  @waiting = app
  has_offer.wake_all()
}

// A game whose save failed never takes a later one's place.
fn Tray.offer_again(edit self, take app: App) {
  if @waiting is none { @offer(app) }
}

fn Tray.begin(edit self) -> App? {
  @is_writing = @waiting is not none
  @waiting.take()
}

fn Tray.finish(edit self, has_save_failed: Bool) {
  if has_save_failed != @has_save_failed { has_news.wake_all() }
  (@is_writing, @has_save_failed) = (false, has_save_failed)
  has_outcome.wake_all()
}

fn Tray.status(self) -> Status {
  Status { is_idle: @waiting is none and not @is_writing, has_save_failed: @has_save_failed }
}

// Returns whether it worked.
fn save_now(app: App) -> Bool {
  Saves.offer(app)
  has_outcome.wait_until(() => Saves.status().is_idle) and not Saves.status().has_save_failed
}

// Saves the latest game that's been offered, again and again, until it's canceled.
fn keep_saving(edit folder: SaveFolder) {
  while has_offer.wait_for_item(() => Saves.begin()) is :ok(app) {
    var has_save_failed = false
    folder.save(app) catch _ { has_save_failed = true }
    Saves.finish(has_save_failed)
    _ = tasks.sleep(pause_between_saves)
    if has_save_failed {
      _ = has_offer.wait_until(pause_before_retry, () => not Saves.status().is_idle)
      Saves.offer_again(app)
    }
  }
}

// One pass of the view, which shows how saving is going and offers the game as it then stands.
fn show_and_offer(edit app: App, edit provider: ui.ViewProvider) {
  app.has_save_failed = Saves.status().has_save_failed
  view.show_saved(edit app, edit provider, save: latest => save_now(latest))
  Saves.offer(app)
}

// Plays the game with the task that saves beside it, and saves once more at the end.
pub fn run_and_save(screen: terminal.Screen, edit app: App, edit folder: SaveFolder) -> ui.Ending {
  ending = with Saves = Tray {} {
    tasks.cancel_when_with(
      edit folder,
      () => full_screen.run_view(screen, edit app, has_news, (edit draft, edit provider) => {
        show_and_offer(edit draft, edit provider)
      }),
      lent => keep_saving(edit lent),
    )
  }

  as_cleanup(() => folder.save(app)) catch e { errors.report_unsaved(e) }
  ending
}
