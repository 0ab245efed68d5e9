// Keeps the kitchen in this browser, and the same in every tab that's up to date.
import storage
import ./damaged
import ./rules/kitchen { Kitchen }
import ./sample
import ./storage_keys { kitchen_key }

// `on.outside_change` runs once another tab has saved.
pub helper store(on.outside_change) {
  live slot = storage.slot(
    kitchen_key,
    sample.bistro(),
    area: :unsent,
    on.outside_change: on.outside_change(),
  )

  // If another tab saves while this one has changes that it couldn't save, this one is out of date.
  // It goes on with a kitchen of its own, and saves nothing more until it's reloaded.
  var own_kitchen: Kitchen? = none

  // While the slot holds such changes, it doesn't report another tab's save. So the saved text is
  // watched too, and compared with what it was when this tab last looked. Nothing reads `watcher`,
  // which listens for as long as it exists.
  live watcher = storage.watch(kitchen_key, on.outside_change: catch_up())
  var last_seen_text: Text? = none

  pub live kitchen = @own_kitchen else @slot.value
  pub live is_first_visit = @slot.found is none and not @slot.is_unreadable
  pub live is_unreadable = @slot.is_unreadable
  pub live is_unsaved = @slot.has_failed
  pub live is_out_of_date = @own_kitchen is not none

  // Takes in what another tab has saved. A tab that was asleep may not have been told.
  pub fn catch_up() {
    saved_text = Storage.get(:unsent, kitchen_key)
    if (@is_unsaved or @is_out_of_date) and saved_text != @last_seen_text {
      @own_kitchen = @kitchen
      on.outside_change()
    }

    @last_seen_text = saved_text
    @slot.read_again()
  }

  // Every write goes through here, and is made to the newest kitchen. One that fails changes
  // nothing.
  pub fn change<R: Owned, E>(make_change: pure fn(edit Kitchen) -> R fails E) -> R fails E {
    catch_up()
    if not @is_out_of_date {
      damaged.prepare_for_save()
      return @slot.change(make_change)
    }

    var changed = copy @kitchen
    answer = make_change(edit changed)
    @own_kitchen = changed
    answer
  }
}
