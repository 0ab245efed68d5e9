// Downloads the whole kitchen, or replaces it with another.
import browser
import icons { Icon }
import json
import router
import uploads
import widgets/dialog
import widgets/menus
import widgets/toasts
import ../book
import ../damaged
import ../drafts
import ../rules/kitchen { Kitchen }
import ../sample

pub view KitchenMenu() {
  var is_restoring = false

  <menus.Menu class="ghost icon" aria-label="Kitchen">
    view label() { <Icon name={icons.ellipsis}/> }
    <menus.MenuItem on.click={download()}>"Download a backup"</menus.MenuItem>
    if book.store.is_unreadable or damaged.has_copy {
      <menus.MenuItem on.click={download_damaged()}>"Download the damaged kitchen"</menus.MenuItem>
    }
    <menus.MenuItem on.click={@is_restoring = true}>"Restore a backup"</menus.MenuItem>
    <menus.MenuItem on.click={start_empty()}>"Start an empty kitchen"</menus.MenuItem>
    <menus.MenuItem on.click={offer(sample.bistro(), "the sample bistro")}>
      "Load the sample bistro"
    </menus.MenuItem>
  </menus.Menu>
  if @is_restoring { <Restore on.close={@is_restoring = false}/> }
}

fn download() {
  Files.download(File([json.encode(book.newest_kitchen())], "cost-of-a-plate.json"))
}

pub fn download_damaged() {
  match damaged.latest_text() {
    some(text) => Files.download(File([text], "cost-of-a-plate-damaged.json"))
    none => toasts.show("This browser no longer holds a damaged kitchen.", kind: :error)
  }
}

pub fn start_empty() { offer(Kitchen.empty(), "an empty kitchen") }

action offer(replacement: Kitchen, description: Text) {
  skip if running

  detail = "Undo can bring back what's here now, but only for 100 changes, and not once you close or reload the page or change something in another tab. To keep it, download a backup first."
  if await dialog.confirm(
    "Replace everything with {description}?",
    detail: detail,
    accept: "Replace",
    is_destructive: true,
  ) {
    book.replace_all(replacement)
    router.push("/")
  }
}

// A file that was edited by hand may give a recipe an id that no address can hold, such as "..", or
// call a measure "cup".
fn read_backup(text: Str) -> Kitchen? {
  saved = try json.try_decode<Kitchen>(text)
  for id, item in saved.items {
    card: Href = "/recipes/{id}"
    if item is :recipe(_) and not card.is_valid() { return none }
    drafts.check_measure_names(item) catch _ { return none }
  }

  saved
}

view Restore(on.close) {
  var has_failed = false

  action read(file: File) {
    restart if running

    if await Files.read_text(file) is some(text) and read_backup(text) is some(saved) {
      offer(saved, "this backup of {saved.items.size.with_noun("item", "items")}")
      await on.close()
    } else {
      @has_failed = true
    }
  }

  <dialog.Dialog aria-label="Restore a backup" on.close={on.close()}>
    <form>
      <h2>"Restore a backup"</h2>
      <uploads.DropZone class="empty" on.files={for file in value { read(file) }}>
        <p>"Drop a backup here, or"</p>
        <uploads.FileButton
          accept=".json"
          multiple={false}
          on.files={for file in value { read(file) }}
        >
          "Choose a file"
        </uploads.FileButton>
      </uploads.DropZone>
      if @has_failed {
        <p class="alert danger" role="alert">
          "That isn't a backup from this page, or it's damaged."
        </p>
      }
      <footer><button type="button" on.click={on.close()}>"Cancel"</button></footer>
    </form>
  </dialog.Dialog>
}
