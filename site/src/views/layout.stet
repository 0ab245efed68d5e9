// The frame round every screen.
import icons { Icon }
import router
import widgets/dialog
import widgets/shortcuts { Command }
import widgets/toasts
import ../book
import ../history
import ./backups { KitchenMenu, download_damaged }

type Shortcut = undo | redo

pub view Layout(children: view()) {
  var listener = shortcuts.Listener()

  fn press(key: KeyEvent) {
    commands = [
      Command { id: Shortcut.undo, label: "Undo", keys: "mod+z" },
      Command { id: Shortcut.redo, label: "Redo", keys: "mod+shift+z" },
    ]
    shortcut = @listener.press(key, commands) else return
    match shortcut {
      :undo => book.step_back()
      :redo => book.step_forward()
    }
  }

  <div class="shell" on.keydown={press(event)}>
    <header>
      <a class="brand" href="/"><Icon name={icons.utensils}/>"Cost of a Plate"</a>
      <nav>
        <a href="/" aria-current={if router.segments() != ["pantry"] { "page" }}>
          <Icon name={icons.chef_hat}/>"Recipes"
        </a>
        <a href="/pantry" aria-current={if router.segments() == ["pantry"] { "page" }}>
          <Icon name={icons.shopping_basket}/>"Pantry"
        </a>
      </nav>
      <div class="row screen-only">
        <button
          class="ghost icon"
          aria-label="Undo"
          disabled={not history.can_undo}
          on.click={book.step_back()}
        >
          <Icon name={icons.undo_2}/>
        </button>
        <button
          class="ghost icon"
          aria-label="Redo"
          disabled={not history.can_redo}
          on.click={book.step_forward()}
        >
          <Icon name={icons.redo_2}/>
        </button>
        <KitchenMenu/>
      </div>
    </header>
    <main class="flow">
      if book.store.is_unreadable {
        <p class="alert danger" role="alert">
          <span>
            "The kitchen saved in this browser couldn't be read, so this is the sample. Restore a backup if you have one. "
            <button class="link" on.click={download_damaged()}>"Download the damaged text"</button>
          </span>
        </p>
      }
      if book.store.is_out_of_date {
        <p class="alert danger screen-only" role="alert">
          "This tab is out of date. Another tab has saved the kitchen, while this one had changes that couldn't be saved. Those, and any more that you make here, will be lost. Download a backup to keep them, and then reload the page."
        </p>
      } else if book.store.is_unsaved {
        <p class="alert danger screen-only">
          "Your latest changes couldn't be saved in this browser, and will be lost when you close or reload the page. Download a backup to keep them."
        </p>
      }
      children()
    </main>
    <dialog.ConfirmDialog/>
    <toasts.ToastList/>
  </div>
}
