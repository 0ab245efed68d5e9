// Keeps what's been typed from being lost to Back, a link or a reload.
import router

// It shows nothing. Draw it for as long as there's something to lose.
pub view AskBeforeLeaving() {
  task ask {
    await router.ask_before_leaving("Leave without saving what you've typed?")
  }
}
