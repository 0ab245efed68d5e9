// Each screen is in views/, and gives its own address.
import calls { CallError }
import widgets/dialog
import ./book
import ./views/card
import ./views/layout { Layout }
import ./views/pantry
import ./views/recipes

// No screen replaces the whole kitchen unless the cook has just said yes.
claim before book.replace_all(_) { dialog.confirm returned true }

view NotFound(error: CallError) at else in Layout {
  <title>"Cost of a Plate"</title>
  <h1>{error.message}</h1>
  <p><a href="/">"Back to the recipes"</a></p>
}
