// Each screen is in views/, and gives its own address.
import calls { CallError }
import ./views/card
import ./views/layout { Layout }
import ./views/pantry
import ./views/recipes

view NotFound(error: CallError) at else in Layout {
  <title>"Cost of a Plate"</title>
  <h1>{error.message}</h1>
  <p><a href="/">"Back to the recipes"</a></p>
}
