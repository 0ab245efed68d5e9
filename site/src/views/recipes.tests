// The sample's figures in all the page tests were worked out apart from this program.
import test_tabs { css, open_tab }

with test_tabs

test "each dish shows its portion cost, and how its price stands" {
  tab = open_tab("/")
  expect tab.texts(css(".dish")) == [
    "$6.42 a portion Coq au vin On the menu at $28.00 Margin 77.0%, target 72% On target",
    "$0.66+ a portion Honey madeleines Some of its cost isn't known. Incomplete",
    "$7.61 a portion Moules marinières On the menu at $26.00 Margin 70.7%, target 70% On target",
    "$3.73 a portion Onion soup On the menu at $15.00 Margin 75.1%, target 75% On target",
    "$10.72 a portion Steak frites On the menu at $36.00 Margin 70.2%, target 70% On target",
    "$7.85 a portion Trout meunière On the menu at $22.00 Margin 64.3%, target 70% "
      + "Suggested price $26.50 Under target",
  ]
}

test "each sauce shows its unit cost, and counts the recipes that it ends up in" {
  tab = open_tab("/")
  expect tab.texts(css(".sauce")) == [
    "Aioli $1.46 per cup In 2 recipes",
    "Bordelaise $5.71 per cup In 1 recipe",
    "Demi-glace $4.14 per cup In 3 recipes",
    "Frites $3.95 per kg In 2 recipes",
    "Veal stock $1.14 per cup In 5 recipes",
  ]
}

test "a plate is shared out as its cost is" {
  tab = open_tab("/")
  bordelaise = css(`a[href$="steak-frites"] .helping[stroke="#e0a030"]`)
  expect tab.attribute(bordelaise, "stroke-dasharray") == "0 79.1 10.0 100"
}
