// The menu of orders.
import fields
import extra/data_table
import widgets/dialog
import ./meal
import ./orders/order { Dish, title_of }

data Listing { dish: Dish?, title: Text, starts: Text, wants: Text, par: Text }
Listing is fields.Fields

const listings = order.menu.map(listing)

fn listing(dish: Dish?) -> Listing {
  title = title_of(dish)
  house = dish?.order()
    else return Listing { dish, title, starts: "4 to 7 circles", wants: "2 to 4", par: "3+" }

  Listing {
    dish,
    title,
    starts: listed(house.starts),
    wants: listed(house.wants),
    par: "{house.par}",
  }
}

fn listed(circles: [Int]) -> Text { circles.map(oil => "{oil}").join(", ") }

pub view Menu(on.close) {
  live columns = [
    data_table.column("title", "Order", sortable: false),
    data_table.column("starts", "Starts with", sortable: false, cell_class: "wrap"),
    data_table.column("wants", "Wants", sortable: false, cell_class: "wrap"),
    data_table.column("par", "Par", sortable: false, numeric: true),
    data_table.column("stamp", "Served", has_data: false),
  ]
  live table = data_table.table(listings, row => row.title, @columns)

  fn start(dish: Dish?) {
    meal.start_order(dish)
    on.close()
  }

  <dialog.Dialog class="orders" aria-label="The menu of orders" on.close={on.close()}>
    <h2 tabindex="-1" autofocus>"Today's orders"</h2>
    <p>
      "Join and cut until the bowl holds exactly what's wanted. Par is the fewest moves that can do it."
    </p>
    <data_table.Table table={@table} label="Each order" cards={false}>
      view cell(row, field) {
        match field {
          "title" => <button type="button" on.click={start(row.dish)}>{row.title}</button>
          "stamp" => if row.dish is some(house) {
            <Stamp house={house}/>
          } else {
            <span class="chefs-count">{meal.stamps.chefs_choices.with_noun("time", "times")}</span>
          }
          else => "{@table.cell_text(row, field)}"
        }
      }
    </data_table.Table>
    <button type="button" on.click={on.close()}>"Back to the soup"</button>
  </dialog.Dialog>
}

view Stamp(house: Dish) {
  moves = meal.stamps.fewest_moves.get(house) else return
  is_gold = moves == house.order().par

  <span
    class="moves-stamp"
    class.gold={is_gold}
    role="img"
    aria-label="{house.title} served in {moves.with_noun("move", "moves")}{if is_gold { ", at par" } else { "" }}"
  >
    "{moves}"
  </span>
}
