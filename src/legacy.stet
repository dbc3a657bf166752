// The old Python module, legacy/reorder.py. legacy.py answers this port by calling it.
import glue
import ./item { Item }
import ./projection { Week }

pub port Legacy {
  // Returns the old plan for one item: the new cases that arrive in each week. `closed` says
  // whether the supplier is closed in each, and may stop before the plan does.
  reorder(item: Item, lead_weeks: Size, closed: [Bool]) readonly -> List<Size>
    fails glue.LibraryError

  // Returns what happens in each week if `orders` arrive, along with what's already on order.
  project(item: Item, orders: [Size]) readonly -> List<Week> fails glue.LibraryError
}
