// What the shop last quoted for each kind of step, so that a technician needn't type it again.
import text_search
import unicode
import server/backend { Staff }
import ../share/money { Amount }
import ./state { Price, State }

const max_suggestions = 6

pub fn remember(edit db: State, price: Price) {
  db.prices.put(unicode.name_key(price.title), price)
}

pub data Suggestion { title: Text, cost: Amount }

export query suggest(_: Staff, db: State, typed: Text) -> List<Suggestion> {
  var found =
    db.prices.all().values().filter(price => text_search.contains(price.title, typed.trim()))
  found.truncate(max_suggestions)
  found.map(price => Suggestion { title: price.title, cost: price.cost })
}
