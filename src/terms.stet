// A deal's terms, which are what its edits add up to, and the quotes that read them out.
import ./edits { Change, Edit, has_id }

// A term is none until some edit sets it.
pub data Terms {
  price: Int? = none,
  quantity: Int? = none,
  payment: Int? = none,
  shipping: Int? = none,
}

// The last price, order, payment and shipping among the edits.
pub spec fn terms_of(edits: [Edit]) -> Terms {
  last = edits.last() else return Terms {}
  earlier = terms_of(edits[..edits.size - 1])
  Terms {
    price: if last.change is :price(dollars) { dollars } else { earlier.price },
    quantity: if last.change is :quantity(tonnes) { tonnes } else { earlier.quantity },
    payment: if last.change is :payment(days) { days } else { earlier.payment },
    shipping: if last.change is :shipping(week) { week } else { earlier.shipping },
  }
}

// Brings the terms as of position `from` up to the end of the history.
pub fn Terms.catch_up(edit self, history: [Edit], from: Size) {
  require from <= history.size
  claim if old self == terms_of(history[..from]) { self == terms_of(history) }

  for at in from..history.size { @apply(history[at].change) }
}

pub fn Terms.apply(edit self, change: Change) {
  match change {
    :price(dollars) => @price = dollars
    :quantity(tonnes) => @quantity = tonnes
    :payment(days) => @payment = days
    :shipping(week) => @shipping = week
  }
}

// An office's request for the terms. It's numbered among the deal's edits, but never joins the log.
pub data Quote {
  id: Int,
  region: Size,
  previous: Int?,  // The id of the last edit that its office made to the deal before it.
}

// The answer to a quote: the terms that the first `position` edits of the history add up to.
pub data Quotation { quote: Quote, position: Size, terms: Terms }

// It shows exactly the terms as of a position in this history, which has its office's last edit.
pub spec fn Quotation.is_true_of(self, history: [Edit]) -> Bool {
  @position <= history.size
    and @terms == terms_of(history[..@position])
    and (@quote.previous is not some(id) or has_id(history[..@position], id))
}
