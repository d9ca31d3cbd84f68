// A deal's terms, which are what its edits add up to, and the quotes that read them out.
import ./edits { Change, Edit }

// A term is none until some edit sets it.
pub data Terms {
  price: Int? = none,
  quantity: Int? = none,
  payment: Int? = none,
  shipping: Int? = none,
}

pub fn Terms.apply_all(edit self, edits: [Edit]) {
  for entry in edits { @apply(entry.change) }
}

pub fn Terms.apply(edit self, change: Change) {
  match change {
    :price(dollars) => @price = dollars
    :quantity(tonnes) => @quantity = tonnes
    :payment(days) => @payment = days
    :shipping(week) => @shipping = week
  }
}

// An office's request for the terms. It's numbered among the deal's edits, but never joins the log.
pub data Quote {
  id: Int,
  region: Size,
  previous: Int?,  // The id of the last edit that its office made to the deal before it.
}

// The answer to a quote: the terms that the first `position` edits of the history add up to.
pub data Quotation { quote: Quote, position: Size, terms: Terms }
