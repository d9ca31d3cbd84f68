// A deal's terms, which are what its edits add up to.
import ./edits { Change }

// A term is none until some edit sets it.
pub data Terms {
  price: Int? = none,
  quantity: Int? = none,
  payment: Int? = none,
  shipping: Int? = none,
}

pub fn Terms.apply(edit self, change: Change) {
  match change {
    :price(dollars) => @price = dollars
    :quantity(tonnes) => @quantity = tonnes
    :payment(days) => @payment = days
    :shipping(week) => @shipping = week
  }
}
