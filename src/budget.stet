// What's left of one call's allowance. It can't be copied, and this module gives no way to add to
// it, so everything that's spent from one budget adds up to no more than it began with.
pub unique type Budget { pub readonly units: Size }
  claim every method { @units <= old @units }

pub fn Budget.new(allowance: Size) -> Budget {
  claim result.units == allowance

  Budget { units: allowance }
}

pub inline fn Budget.spend(edit self, price: Size) {
  proved require price <= @units
  claim @units == old @units - price

  @units -= price
}

// Spends the price, unless there's too little left.
pub inline fn Budget.pay(edit self, price: Size) -> Bool {
  if @units < price { return false }
  @spend(price)
  true
}
