// A slow, plain version of the shop's prices, written from the rules and not from the code.
import ./pricing { Offer, Step }

fn step_and_size(offer: Offer) -> (Text, Int) {
  match offer.discount {
    :percent_off(percent) => ("{offer.kind}_percent", percent.units)
    :amount_off(amount) => ("{offer.kind}_amount", amount.units)
  }
}

fn cents_at_checkout(regular: Int, mix: [Offer], order: [Step]) -> Int {
  var cents = regular
  for step in order {
    sizes = mix.map(step_and_size).filter(((name, _)) => name == step.name).map(((_, size)) => size)
    for size in reverse sizes.sorted() {
      exact = cents * size
      share = exact / 10_000 + if exact % 10_000 >= 5_000 { 1 } else { 0 }
      cents = max(0, cents - if step.name.ends_with("percent") { share } else { size })
    }
  }

  cents
}

// Tries every subset of the offers.
pub fn lowest_cents(regular: Int, offers: [Offer], order: [Step]) -> Int {
  var lowest = regular
  for subset in 0..(1 << offers.size) {
    var mix = List<Offer>()
    for at, offer in offers {
      if ((subset >> at) & 1) == 1 { mix.push(offer) }
    }

    if mix.size == 1 or mix.all(offer => offer.stacks) {
      lowest = min(lowest, cents_at_checkout(regular, mix, order))
    }
  }

  lowest
}

// Returns each step to the lowest price, as its offer's place in the list and the cents after it.
// The offers are in the order that they were proposed.
pub fn steps(regular: Int, offers: [Offer], order: [Step]) -> List<(Int, Int)> {
  lowest = lowest_cents(regular, offers, order)
  if lowest == regular { return [] }
  for at, offer in offers {
    if not offer.stacks and cents_at_checkout(regular, [offer], order) == lowest {
      return [(at, lowest)]
    }
  }

  var found = List<(Int, Int)>(), cents = regular
  for step in order {
    var turns = List<(Int, Int)>()
    for at, offer in offers {
      (name, size) = step_and_size(offer)
      if offer.stacks and name == step.name { turns.push((-size, at)) }
    }

    for (_, at) in turns.sorted() {
      next = cents_at_checkout(cents, [offers[at]], order)
      if next < cents { found.push((at, next)) }
      cents = next
    }
  }

  found
}
