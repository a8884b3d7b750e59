import ./pricing { Kind }

fn run(from: Day, through: Day, kind: Kind) -> Run {
  Run {
    sale: "{kind}",
    days: Span { from, through },
    offer: Offer {
      kind,
      discount: if kind is :coupon { :amount_off(10) } else { :percent_off(50) },
      stacks: true,
    },
  }
}

fn period(from: Day, through: Day, regular: Price, shelf: Price, lowest: Price) -> Period {
  Period { days: Span { from, through }, prices: Prices { regular, shelf, lowest } }
}

test "a period ends wherever a price, an offer or the discount order changes" {
  coupons_first: DiscountOrder = [
    :coupon_amount,
    :coupon_percent,
    :markdown_amount,
    :markdown_percent,
  ]
  calendar = Calendar {
    regular_prices: [Dated { from: 3, value: 100 }, Dated { from: 25, value: 120 }],
    orders: [Dated { from: 18, value: coupons_first }],
    runs: [run(15, 26, :coupon), run(10, 20, :markdown)],
  }

  expect calendar.periods(Span { from: 1, through: 30 }) == [
    Period { days: Span { from: 1, through: 2 }, prices: none },
    period(3, 9, 100, 100, 100),
    period(10, 14, 100, 50, 50),
    period(15, 17, 100, 50, 40),
    period(18, 20, 100, 50, 45),
    period(21, 24, 100, 100, 90),
    period(25, 26, 120, 120, 110),
    period(27, 30, 120, 120, 120),
  ]
}
