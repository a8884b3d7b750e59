# Notes

## Open questions
None.

## What must always hold
1. No former price is approved without the number of days at that price that the rule in force requires, or for longer than that rule allows. Only the compliance officer changes the rule.
2. Nothing that's done later makes an approved sale's claim untrue, not even a director's override. That sale has to be replaced or canceled first.
3. The lowest price is right to the cent, in the shop's discount order, and no allowed mix of offers beats it.
4. No sale is approved with a savings claim that compliance hasn't accepted. None is approved below cost unless finance accepted a price that low, at a cost at least that high.
5. In a freeze, only a director's override stops an approved sale, or changes a price or the `was` on its tags. The reason is kept, along with the sales that were altered.
6. The prices of today and of earlier days are never rewritten, and nothing else in a final item of the price list changes either.
7. An amended sale never runs on the same day as an earlier version of itself, and the earlier one never loses its link to the amendment that took over.
8. A regular price is set only by finance, or in a freeze by a director's override. That keeps the reason, and all the product's prices that were still to come, from before it and from after it.
9. No change or omission of the time zone reopens a day that has begun.
10. While a freeze is on, no frozen day from today onward is freed unless the director's reason is kept.
11. A tag never shows a former price that wasn't approved for that product and day, or a larger saving than the customer gets.
12. A tag's steps are an allowed mix in the shop's order, and come to its price to the cent.
13. A storefront account never sees a cost, or a price or a sale before its first day.
14. Only finance changes a product's name, and a new name never changes a price, a step, a saving or an approval.
15. A web shop that reads one day's full list, and then `changed=true` on each later day, has every item right, but for products added that same day.
16. A start that adds an administrator disables every earlier one, and ends their sessions. It changes no other account.

## Other rules
These are the ones that neither SPEC.md nor README.md gives.

### Discounts
- The discount order is percent markdowns, amount markdowns, percent coupons, amount coupons, until a director states another.
- Each percentage is rounded to the nearest cent as it's applied, with half a cent going to the customer. An amount comes off each item, and stops at zero.

### Former prices
- The price that's charged on a day is the shelf price: the regular price after markdowns. So a marked-down price can be a former price, and a coupon's can't.
- The days at a former price needn't be in a row. A day on which a coupon lowered the price doesn't count, unless the policy says that it does. A day out of stock counts, since the service knows nothing about stock.
- A markdown has to beat its former price without any coupon.
- A claim is held to the rule that was in force when it was approved, whatever the rule is now.

### Sales and reviews
- A pending sale reserves nothing. A sale keeps the products that its group had when it was proposed.
- Either reviewer can reject any pending sale. A later review replaces that reviewer's earlier one, floors and all, and a review still stands after its reviewer has left.
- A sale shows its `floors` whether or not they count.
- An amendment needs its own reviews, and may be for another group. If the old sale has begun, it runs until the new one begins, and otherwise it never runs. If an amendment is itself replaced by one that starts sooner, the original ends sooner too. The old sale never gets days back, so if its amendment is canceled or put off, those days have no sale.
- A canceled sale still has today. One that's replaced, and then canceled while it's still running, shows as canceled, with the cancellation's stamp and last day. Its amendment goes on.

### The freeze
- A freeze applies while today is in it, to every approved sale, whatever the sale's dates. An override lifts the freeze and no other check.
- A director's regular price is an override even if it alters no approved sale.

### The price list and the time zone
- An empty `on=` is a bad date, and doesn't mean today.
- A price list's `next` never gives away a product that has no regular price that day.
- UTC's other names, such as Etc/UTC, count as UTC when the time zone is left out. A place whose clocks merely agree with it doesn't.

### Accounts
- An administrator has no role, and `/staff` doesn't list one, whether or not it's disabled.
