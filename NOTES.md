# Notes

## Open questions
None.

## What must always hold
1. No former price is approved without the number of days at that price that the rule in force requires, or for longer than that rule allows. Only the compliance officer changes the rule.
2. Nothing that's done later makes an approved sale's claim untrue, not even a director's override. That sale has to be replaced or canceled first.
3. The lowest price is right to the cent, in the shop's discount order, and no allowed mix of offers beats it.
4. No sale is approved with a savings claim that compliance hasn't accepted. None is approved below cost unless finance accepted a price that low, at a cost at least that high.
5. In a freeze, only a director's override stops an approved sale, or changes a price or the `was` on its tags. The reason is kept, along with the sales that were altered.
6. The prices of today and of earlier days are never rewritten, and nothing else in a final item of the price list changes either.
7. An amended sale never runs on the same day as an earlier version of itself, and the earlier one never loses its link to the amendment that took over.
8. A regular price is set only by finance, or in a freeze by a director's override. That keeps the reason, and all the product's prices that were still to come, from before it and from after it.
9. No change or omission of the time zone reopens a day that has begun.
10. While a freeze is on, no frozen day from today onward is freed unless the director's reason is kept.
11. A tag never shows a former price that wasn't approved for that product and day, or a larger saving than the customer gets.
12. A tag's steps are an allowed mix in the shop's order, and come to its price to the cent.
13. A storefront account never sees a cost, or a price or a sale before its first day.
14. Only finance changes a product's name, and a new name never changes a price, a step, a saving or an approval.
15. A web shop that reads one day's full list, and then `changed=true` on each later day, has every item right, but for products added that same day.
16. A start that adds an administrator disables every earlier one, and ends their sessions. It changes no other account.

## Other rules
- Every change to prices starts tomorrow at the earliest. A canceled sale still has today.
- The discount order is percent markdowns, amount markdowns, percent coupons, amount coupons, until a director states another.
- Offers that stack can all be used together. One that doesn't is used alone.
- Each percentage is rounded to the nearest cent as it's applied, with half a cent going to the customer. Within a step of the discount order, the larger discount goes first. An amount comes off each item, and stops at zero.
- Only a price in `former_prices` makes a savings claim. A sale's name is a label for staff, so a sale without a former price skips compliance, whatever it's called.
- A former price needs 28 days, which needn't be in a row, out of the 90 before the sale starts. The compliance officer can change both numbers.
- A day on which a coupon lowered the price doesn't count as a day at the former price, unless the policy says that it does. A day out of stock counts, since the service knows nothing about stock.
- The price that's charged on a day is the shelf price: the regular price after markdowns. So a marked-down price can be a former price, and a coupon's can't.
- Days that are still to come count toward a claim, as they're planned. They're then protected.
- A claim also needs a price below the former one on every day of its sale, without coupons if it's a markdown.
- A claim is held to the rule that was in force when it was approved. A stricter rule doesn't reach back.
- A pending sale has no effect on prices, and reserves nothing. It keeps the products that its group had when it was proposed.
- A sale's terms can't be edited. A replacement needs its own reviews. If the old sale has begun, it runs until the new one begins, and otherwise it never runs. If a replacement is itself replaced by one that starts sooner, the original ends sooner too. The old sale never gets days back, so if its replacement is canceled or put off, those days have no sale.
- A sale that's replaced, and then canceled while it's still running, shows as canceled, with the cancellation's stamp and last day. It keeps its `replaced_by`, and the amendment goes on. One whose link an earlier version of the service dropped still lacks it.
- Finance reviews a sale if any day's lowest price, with all other approved offers, is below cost. A price equal to cost needs no review.
- A floor that a higher cost has set aside counts again if the cost comes back down. A sale shows its `floors` whether or not they count.
- Finance's own change of a cost or a regular price may put an approved sale below cost. The reply lists those days. A director's may not lower a price to below cost.
- Either reviewer can reject any pending sale, for good. A review still stands after its reviewer has left.
- The discount order can't be changed for a day on which an approved sale stacks.
- A freeze applies while today is in it, to every approved sale, whatever the sale's dates. An override lifts the freeze and no other check.
- In a freeze, an approved sale is altered by canceling or replacing it, and also by any other sale or regular price that moves the price of one of its products on one of its days, or adds, removes or changes the `was` on either tag. A change only to a tag's `steps`, or to its saving's `sale`, alters nothing.
- In a freeze, a director may also set a regular price that alters no approved sale, with a reason that's kept.
- Past prices can be given only when a product is added, and are taken on trust.
- So a product that's added with past prices joins the lists of those days, though they're final. No item that was on them changes.
- A product that an earlier version of the service added has no day of adding, so `changed=true` lists it only when its item differs from the day before.
- A new name is in the catalog at once, and in the price list from tomorrow. Today and earlier days keep the name that they had, for good, so a name that's replaced on the day it was given is never on a tag.
- A new name is a change to an item, so `changed=true` lists the product on the first day that has it.
- An empty `on=` is a bad date, and doesn't mean today.
- A price list's `next` never gives away a product that has no regular price that day.
- A sale with a lower former price changes the `was` on another sale's days.
- UTC's other names, such as Etc/UTC, count as UTC when the time zone is left out. A place whose clocks merely agree with it doesn't.
- A person's role never changes. The administrator has none, but can make an account in any role, and so has to be trusted.
- If an earlier version of the service left several administrators, they all stay until a start adds another. `/staff` lists no administrator, whether or not it's disabled.
