# Reviews

## 2027-01-08, at 65b26a7
**No bug found.** Day 0 is today, and a coat has sold at 100.00 for 200 days.

### What was tried
All of it ran against the built server, except setting the clock back, which took a scene.
- 100 random histories of 45 approvals, amendments and cancellations, each with a kill, a new day and a freeze. A brute-force model that was written for this review agreed on every decision, obstacle, tag price and saving.
- Odd money, names, dates from 0000 to 9999, cursors, and repeated or unknown fields. Nothing got a 500.
- A stranger, another buyer and the storefront, whose pages gave away none of 60,000 products that weren't on sale yet.
- Repeats with an `Idempotency-Key`, six at once too. Of six approvals at once that left room for one, one went through.
- Refused time zones, a second server on the same data, and data behind a link. A journal that's empty, missing or has a changed bit stops the start. One that's cut in half starts with the half that's left, and only the log says so. That's the store's way.
- 1,000 products under 730 daily sales.

### For the owner to decide
Each of these follows README.md or NOTES.md, and could still hurt someone. The worst is first.
1. **A web shop that reads only `changed=true` can miss a product for good.** Finance adds a hat today, with a price from day -200. It's in the full lists at once, but `changed=true` has it neither today nor on the days after. One whose first price is today is listed only today, when the shop may already have read that final list. Should a new product count as changed on the day after it's added?
2. **In a freeze, a buyer can change what an approved sale advertises.** A coat sold at 90.00 until day -41, and then at 100.00. A 20% markdown for days 1 to 9 shows "was 100.00, save 20%". In a freeze, a 1% markdown for those days with a former price of 90.00 is approved, once compliance accepts it. The tag is still 80.00, but says "was 90.00, save 11%", and `/overrides` is empty. Should that take an override?
3. **Two sales in a row double `longest_days`.** With the limit at 60, markdowns for days 1 to 60 and 61 to 120 are both approved with a former price of 100.00. The tag says "was 100.00" for 120 days on end. Should such sales be measured together?
4. **A corrected name reaches customers only at midnight.** After the coat is renamed, the storefront still reads the old name for today, though the ticket says that the price list shows the new one. This is the open question in NOTES.md.
5. **A slip in a new product's price can't be mended that day.** One that's added at 9.99 in place of 99.90 is on the storefront's list at once. A new price for today gets 409 `starts_too_soon`, and a product can't be removed. The wrong history stays for good.
6. **A clock that's set back reopens a final day.** Just after midnight, the coat's final item is 100.00. The clock goes back two minutes, and finance sets 50.00 for that day, which is then final at 50.00. The owner has accepted that the clock is trusted, but that was before there was a price list.
7. **The administrator can act in any role.** It made itself a director's account, and canceled a frozen sale with an override.
8. **Two sales can each keep the other from being canceled.** Two 10% markdowns stack, each with a former price of 100.00, and finance then raises the regular price to 120.00. Canceling either gets 409 `breaks_approved_claim`, even for a director. It works once their buyer has replaced one with a sale that has no former price.
9. **A very large sale may be impossible to cancel in a freeze.** For a coupon on 1,000 products that overlaps 730 daily sales, the director's cancellation ran out of its 10 seconds and saved nothing. It took 1 second with no freeze, and 5 in a freeze with 365 sales.
