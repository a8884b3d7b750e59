# Notes

## Open questions
SPEC.md doesn't settle these. Each line says what the service does until the owner decides.

- **What is the store's policy?** A former price needs 28 days, which needn't be in a row, out of the 90 before the sale starts. The compliance officer can change both numbers.
- **Does a day with a coupon count as a day at the former price?** Not if the coupon lowered the price. The policy can say that it does.
- **What is the shop's discount order?** Percent markdowns, amount markdowns, percent coupons, amount coupons. A director can state another.
- **May a later claim be invalidated openly?** No, not even by a director. The later sale has to be replaced or canceled first.
- **What alters an approved sale during the freeze?** Canceling or replacing it, and also any other sale or regular price that moves the price of one of its products on one of its days. Otherwise a second sale would get around the freeze.
- **Does a day out of stock count as a day at the price?** Yes, since the service knows nothing about stock.

## What must always hold
1. No former price is approved without the required number of days at that price.
2. Nothing that's done later makes an approved sale's claim untrue.
3. The lowest price is right to the cent, in the shop's discount order, and no allowed mix of offers beats it.
4. No sale is approved below cost without finance's consent to that price, or with a savings claim that compliance hasn't accepted.
5. During the holiday freeze, an approved sale is altered only by a director, whose reason is kept.
6. The prices of today and of earlier days are never rewritten.
