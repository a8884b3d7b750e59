// The indexes on the table of sales, and how the keys of the one by product are packed.
import server/store
import ./days { Day, last_date }
import ./sale { Sale }

pub const places_per_day = 1 << 10  // more than a group has products
const days_per_product = 1 << 22    // past `last_date`

// Packs a hash of the SKU, a sale's last day and the SKU's place in that sale, to sort in that
// order. A tuple would be plainer, but a proof can only follow a range of this index if its keys
// are numbers.
pub fn product_key(sku: Str, last_day: Day, place: Int) -> Int {
  require last_day <= last_date, 0 <= place < places_per_day

  (hash_of(sku) * days_per_product + max(Int(last_day), 0)) * places_per_day + place
}

type Hash = Int where 0 <= it < 1 << 31

// This is FNV-1a. SKUs that share a hash only cost each other time.
fn hash_of(sku: Str) -> Hash {
  var hash: u32 = 2_166_136_261
  for byte in sku.bytes { hash = (hash ^ u32(byte)) *% 16_777_619 }
  Int(hash) / 2
}

expect hash_of("costarring") == hash_of("liquid")  // approvals.tests relies on this.

// Only sales that run are in `product` and `stacking`. They're under their last days, so that a
// walk can skip those that are over.
pub data SaleIndexes {
  status: store.Index<Text>,
  product: store.Index<Int>,
  stacking: store.Index<Int>,
}

pub SaleIndexes is store.Indexes<Text, Sale> {
  fn add_keys(edit self, _id: Text, sale: Sale) {
    claim if sale.running_days() is some(running) {
      every i in 0..sale.terms.skus.size {
        @product.has(product_key(sale.terms.skus[i], running.through, i))
      }
    }

    claim every key: Int {
      @stacking.has(key)
        == ((old @stacking).has(key) or (sale.terms.offer.stacks and sale.ends_on(key)))
    }

    @status.add(sale.status().name)
    days = sale.running_days() else return
    for place, sku in sale.terms.skus {
      invariant every i in 0..place {
        @product.has(product_key(sale.terms.skus[i], days.through, i))
      }

      @product.add(product_key(sku, days.through, place))
    }

    if sale.terms.offer.stacks { @stacking.add(Int(days.through)) }
  }
}
