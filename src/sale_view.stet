// A sale as it's sent to clients.
import json { Json }
import ./days { Day }
import ./pricing { Discount, Kind, Price }
import ./sale { Review, Sale, Stamp, Status, Stop }

pub data SaleView is Json {
  id: Text,
  status: Status,
  name: Text,
  group: Text,
  skus: List<Text>,
  kind: Kind,
  discount: Discount,
  stacks: Bool,
  from: Day,
  through: Day,
  former_prices: Map<Text, Price>,
  replaces: Text?,
  proposed: Stamp,
  finance_review: Review?,
  floors: Map<Text, Price>,
  compliance_review: Review?,
  approved: Stamp?,
  stopped: Stop?,
  withdrawn: Stamp?,
}

pub fn SaleView.new(id: Str, sale: Sale) -> SaleView {
  terms = sale.terms
  SaleView {
    id,
    status: sale.status(),
    name: terms.name,
    group: terms.group,
    skus: terms.skus.map(sku => Text(sku)),
    kind: terms.offer.kind,
    discount: terms.offer.discount,
    stacks: terms.offer.stacks,
    from: terms.days.from,
    through: terms.days.through,
    former_prices: terms.former_prices,
    replaces: terms.replaces,
    proposed: sale.proposed,
    finance_review: sale.finance_review,
    floors: sale.floors,
    compliance_review: sale.compliance_review,
    approved: sale.approval()?.stamp,
    stopped: sale.approval()?.stop,
    withdrawn: if sale.stage is :withdrawn(stamp) { stamp } else { none },
  }
}
