// A finished case, for a supervisor to start from. It has ranges, so it mustn't go in share/.
import ../share/dollars { Amount }
import ../share/sheet { Feature, Label }
import ./case_form { CaseForm, RangedDifference, RangedSale }

const notes = """
  Value 418 Alder Court as of today. Paired sales in the neighborhood show that:
  Prices have been rising by 0.4% to 0.5% a month.
  Living area is worth $55 to $65 a square foot.
  A full bath adds about $8,000, and a half bath a little under half of that.
  Each garage bay adds $8,000 to $11,000.
  Finishing a basement costs $32,000, and about half comes back in the price.
  Buyers pay about $12,000 more for an updated kitchen.
  Houses on Harbor Road sell for 3% to 4% less, because of its traffic.
  An above-ground pool costs $9,000, but has made no difference to prices.
  """

table Topic | label: Str     | detail: Str {
  date      | "Date of sale" | "This month"
  location  | "Location"     | "Quiet street"
  area      | "Living area"  | "1,800 sq ft"
  baths     | "Bathrooms"    | "2 full"
  garage    | "Garage"       | "2-car"
  basement  | "Basement"     | "Unfinished"
  kitchen   | "Kitchen"      | "Updated"
  pool      | "Pool"         | "None"
}

pub fn alder_court() -> CaseForm {
  CaseForm {
    title: "A ranch on Alder Court",
    address: "418 Alder Court",
    notes,
    features: Topic.all.map(it => Feature { id: Int(it), name: it.label, detail: it.detail }),
    sales: [
      RangedSale { id: 11, address: "27 Birch Lane", price: 398_000 },
      RangedSale { id: 12, address: "903 Harbor Road", price: 412_000 },
      RangedSale { id: 13, address: "66 Juniper Way", price: 399_000 },
    ],
    differences: [
      differs(11, :date, "2 months ago", 3_000, 4_000),
      differs(11, :area, "1,650 sq ft", 8_250, 9_750),
      differs(11, :garage, "1-car", 8_000, 11_000),
      differs(11, :basement, "Finished", -18_000, -14_000),
      differs(12, :location, "Busy road", 12_000, 17_500),
      differs(12, :area, "2,000 sq ft", -13_000, -11_000),
      differs(12, :baths, "3 full", -9_000, -7_000),
      differs(13, :date, "5 months ago", 7_900, 10_100),
      differs(13, :baths, "2 full, 1 half", -4_000, -3_000),
      differs(13, :garage, "3-car", -11_000, -8_000),
      differs(13, :kitchen, "Original, 1988", 10_000, 14_000),
      differs(13, :pool, "Above ground", -500, 0),
    ],
  }
}

fn differs(
  sale_id: u8,
  topic: Topic,
  detail: Label,
  low: Amount,
  high: Amount,
) -> RangedDifference {
  feature_id = Int(topic)
  RangedDifference { id: 100 * Int(sale_id) + feature_id, sale_id, feature_id, detail, low, high }
}
