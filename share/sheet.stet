// The part of a case that trainees work from: the practice house, the sales that it's compared
// with, and how they differ. It has no ranges.
import ./dollars { Price }

pub const max_sales = 6
pub const max_features = 25

// A form shows the message that follows each `where`.
pub type Label = Text
  where not it.is_blank() and it.char_count() <= 80, "Enter from 1 to 80 characters."

pub type Prose = Text where it.char_count() <= 5_000, "Keep this to 5,000 characters."

// Something that houses are compared on, such as a garage. `detail` is what the practice house has.
pub data Feature { key id: Int, name: Label, detail: Label }

pub data Sale { key id: Int, address: Label, price: Price }

// One way in which a sale isn't like the practice house. `detail` is what the sale has. Each
// difference takes one adjustment.
pub data Difference { key id: Int, sale_id: Int, feature_id: Int, detail: Label }

pub data Sheet {
  title: Label,
  address: Label,
  notes: Prose = "",
  features: List<Feature> = [],
  sales: List<Sale> = [],
  differences: List<Difference> = [],
  asks_for_weights: Bool = false,
}
  where sales.size <= max_sales
    and features.size <= max_features
    and fit_together(features, sales, differences)

// Returns none if the sale is like the practice house in that feature.
pub fn Sheet.difference(self, sale_id: Int, feature_id: Int) -> Difference? {
  @differences.first_where(it => it.sale_id == sale_id and it.feature_id == feature_id)
}

// The sales that a trainee gives weights to, which is all of them or none.
pub fn Sheet.sales_to_weight(self) -> [Sale] {
  claim if @asks_for_weights { result == @sales } else { result.is_empty() }

  if @asks_for_weights { @sales } else { [] }
}

// Whether each difference is in a sale and a feature that exist, and nothing is there twice.
pub fn fit_together(features: [Feature], sales: [Sale], differences: [Difference]) -> Bool {
  claim result
    == (features.all_distinct(it => it.id)
      and sales.all_distinct(it => it.id)
      and differences.all_distinct(it => it.id)
      and differences.all_distinct(it => (it.sale_id, it.feature_id))
      and every it in differences {
        (any sale in sales { sale.id == it.sale_id })
          and (any feature in features { feature.id == it.feature_id })
      })

  feature_ids = Set.of(features.map(it => it.id))
  sale_ids = Set.of(sales.map(it => it.id))
  feature_ids.size == features.size
    and sale_ids.size == sales.size
    and Set.of(differences.map(it => it.id)).size == differences.size
    and Set.of(differences.map(it => (it.sale_id, it.feature_id))).size == differences.size
    and differences.all(it => sale_ids.has(it.sale_id) and feature_ids.has(it.feature_id))
}
