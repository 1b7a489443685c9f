// The fields of the form for a case.
import editing { Draft }
import icons { Icon }
import extra/sortable { Sortable }
import ../../share/sheet { max_features, max_sales }
import ../../src/case_form { CaseForm, RangedDifference, RangedSale }
import ./layout { Field }
import ./money { AmountInput, PriceInput }
import ./weight_input { WeightInput }

// Returns an id for a new row, whose first field gets the focus once it's drawn.
fn begin_row() -> Int {
  id = Random.below(1 << 50)
  Window.focus("row-{id}")
  id
}

pub view CaseFields(edit draft: Draft<CaseForm>) {
  <div class="halves">
    <AssignmentFields draft={edit @draft}/>
    <HouseFields draft={edit @draft}/>
  </div>
  <hgroup>
    <h2>"Comparable sales"</h2>
    <p>
      "Give each difference the range of adjustments that you'd accept. Where the sale is better than the practice house, that's negative."
    </p>
  </hgroup>
  for position, _ in @draft.sales { <SaleFields draft={edit @draft} position={position}/> }
  <button
    type="button"
    class="add"
    disabled={@draft.sales.size >= max_sales}
    on.click={@draft.sales.add().id.set(begin_row())}
  >
    <Icon name={icons.plus}/>"Add a sale"
  </button>
}

view AssignmentFields(edit draft: Draft<CaseForm>) {
  <div class="card stack">
    <h2>"The assignment"</h2>
    <Field label="Title" value={edit @draft.title} required/>
    <label>
      "Market notes"
      <textarea
        rows="6"
        value={edit @draft.notes}
        placeholder="The evidence that trainees should work from, such as paired sales and price trends"
      ></textarea>
    </label>
    <label>
      "A large error is"
      <PriceInput price={edit @draft.large_error} aria-label="A large error is" required/>
      <small>
        "A sale or a whole attempt is pointed out when its highs and its lows each add up to this much."
      </small>
    </label>
    <label>
      <input type="checkbox" checked={edit @draft.asks_for_weights}/>
      "Ask trainees to weight the sales"
    </label>
  </div>
}

view HouseFields(edit draft: Draft<CaseForm>) {
  live rows = @draft.features.map(feature => (feature.id.value() else 0, Text(feature.name.text())))

  fn move(id: Int, to: Int) {
    from = @draft.features.find_where(feature => feature.id.value() == id) else return
    moved = @draft.features.remove(from)
    @draft.features.insert(to, moved)
  }

  fn remove(id: Int) {
    @draft.features.retain(feature => feature.id.value() != id)
    @draft.differences.retain(difference => difference.feature_id.value() != id)
  }

  <div class="card stack">
    <h2>"The practice house"</h2>
    <Field label="Address" value={edit @draft.address} required/>
    <p class="muted">"List what the sales will be compared on, and what this house has."</p>
    <Sortable
      items={@rows}
      id={row => row.0}
      name={row => row.1}
      label="Features"
      by_handle_only
      on.move={move(value.id, value.to.index)}
    >
      view row(row) {
        i = @draft.features.find_where(feature => feature.id.value() == row.0) else return
        <div class="feature">
          <div>
            <input
              id="row-{row.0}"
              aria-label="Feature {i + 1}"
              placeholder="Feature, such as Garage"
              value={edit @draft.features[i].name}
              required
            />
          </div>
          <div>
            <input
              aria-label="What the house has for feature {i + 1}"
              placeholder="What it has"
              value={edit @draft.features[i].detail}
              required
            />
          </div>
          <RemoveButton aria-label="Remove feature {i + 1}" on.click={remove(row.0)}/>
        </div>
      }
    </Sortable>
    <button
      type="button"
      class="add"
      disabled={@draft.features.size >= max_features}
      on.click={@draft.features.add().id.set(begin_row())}
    >
      <Icon name={icons.plus}/>"Add a feature"
    </button>
  </div>
}

view SaleFields(edit draft: Draft<CaseForm>, position: Int) {
  live id = @draft.sales[position].id.value() else 0
  live number = position + 1

  fn remove() {
    removed = @id
    @draft.differences.retain(difference => difference.sale_id.value() != removed)
    @draft.sales.retain(sale => sale.id.value() != removed)
  }

  fn add_difference(feature_id: Int) {
    sale_id = @id
    edit added = @draft.differences.add()
    added.id.set(begin_row())
    added.sale_id.set(sale_id)
    added.feature_id.set(feature_id)
  }

  <div class="card stack">
    <div class="sale-heading">
      <Field
        id="row-{@id}"
        label="Address of sale {@number}"
        value={edit @draft.sales[position].address}
        required
      />
      <div>
        <label>
          "Price of sale {@number}" <PriceInput price={edit @draft.sales[position].price} required/>
        </label>
      </div>
      <RemoveButton aria-label="Remove sale {@number}" on.click={remove()}/>
    </div>
    <div>
      if @draft.asks_for_weights.value() == true {
        <WeightRangeFields sale={edit @draft.sales[position]} number={@number}/>
      }
      if @draft.features.is_empty() {
        <p class="muted">
          "Once the practice house has features, you can say how this sale differs."
        </p>
      }
      for feature in @draft.features {
        feature_id = feature.id.value() else continue
        place: Text = "{feature.name.text()}, sale {@number}"
        <div class="comparison">
          <p>{feature.name.text()} <small>"The house: {feature.detail.text()}"</small></p>
          <div>
            for i, difference in @draft.differences if is_at(difference, @id, feature_id) {
              <DifferenceFields
                difference={edit @draft.differences[i]}
                place={place}
                on.remove={_ = @draft.differences.remove(i)}
              />
            }
            if not @draft.differences.any(difference => is_at(difference, @id, feature_id)) {
              <div class="row">
                <span class="muted">"The same"</span>
                <button
                  type="button"
                  class="small"
                  aria-label="Add a difference in {place}"
                  on.click={add_difference(feature_id)}
                >
                  "Add a difference"
                </button>
              </div>
            }
          </div>
        </div>
      }
    </div>
  </div>
}

view WeightRangeFields(edit sale: Draft<RangedSale>, number: Int) {
  <div class="comparison">
    <p>"Weight" <small>"The share of the value that you'd accept"</small></p>
    <div class="weight-range">
      <WeightInput
        aria-label="Lowest weight for sale {number}"
        placeholder="Lowest"
        weight={edit @sale.low}
      />
      <span class="muted">"to"</span>
      <WeightInput
        aria-label="Highest weight for sale {number}"
        placeholder="Highest"
        weight={edit @sale.high}
      />
    </div>
  </div>
}

fn is_at(difference: Draft<RangedDifference>, sale_id: Int, feature_id: Int) -> Bool {
  difference.sale_id.value() == sale_id and difference.feature_id.value() == feature_id
}

view DifferenceFields(edit difference: Draft<RangedDifference>, place: Str, on.remove) {
  <div class="difference">
    <div>
      <input
        id="row-{@difference.id.value() else 0}"
        aria-label={place}
        placeholder="What this sale has"
        value={edit @difference.detail}
        required
      />
    </div>
    <div>
      <AmountInput
        aria-label="Lowest for {place}"
        placeholder="Lowest"
        amount={edit @difference.low}
      />
    </div>
    <span class="muted">"to"</span>
    <div>
      <AmountInput
        aria-label="Highest for {place}"
        placeholder="Highest"
        amount={edit @difference.high}
      />
    </div>
    <RemoveButton aria-label="Remove the difference in {place}" on.click={on.remove()}/>
  </div>
}

view RemoveButton(...button) {
  <button type="button" class="ghost icon" data-tip="Remove" ...><Icon name={icons.x}/></button>
}
