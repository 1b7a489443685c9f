// A small case that the scenes share.
import calls { Seen }
import server/scenarios { TestClient }
import ../share/sheet { Feature, Sale }
import ./authoring { Version }
import ./case_form { CaseForm, RangedDifference }
import ./people { invited }

// The sales average $310,000. The low ends add up to −$2,000 and the high ends to $6,000, so a
// value from $309,000 to $313,000 is believable.
pub fn elm_street() -> CaseForm {
  CaseForm {
    title: "Elm Street",
    address: "1 Elm St",
    notes: "A garage bay is worth about $9,000.",
    large_error: 5_000,
    features: [
      Feature { id: 10, name: "Garage", detail: "2-car" },
      Feature { id: 11, name: "Baths", detail: "2" },
      Feature { id: 12, name: "Pool", detail: "None" },
    ],
    sales: [
      Sale { id: 20, address: "2 Oak Ave", price: 300_000 },
      Sale { id: 21, address: "3 Pine Rd", price: 320_000 },
    ],
    differences: [
      RangedDifference {
        id: 1,
        sale_id: 20,
        feature_id: 10,
        detail: "1-car",
        low: 8_000,
        high: 10_000,
      },
      RangedDifference {
        id: 2,
        sale_id: 20,
        feature_id: 11,
        detail: "3",
        low: -6_000,
        high: -4_000,
      },
      RangedDifference {
        id: 3,
        sale_id: 21,
        feature_id: 10,
        detail: "Carport",
        low: 11_000,
        high: 12_000,
      },
      RangedDifference {
        id: 4,
        sale_id: 21,
        feature_id: 12,
        detail: "Heated",
        low: -15_000,
        high: -12_000,
      },
    ],
  }
}

pub fn supervisor(name: Str = "sue") -> TestClient { invited(name, :supervisor).0 }

pub fn version(id: Str, revision: Int) -> Seen<Version> { Seen.of(Version { id, revision }) }
