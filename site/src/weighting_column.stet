// What a table of attempts has after their scores.
import extra/data_table { Column, column }
import ../../share/marking { Marking }

// There's no such column unless some attempt has a weighting score.
pub fn weighting_columns(markings: [Marking]) -> List<Column> {
  if markings.all(it => it.weighting_score is none) { return [] }
  [column("marking.weighting_score", "Weighting score")]
}
