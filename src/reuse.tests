import calls { Edit }
import test_tabs { css }
import server/scenarios { TestClient }
import ./attempts
import ./authoring
import ./fixtures { elm_street, hand_in_amounts, published, published_sample, supervisor, version }
import ./main { play }
import ./people { invited }
import ./publishing

with scenarios, test_tabs

// What the supervisor is warned of when they press this button to open a case.
fn warnings(author: TestClient, id: Str, button: Str = "Publish") -> List<Text> {
  tab = author.open_tab("/cases/{id}")
  tab.click(button)
  tab.texts(css("dialog .alert"))
}

fn warning_about(titles: Str) -> Text {
  "This case has ranges in common with {titles}. A trainee who hands in one can read them before trying another."
}

test "a trainee can't try a copy with the ranges that its original showed them" {
  play(() => {
    (sue, (ann, ann_id)) = (supervisor(), invited("ann"))
    original = published_sample(sue)
    id = sue.send(Server.authoring.duplicate(original))
    _ = sue.post_call(Server.publishing.publish(version(id, 1), none))

    hand_in_amounts(ann, original, [0; 12])
    shown = ann.send(Server.attempts.report(original, ann_id)).sales.flat_map(sale => sale.lines)
    expect hand_in_amounts(ann, id, shown.map(line => line.adjustment.range.low)) fails e
      and e.kind is :not_found
  })
}

test "a copy gets a warning for as long as any of its ranges is the original's" {
  unchanged = each(0..=4)  // There's no fifth difference, so 4 changes them all.
  play(() => {
    sue = supervisor()
    id = sue.send(Server.authoring.duplicate(published(sue, elm_street())))
    copied = sue.send(Server.authoring.draft(id))
    var form = copy copied
    for i in 0..4 {
      if i != unchanged { (form.differences[i].low, form.differences[i].high) = (1, 2) }
    }

    _ = sue.send(Server.authoring.update(id, Edit.of(copied, form)))
    expect warnings(sue, id) == (if unchanged < 4 { [warning_about("Elm Street")] } else { [] })
  })
}

test "a second sample gets a warning once the first is published, but no other case does" {
  play(() => {
    sue = supervisor()
    [first, second] = List.filled_by(2, _ => sue.send(Server.authoring.add_sample())) else never
    expect warnings(sue, second).is_empty()
    sue.send(Server.publishing.publish(version(first, 1), none))
    expect warnings(sue, second) == [warning_about("A ranch on Alder Court")]
    expect warnings(sue, sue.send(Server.authoring.add(elm_street()))).is_empty()
  })
}

test "a closed case still counts, and reopening it warns of its copies" {
  play(() => {
    sue = supervisor()
    id = published(sue, elm_street())
    sue.send(Server.publishing.close(version(id, 2)))
    copy_id = sue.send(Server.authoring.duplicate(id))
    expect warnings(sue, copy_id) == [warning_about("Elm Street")]
    sue.send(Server.publishing.publish(version(copy_id, 1), none))
    expect warnings(sue, id, button: "Reopen") == [warning_about("Elm Street (copy)")]
  })
}
