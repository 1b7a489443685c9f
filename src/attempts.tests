import calls { Edit, Seen }
import tasks
import server/scenarios { anonymous, wait }
import ./account { joined, signed_in }
import ./case_form { RangedSale }
import ./fixtures {
  assignment_of, canceling, elm_hand_in, elm_street, elm_worksheet, faultless, hand_in_amounts,
  maple_amounts, maple_court, published, save_amounts, supervisor, version, widened,
}
import ./main { play }
import ./people { invited }
import ./practice
import ./publishing
import ./worksheet { WeightEntry, Worksheet }
import ./review

with scenarios

test "a marking is shown after handing in, to that trainee and to supervisors" {
  play(() => {
    (sue, (ann, ann_id), bo) = (supervisor(), invited("ann"), joined("bo"))
    id = published(sue, elm_street())
    reading = Server.attempts.report(id, ann_id)
    save_amounts(ann, id, faultless)
    expect ann.send(reading) fails e and e.kind is :not_found
    expect sue.send(reading) fails e and e.kind is :not_found

    expect ann.send(elm_hand_in(id, canceling)) fails e and e.code == "changed_elsewhere"
    _ = ann.send(Server.practice.save(id, Edit.of(elm_worksheet(faultless), elm_worksheet([]))))
    _ = ann.send(elm_hand_in(id, canceling))
    _ = bo.send(elm_hand_in(id, faultless))
    expect ann.send(reading).marking.score == 19_000
    expect sue.send(reading) == Report { ..ann.send(reading), is_for_supervisor: true }
    expect bo.send(reading) fails e and e.kind is :not_found
    expect anonymous().send(reading) fails e and e.kind is :signed_out
  })
}

test "each amount meets its own range, whatever order the differences and the entries are in" {
  play(() => {
    (ann, ann_id) = invited("ann")
    var form = elm_street(), entered = elm_worksheet(canceling)
    form.differences.reverse()
    form.features.reverse()
    entered.entries.swap(0, 2)
    id = published(supervisor(), form)
    change = Edit.of(Worksheet { entries: elm_worksheet([]).entries.reversed() }, entered)
    _ = ann.send(Server.practice.hand_in(id, Seen.of(case_form.sheet_of(form)), change))

    Report { sales, marking, .. } = ann.send(Server.attempts.report(id, ann_id))
    errors = sales.flat_map(sale => sale.lines.map(line => (line.id, line.adjustment.error())))
    expect errors == [(2, -3_000), (1, 10_000), (4, -6_000), (3, 0)]
    expect sales.map(sale => sale.marking.score) == [13_000, 6_000] and marking.score == 19_000
  })
}

test "a sale with no differences still counts toward the final value" {
  play(() => {
    (ann, ann_id) = invited("ann")
    var form = elm_street()
    form.sales.push(RangedSale { id: 22, address: "4 Ash Ln", price: 341_000 })
    (id, seen) = (published(supervisor(), form), Seen.of(case_form.sheet_of(form)))
    _ = ann.send(
      Server.practice.hand_in(id, seen, Edit.of(elm_worksheet([]), elm_worksheet(canceling)))
    )

    Report { sales, marking, .. } = ann.send(Server.attempts.report(id, ann_id))
    expect sales.map(sale => sale.marking.value) == [311_000, 311_000, 341_000]
    expect marking.value == 321_000 and marking.verdict == :wrong_reasons
  })
}

test "a spell as a supervisor leaves a trainee their attempt, and no other case's ranges" {
  play(() => {
    (admin, (ann, ann_id)) = (signed_in("admin"), invited("ann"))
    (tried, untried) = (published(admin, elm_street()), published(admin, widened(1)))
    _ = ann.send(elm_hand_in(tried, canceling))
    admin.send(Server.people.set_role(ann_id, :supervisor))
    promoted = signed_in("ann")
    expect promoted.send(Server.review.overview(untried)).ranges.size == 4
    expect promoted.send(Server.publishing.withdraw(version(tried, 2))) fails e
      and e.message.contains("has handed in")

    admin.send(Server.people.set_role(ann_id, :trainee))
    expect promoted.send(Server.review.overview(untried)) fails e and e.kind is :forbidden
    expect promoted.send(Server.practice.open(untried)) is :working(_)
    expect promoted.send(elm_hand_in(tried, faultless)) fails e
      and e.message.contains("already handed")
    expect promoted.send(Server.attempts.report(tried, ann_id)).marking.score == 19_000
  })
}

test "once an attempt is in, neither it nor its case can be changed" {
  play(() => {
    (sue, ann) = (supervisor(), joined("ann"))
    id = published(sue, elm_street())
    _ = ann.send(elm_hand_in(id, canceling))
    saving = Server.practice.save(id, Edit.of(elm_worksheet([]), elm_worksheet(faultless)))
    expect ann.send(saving) fails e and e.message.contains("already handed")
    expect ann.send(elm_hand_in(id, faultless)) fails e and e.message.contains("already handed")
    expect sue.send(Server.publishing.withdraw(version(id, 2))) fails e
      and e.message.contains("has handed in")
      and e.message.contains("The copy needs new ranges")
  })
}

test "weights can't be changed once they're handed in" {
  play(() => {
    (id, (ann, ann_id)) = (published(supervisor(), maple_court()), invited("ann"))
    shown = assignment_of(ann, id)
    hand_in_amounts(ann, id, maple_amounts, percents: [34, 33, 33])
    weights =
      [(20, 60), (21, 30), (22, 10)].map(((sale_id, weight)) => WeightEntry { id: sale_id, weight })
    change = Edit.of(shown.worksheet, Worksheet { ..shown.worksheet, weights })
    for call in [
      Server.practice.save(id, change),
      Server.practice.hand_in(id, Seen.of(shown.sheet), change),
    ] {
      expect ann.send(call) fails e and e.message.contains("already handed")
    }

    expect ann.send(Server.attempts.report(id, ann_id)).marking.weighting_score == 29
  })
}

test "an attempt is refused if it's unfinished, a supervisor's, or late" {
  play(() => {
    (sue, ann) = (supervisor(), joined("ann"))
    id = published(sue, elm_street())
    expect ann.send(elm_hand_in(id, [0, 0, 0])) fails e and e.message.contains("every adjustment")
    expect sue.send(elm_hand_in(id, faultless)) fails e and e.kind is :forbidden
    sue.send(Server.publishing.set_deadline(version(id, 2), Clock.now() + 1m))
    wait(1m)
    expect ann.send(elm_hand_in(id, faultless)) fails e and e.message.contains("has closed")
  })
}

test "of two hand-ins by one trainee and a withdrawal, all at once, exactly one works" {
  play(() => {
    (sue, (ann, ann_id)) = (supervisor(), invited("ann"))
    id = published(sue, elm_street())
    simulate(only: [], () => {
      replies = tasks.map_index(3, i => match i {
        0 => ann.post_call(elm_hand_in(id, canceling))
        1 => ann.post_call(elm_hand_in(id, faultless))
        else => sue.post_call(Server.publishing.withdraw(version(id, 2)))
      })

      expect replies.count(reply => reply.status() == 200) == 1
      reading = Server.attempts.report(id, ann_id)
      if replies[2].status() == 200 {
        expect sue.send(reading) fails e and e.kind is :not_found
      } else {
        score = if replies[0].status() == 200 { 19_000 } else { 0 }
        expect sue.send(reading).marking.score == score
      }
    })
  })
}

test "an attempt is handed in once, even if the server crashes or its disk fails" {
  play(() => {
    (id, (ann, ann_id)) = (published(supervisor(), elm_street()), invited("ann"))
    same_call = ann.with_header("idempotency-key", "first-attempt")
    _ = simulate(() => same_call.post_call(elm_hand_in(id, canceling)))
    _ = same_call.send(elm_hand_in(id, canceling))
    expect ann.send(Server.attempts.report(id, ann_id)).marking.score == 19_000
  })
}
