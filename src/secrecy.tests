// Each of these plays a scene twice, changing only a secret, and fails if any query or mutation
// then sends an outsider something different.
import calls { Edit }
import server/scenarios { TestClient, anonymous }
import server/two_worlds
import ../share/dollars { Amount }
import ./account { joined }
import ./authoring
import ./case_form { CaseForm }
import ./fixtures {
  assignment_of, canceling, elm_hand_in, elm_street, elm_worksheet, faultless, hand_in_amounts,
  maple_amounts, maple_court, published, supervisor, version, widened,
}
import ./main { play }
import ./publishing
import ./people

with scenarios

// two_worlds can't make up these calls, since an id and its revision have to agree.
fn try_to_supervise(trainee: TestClient, id: Str, revision: Int) {
  seen = version(id, revision)
  expect trainee.send(Server.publishing.withdraw(seen)) fails e and e.kind is :forbidden
  expect trainee.send(Server.authoring.delete(seen)) fails e and e.kind is :forbidden
}

// Every end and every width differs from Elm Street's, and the last range has the other sign. The
// amounts in `faultless` are below, above, above and below these.
fn with_other_ranges() -> CaseForm {
  ends: List<(Amount, Amount)> = [(9_500, 15_000), (-9_000, -8_000), (0, 0), (1_000, 7_000)]
  var form = CaseForm { ..elm_street(), large_error: 1_000 }
  for i, (low, high) in ends {
    (form.differences[i].low, form.differences[i].high) = (low, high)
  }

  form
}

test "a trainee can't tell what the ranges are, even after handing in another case" {
  set_time_limit(5m)
  two_worlds.run(play, worlds => {
    (sue, ann, cy) = (supervisor(), joined("ann"), joined("cy"))
    id = sue.send(Server.authoring.add(elm_street()))
    other = with_other_ranges()
    _ = worlds.secretly_either(
      owner: sue,
      outsiders: [copy ann, copy cy, anonymous()],
      () => sue.post_call(Server.authoring.update(id, Edit.of(elm_street(), elm_street()))),
      () => sue.post_call(Server.authoring.update(id, Edit.of(elm_street(), other))),
    )

    sue.send(Server.publishing.publish(version(id, 2), none))
    _ = ann.send(elm_hand_in(published(sue, widened(1)), faultless))
    _ = joined("bo").send(elm_hand_in(id, faultless))
    try_to_supervise(ann, id, 3)
    try_to_supervise(cy, id, 3)
    expect ann.send(elm_hand_in(id, [9_000])) fails e and e.kind is :invalid
    expect ann.send(elm_hand_in(id, faultless[..3])) fails e and e.kind is :invalid
    _ = ann.send(Server.practice.save(id, Edit.of(elm_worksheet([]), elm_worksheet(faultless))))

    // The reply to Cy's hand-in is compared too. She signs out, since she may now see the ranges.
    _ = cy.send(elm_hand_in(id, faultless))
    expect cy.post("/_calls/sign_out", "").status() == 204
  })
}

test "a trainee can't tell what the weight ranges are, even from a case that no longer asks" {
  set_time_limit(5m)
  form = CaseForm { ..maple_court(), asks_for_weights: each(true, false) }
  var other = copy form
  for edit sale in other.sales { (sale.low, sale.high) = (31, 35) }
  two_worlds.run(play, worlds => {
    (sue, ann) = (supervisor(), joined("ann"))
    id = sue.send(Server.authoring.add(form))
    _ = worlds.secretly_either(
      owner: sue,
      outsiders: [copy ann],
      () => sue.post_call(Server.authoring.update(id, Edit.of(form, form))),
      () => sue.post_call(Server.authoring.update(id, Edit.of(form, other))),
    )

    sue.send(Server.publishing.publish(version(id, 2), none))
    try_to_supervise(ann, id, 3)
    shown = assignment_of(ann, id)
    var begun = copy shown.worksheet
    for edit it in begun.weights { it.weight = 60 }
    _ = ann.send(Server.practice.save(id, Edit.of(shown.worksheet, begun)))
    if form.asks_for_weights {
      expect hand_in_amounts(ann, id, maple_amounts, percents: [60, 30, 11]) fails e
        and e.kind is :invalid

      // She signs out once her hand-in has been answered, since she may then see the ranges.
      hand_in_amounts(ann, id, maple_amounts, percents: [60, 30, 10])
      expect ann.post("/_calls/sign_out", "").status() == 204
    } else {
      hand_in_amounts(ann, id, maple_amounts)
    }
  })
}

test "a trainee can't tell a draft from a deleted case, even if they had begun it" {
  set_time_limit(5m)
  two_worlds.run(play, worlds => {
    (sue, ann) = (supervisor(), joined("ann"))
    id = published(sue, elm_street())
    _ = ann.send(Server.practice.save(id, Edit.of(elm_worksheet([]), elm_worksheet([1]))))
    sue.send(Server.publishing.withdraw(version(id, 2)))
    deleting = Server.authoring.delete(version(id, 3))
    _ = worlds.secretly(owner: sue, outsiders: [copy ann], () => sue.post_call(deleting))

    try_to_supervise(ann, id, 3)
    saving = Server.practice.save(id, Edit.of(elm_worksheet([1]), elm_worksheet([])))
    expect ann.send(saving) fails e and e.kind is :not_found
    expect ann.send(elm_hand_in(id, faultless)) fails e and e.kind is :not_found
  })
}

test "nobody else can tell what's in a worksheet, or that it's been begun" {
  set_time_limit(5m)
  two_worlds.run(play, worlds => {
    (sue, ann, bo) = (supervisor(), joined("ann"), joined("bo"))
    (id, unwanted) = (published(sue, elm_street()), published(sue, widened(1)))
    change = Edit.of(elm_worksheet([]), elm_worksheet([1]))
    _ = worlds.secretly(owner: ann, outsiders: [copy sue, copy bo], () => {
      _ = ann.send(Server.practice.save(unwanted, change))
      ann.post_call(Server.practice.save(id, change))
    })

    sue.send(Server.publishing.withdraw(version(unwanted, 2)))
    _ = sue.send(Server.review.overview(unwanted))
    sue.send(Server.authoring.delete(version(unwanted, 3)))
    try_to_supervise(bo, id, 2)
    sue.send(Server.publishing.withdraw(version(id, 2)))
    sue.send(Server.publishing.publish(version(id, 3), none))
    sue.send(Server.publishing.close(version(id, 4)))
    sue.send(Server.publishing.set_deadline(version(id, 5), none))
    _ = bo.send(elm_hand_in(id, faultless))

    // two_worlds can't make up this withdrawal either.
    sue.send(Server.people.invite("Flo", "flo@example.com", :trainee))
    flo = sue.send(Server.people.list()).first_where(person => person.is_invited) else never
    sue.send(Server.people.withdraw(flo.id))
  })
}

test "a trainee can't tell that another has handed in" {
  set_time_limit(5m)
  two_worlds.run(play, worlds => {
    (id, ann, bo) = (published(supervisor(), elm_street()), joined("ann"), joined("bo"))
    _ = worlds.secretly(
      owner: ann,
      outsiders: [copy bo],
      () => ann.post_call(elm_hand_in(id, canceling)),
    )
    _ = bo.send(Server.practice.save(id, Edit.of(elm_worksheet([]), elm_worksheet([]))))
    _ = bo.send(elm_hand_in(id, faultless))
  })
}
