// Each of these plays a scene twice, changing only a secret, and fails if any query or mutation
// then sends an outsider something different.
import calls { Edit }
import server/scenarios { anonymous }
import server/two_worlds
import ./account { joined }
import ./authoring
import ./fixtures {
  blank, canceling, elm_street, faultless, filled_in, handing_in, published, supervisor, version,
}
import ./main { play }
import ./publishing

with scenarios

test "a trainee can't tell what the ranges are, even after handing in another case" {
  set_time_limit(5m)
  two_worlds.run(play, worlds => {
    (sue, ann) = (supervisor(), joined("ann"))
    id = sue.send(Server.authoring.add(elm_street()))
    var other = elm_street()
    (other.differences[0].low, other.large_error) = (9_500, 1_000)
    _ = worlds.secretly_either(
      owner: sue,
      outsiders: [copy ann, anonymous()],
      () => sue.post_call(Server.authoring.update(id, Edit.of(elm_street(), elm_street()))),
      () => sue.post_call(Server.authoring.update(id, Edit.of(elm_street(), other))),
    )

    sue.send(Server.publishing.publish(version(id, 2), none))
    _ = ann.send(handing_in(published(sue, elm_street()), faultless))
    _ = joined("bo").send(handing_in(id, faultless))
    expect ann.send(Server.publishing.withdraw(version(id, 3))) fails e and e.kind is :forbidden
    expect ann.send(Server.authoring.delete(version(id, 3))) fails e and e.kind is :forbidden
    expect ann.send(handing_in(id, [9_000])) fails e and e.kind is :invalid
    _ = ann.send(Server.practice.save(id, Edit.of(blank(), filled_in(faultless))))
  })
}

test "nobody else can tell what's in a worksheet, or that it's been begun" {
  set_time_limit(5m)
  two_worlds.run(play, worlds => {
    (sue, ann, bo) = (supervisor(), joined("ann"), joined("bo"))
    id = published(sue, elm_street())
    saving = Server.practice.save(id, Edit.of(blank(), filled_in([1])))
    _ = worlds.secretly(owner: ann, outsiders: [sue, copy bo], () => ann.post_call(saving))
    _ = bo.send(handing_in(id, faultless))
  })
}

test "a trainee can't tell that another has handed in" {
  set_time_limit(5m)
  two_worlds.run(play, worlds => {
    (id, ann, bo) = (published(supervisor(), elm_street()), joined("ann"), joined("bo"))
    _ = worlds.secretly(
      owner: ann,
      outsiders: [copy bo],
      () => ann.post_call(handing_in(id, canceling)),
    )
    _ = bo.send(Server.practice.save(id, Edit.of(blank(), blank())))
    _ = bo.send(handing_in(id, faultless))
  })
}
