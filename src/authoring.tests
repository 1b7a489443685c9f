import server/scenarios
import ./account { joined }
import ./fixtures { elm_street, supervisor, version }
import ./main { play }

with scenarios

test "a draft is read back as it was written, and can be copied and deleted" {
  play(() => {
    sue = supervisor()
    id = sue.send(Server.authoring.add(elm_street()))
    expect sue.send(Server.authoring.draft(id)) == elm_street()

    copy_id = sue.send(Server.authoring.duplicate(id))
    sue.send(Server.authoring.delete(version(id, 1)))
    expect sue.send(Server.authoring.draft(id)) fails e and e.kind is :not_found
    expect sue.send(Server.authoring.draft(copy_id))
      == CaseForm { ..elm_street(), title: "Elm Street (copy)" }
  })
}

test "a draft isn't overwritten or deleted from a screen that's behind" {
  play(() => {
    (sue, sam) = (supervisor(), supervisor("sam"))
    id = sue.send(Server.authoring.add(elm_street()))
    change = Edit.of(elm_street(), CaseForm { ..elm_street(), large_error: 1 })
    _ = sam.send(Server.authoring.update(id, change))

    late_change = Edit.of(elm_street(), CaseForm { ..elm_street(), large_error: 2 })
    expect sue.send(Server.authoring.update(id, late_change)) fails e
      and e.code == "changed_elsewhere"
    expect sue.send(Server.authoring.delete(version(id, 1))) fails e
      and e.code == "changed_elsewhere"
  })
}

test "a trainee can't read, write, copy or delete a draft" {
  play(() => {
    (id, ann) = (supervisor().send(Server.authoring.add(elm_street())), joined("ann"))
    change = Edit.of(elm_street(), elm_street())
    expect ann.send(Server.authoring.draft(id)) fails e and e.kind is :forbidden
    expect ann.send(Server.authoring.add(elm_street())) fails e and e.kind is :forbidden
    expect ann.send(Server.authoring.update(id, change)) fails e and e.kind is :forbidden
    expect ann.send(Server.authoring.duplicate(id)) fails e and e.kind is :forbidden
    expect ann.send(Server.authoring.delete(version(id, 1))) fails e and e.kind is :forbidden
  })
}
