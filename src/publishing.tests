import calls { Edit }
import server/scenarios { TestClient, wait }
import ./account { joined }
import ./fixtures { elm_street, published, supervisor, version }
import ./main { play }
import ./state { Status }
import ./home { trainee_cases }

with scenarios

fn statuses(viewer: TestClient) -> List<Status> { trainee_cases(viewer).map(it => it.status) }

test "trainees see a case only while it's published, and then it can't be changed" {
  play(() => {
    (sue, ann) = (supervisor(), joined("ann"))
    id = sue.send(Server.authoring.add(elm_street()))
    expect statuses(ann).is_empty()

    sue.send(Server.publishing.publish(version(id, 1), none))
    expect statuses(ann) == [:open]
    change = Edit.of(elm_street(), elm_street())
    expect sue.send(Server.authoring.update(id, change)) fails e and e.message.contains("published")
    expect sue.send(Server.authoring.delete(version(id, 2))) fails e
      and e.message.contains("published")

    sue.send(Server.publishing.withdraw(version(id, 2)))
    expect statuses(ann).is_empty()
  })
}

test "a case isn't published with a range missing, or with nothing to adjust" {
  play(() => {
    sue = supervisor()
    var form = elm_street()
    (form.differences[3].low, form.differences[3].high) = (none, none)
    expect published(sue, form) fails e and e.message.contains("every difference a range")
    form.differences.clear()
    expect published(sue, form) fails e and e.message.contains("Add a sale that differs")
  })
}

test "a case closes at its deadline or by hand, and can be reopened" {
  play(() => {
    (sue, ann) = (supervisor(), joined("ann"))
    id = sue.send(Server.authoring.add(elm_street()))
    expect sue.send(Server.publishing.close(version(id, 1))) fails e and e.message.contains("draft")
    too_early = Server.publishing.publish(version(id, 1), Clock.now() - 1m)
    expect sue.send(too_early) fails e and e.message == "That time has already passed."

    sue.send(Server.publishing.publish(version(id, 1), Clock.now() + 1h))
    wait(59m)
    expect statuses(ann) == [:open]
    wait(1m)
    expect statuses(ann) == [:closed]

    sue.send(Server.publishing.set_deadline(version(id, 2), none))
    expect statuses(ann) == [:open]
    expect sue.send(Server.publishing.close(version(id, 2))) fails e
      and e.code == "changed_elsewhere"
    sue.send(Server.publishing.close(version(id, 3)))
    expect statuses(ann) == [:closed]
  })
}
