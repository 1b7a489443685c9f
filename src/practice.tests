import server/scenarios { TestClient, kill, start }
import ./account { joined }
import ./fixtures { blank, elm_street, filled_in, published, supervisor, version }
import ./main { play }
import ./publishing
import ./authoring

with scenarios

fn saved_worksheet(trainee: TestClient, id: Str) -> Worksheet {
  :working(assignment) = trainee.send(Server.practice.open(id)) else panic("it's been handed in")
  assignment.worksheet
}

test "each trainee's unfinished worksheet is their own, and lasts through a restart" {
  play(() => {
    (id, ann, bo) = (published(supervisor(), elm_street()), joined("ann"), joined("bo"))
    _ = ann.send(Server.practice.save(id, Edit.of(blank(), filled_in([9_000, 0]))))
    kill()
    start([])
    expect saved_worksheet(ann, id) == filled_in([9_000, 0])
    expect saved_worksheet(bo, id) == blank()
  })
}

test "a worksheet lasts while its case is withdrawn and corrected" {
  play(() => {
    (sue, ann) = (supervisor(), joined("ann"))
    id = published(sue, elm_street())
    _ = ann.send(Server.practice.save(id, Edit.of(blank(), filled_in([9_000, -5_000]))))
    sue.send(Server.publishing.withdraw(version(id, 2)))
    expect ann.send(Server.practice.open(id)) fails e and e.kind is :not_found

    var corrected = elm_street()
    _ = corrected.differences.remove(0)
    _ = sue.send(Server.authoring.update(id, Edit.of(elm_street(), corrected)))
    sue.send(Server.publishing.publish(version(id, 4), none))
    entries = saved_worksheet(ann, id).entries
    expect entries.map(it => it.amount) == [some(-5_000), none, none]

    sue.send(Server.publishing.withdraw(version(id, 5)))
    sue.send(Server.authoring.delete(version(id, 6)))
  })
}
