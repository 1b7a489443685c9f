import calls { Edit }
import server/access_test { Customer }
import server/scenarios { anonymous }
import server/two_worlds
import ./account { joined, signed_in }
import ./authoring
import ./case_form { CaseForm }
import ./fixtures { canceling, elm_hand_in, elm_worksheet, published, widened }
import ./home { supervised_cases }
import ./main { play }
import ./people { invited }
import ./practice
import ./worksheet { Worksheet }

// This fails if a user can see or change what's another's, or use what's only for staff. It finds
// each export by itself.
test "each route keeps users apart" with scenarios {
  set_time_limit(5m)
  access_test.run(play, set_up_users, [
    :shared("/_calls/account/join"),
    :shared("/_calls/reset/*"),
    :shared_reply("/_calls/home/cases"),  // Every trainee is offered every published case.
    :shared_input("/_calls/practice/*", "id"),
  ])
}

// This plays a scene twice, changing only a secret, and fails if any route then sends an outsider
// something different. secrecy.tests has more.
test "only staff can tell what a member's email address is" with scenarios {
  set_time_limit(5m)
  two_worlds.run(play, worlds => {
    (admin, (bo, _)) = (signed_in("admin"), invited("bo"))
    _ = worlds.secretly_either(
      owner: admin,
      outsiders: [bo, anonymous()],
      () => admin.post_call(Server.people.invite("Ann", "ann@example.com", :trainee)),
      () => admin.post_call(Server.people.invite("Ann", "amy@example.com", :trainee)),
    )
  })
}

// List what a lower role may use after `except`, so that a route that's added later is refused too.
const only_for_admins = """
  /_calls/people/* except /_calls/people/list /_calls/people/invite /_calls/people/withdraw
  /_calls/people/set_disabled /_calls/people/rename_self
  """

// This is called for each of two users, on one server. If the test can't make an export work, it
// prints a line to add here, and a release waits for that.
fn set_up_users(name: Str) -> Customer {
  (user, signed_out, admin) = (joined(name), joined("old-{name}"), signed_in("admin"))
  expect signed_out.post("/_calls/sign_out", "").status() == 204
  ((clerk, _), (leaver, leaver_id)) =
    (invited("clerk-{name}", :supervisor), invited("left-{name}", :supervisor))
  unfinished = Worksheet { ..elm_worksheet([1]), reasoning: "{name}'s first thoughts" }
  earlier_cases = supervised_cases(clerk).size
  [begun, draft, tried] = List.filled_by(3, i => widened(earlier_cases + i)) else never
  _ = user.send(
    Server.practice.save(published(clerk, begun), Edit.of(elm_worksheet([]), unfinished))
  )
  var weighted = CaseForm { ..draft, asks_for_weights: true }
  for edit sale in weighted.sales { (sale.low, sale.high) = (40, 60) }
  draft_id = clerk.send(Server.authoring.add(weighted))
  _ = clerk.send(Server.authoring.update(draft_id, Edit.of(weighted, weighted)))
  _ = user.send(elm_hand_in(published(clerk, tried), canceling, reasoning: "{name}'s reasons"))
  Customer {
    people: [user],
    staff: [copy admin, copy clerk],  // They may see every user's data.
    staff_only: [
      "/_calls/authoring/*", "/_calls/people/*", "/_calls/publishing/*", "/_calls/review/*",
    ],
    refused: [(signed_out, "/_calls/account/my_name"), (clerk, only_for_admins)],
    leavers: [(leaver, admin.new_call(Server.people.set_disabled(leaver_id, true)))],
  }
}
