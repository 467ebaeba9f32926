import calls { Edit, Seen }
import server/access_test { Customer }
import server/scenarios { TestClient, anonymous }
import server/two_worlds
import ../share/chart { t_bone }
import ../share/chart_details { CutDetails }
import ../share/update_warning { UpdateWarning }
import ./account { joined, signed_in }
import ./charts
import ./helpers/chart_work { cut_named, enter_small_chart }
import ./helpers/scene { Scene, each_kind_of_change, open_for }
import ./main { play }
import ./order { side_tagged }
import ./orders
import ./people { id_of, invited }
import ./shop

// This fails if a user can see or change what's another's, or use what's only for staff. It finds
// each export by itself, and what's meant to be shared is listed here.
test "each route keeps users apart" with scenarios {
  set_time_limit(5m)
  access_test.run(play_with_chart, set_up_users, [
    :shared("/_calls/account/join"),
    :shared("/_calls/reset/*"),
    :shared("/_calls/charts/current"),
  ])
}

// The test above lets a `:shared` route send anything. This one plays a scene twice, changing only
// a secret, and fails if any route then sends an outsider something different.
test "only a butcher can tell what a customer's email address is" with scenarios {
  set_time_limit(5m)
  two_worlds.run(play, worlds => {
    (admin, (bo, bo_id)) = (signed_in("admin"), invited("bo"))
    _ = worlds.secretly_either(
      owner: admin,
      outsiders: [bo, anonymous()],
      () => admin.post_call(Server.people.invite("Ann", "ann@example.com", :customer)),
      () => admin.post_call(Server.people.invite("Ann", "amy@example.com", :customer)),
    )
    try_the_rest([bo, anonymous()], bo_id)
  })
}

test "no customer can tell that another has an order, or what they've chosen or paid"
    with scenarios {
  set_time_limit(5m)
  two_worlds.run(play, worlds => {
    (scene, (bo, bo_id)) = (Scene(), invited("bo"))
    _ = open_for(scene.sam, "bo", tag: "42")
    (ann_id, choosing) = (id_of(scene.sam, "ann"), scene.choosing("T-bone"))
    earlier = Scene { ..scene, id: open_for(scene.sam, "ann", tag: "40") }
    _ = worlds.secretly(owner: scene.ann, outsiders: [bo, anonymous()], () => {
      _ = scene.sam.send(Server.shop.open(ann_id, side_tagged("43")))
      scene.sam.send(scene.paying(500))
      earlier.make_ready()
      scene.ann.post_call(choosing)
    })

    try_the_rest([bo, anonymous()], bo_id, order_id: scene.id)
  })
}

// two_worlds makes up every other call, but can't find arguments that fit these.
fn try_the_rest(outsiders: [TestClient], customer_id: Str, order_id: Str = "") {
  details = CutDetails(t_bone)
  warning = UpdateWarning { revision: 1, lost_cuts: [], altered_cuts: [] }
  for outsider in outsiders {
    _ = outsider.post_call(Server.charts.add_cut(details))
    _ = outsider.post_call(Server.charts.change_cut(t_bone.id, Edit.of(details, details)))
    _ = outsider.post_call(Server.orders.change(order_id, :remove(t_bone.id)))
    _ = outsider.post_call(Server.shop.update_chart(order_id, Seen.of(warning)))
    _ = outsider.post_call(Server.shop.open(customer_id, side_tagged("43")))
  }
}

fn play_with_chart(scene: fn()) {
  play(() => {
    enter_small_chart(signed_in("admin"))
    scene()
  })
}

// List what a lower role may use after `except`, so that a route that's added later is refused too.
const only_for_admins = """
  /_calls/people/* except /_calls/people/list /_calls/people/invite /_calls/people/withdraw
  /_calls/people/set_disabled
  """

// This is called for each of two users, on one server. If the test can't make an export work, it
// prints a line to add here, and a release waits for that.
fn set_up_users(name: Str) -> Customer {
  (user, signed_out, admin) = (joined(name), joined("old-{name}"), signed_in("admin"))
  expect signed_out.post("/_calls/sign_out", "").status() == 204
  ((clerk, _), (leaver, leaver_id)) =
    (invited("clerk-{name}", :butcher), invited("left-{name}", :butcher))
  _ = open_for(admin, "left-{name}", tag: "left-{name}")
  earlier = Scene { sam: admin, ann: admin, id: open_for(admin, name, tag: "old-{name}") }
  scene = Scene { ..earlier, id: open_for(admin, name, tag: name) }
  fill_in_order(user, scene.id)
  for call in [scene.paying(500), scene.refunding(1)] { admin.send(call) }
  add_cuts(admin)

  // An order is only weighed once, so the test needs that to come after the user's own calls.
  admin.send(earlier.choosing("Filet"))
  earlier.make_ready()
  _ = admin.send(scene.adding_last_time())
  Customer {
    people: [user],
    staff: [copy admin, copy clerk],  // They may see every user's data.
    staff_only: [
      "/_calls/people/*",
      "/_calls/shop/*",
      "/_calls/charts/* except /_calls/charts/current",
    ],
    refused: [(signed_out, "/_calls/account/me"), (clerk, only_for_admins)],
    leavers: [(leaver, admin.new_call(Server.people.set_disabled(leaver_id, true)))],
  }
}

// The test can't make these up, since a cut's style and usual weight have to agree.
fn add_cuts(butcher: TestClient) {
  filet = CutDetails(cut_named(butcher, "Filet"))
  for details in [copy filet, CutDetails { ..filet, style: :one_piece, portion: none }] {
    count = butcher.send(Server.charts.current()).cuts.size
    butcher.send(Server.charts.add_cut(CutDetails { ..details, name: "Cut {count}" }))
  }
}

// The test can't make up these calls, since their ids and revisions have to agree.
fn fill_in_order(user: TestClient, id: Str) {
  for change in each_kind_of_change(user) { user.send(Server.orders.change(id, change)) }
  _ = user.send(Server.orders.send(id, seen(user, id), Edit.of("", "Thank you")))
}

fn seen(user: TestClient, id: Str) -> Seen<Int> {
  Seen.of(user.send(Server.orders.one(id)).revision)
}
