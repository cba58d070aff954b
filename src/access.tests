import calls { Edit, Seen }
import server/access_test { Customer }
import server/scenarios { TestClient, anonymous }
import server/two_worlds
import ../share/samples { Snapshot }
import ./climbs { CallingOff }
import ./main { play }
import ./people
import ./promises
import ./scene_users { id_of, joined, signed_in }
import ./scenes {
  correct_tree, march, mark, post_climb, post_want, promise, promising, terms, undo_report,
}
import ./verdicts
import ./wants

// This fails if a user can see or change what's another's, or use what's only for staff. It finds
// each export by itself. Every member reads the whole board, so its queries are listed as shared.
test "each route keeps users apart" with scenarios {
  set_time_limit(5m)
  access_test.run(play, set_up_users, [
    :shared("/_calls/account/join"),
    :shared("/_calls/reset/*"),
    :shared("/_calls/board/get"),
    :shared("/_calls/climbs/get"),
    :shared("/_calls/sample_sheet/of_want"),
    :shared("/_calls/trees/* except /_calls/trees/correct"),
    :shared("/_calls/wants/get"),
    :shared("/_calls/wants/list"),
    // Anyone may climb a tree that's on record, and is told its species if they give another.
    :shared_reply("/_calls/climbs/post"),
    :shared_reply("/_calls/climbs/correct_tree"),
    // A climber's own list counts everyone's wants that fit.
    :shared_reply("/_calls/climbs/mine"),
    // A climber may promise anyone's want.
    :shared_input("/_calls/promises/make", "want_id"),
  ])
}

// The test above lets a `:shared` route send anything. This one plays a scene twice, changing only
// a secret, and fails if any route then sends an outsider something different.
test "only staff can tell what a member's email address is" with scenarios {
  set_time_limit(5m)
  two_worlds.run(play, worlds => {
    (admin, bo) = (signed_in("admin"), joined("bo"))
    _ = worlds.secretly_either(
      owner: admin,
      outsiders: [bo, anonymous()],
      () => admin.post_call(Server.people.invite("Ann", "ann@example.com", :member)),
      () => admin.post_call(Server.people.invite("Ann", "amy@example.com", :member)),
    )
  })
}

test "a visitor can't tell what's on the board" with scenarios {
  set_time_limit(5m)
  two_worlds.run(play, worlds => {
    ann = joined("ann")
    _ = worlds.secretly(owner: ann, outsiders: [anonymous()], () => {
      ann.post_call(promising(ann, post_climb(ann, "T-42"), post_want(ann, "Leaves")))
    })
  })
}

// List what a lower role may use after `except`, so that a route that's added later is refused too.
const only_for_admins = """
  /_calls/people/* except /_calls/people/list /_calls/people/invite /_calls/people/withdraw
  /_calls/people/set_disabled
  """

// This is called for each of two users, on one server. If the test can't make an export work, it
// prints a line to add here, and a release waits for that.
fn set_up_users(name: Str) -> Customer {
  (user, signed_out, admin) = (joined(name), joined("old-{name}"), signed_in("admin"))
  expect signed_out.post("/_calls/sign_out", "").status() == 204
  (clerk, leaver) = (joined("clerk-{name}", :staff), joined("left-{name}", :staff))
  leaver_id = id_of(admin, "left-{name}")
  use_the_board(user, name)
  Customer {
    people: [user],
    staff: [copy admin, copy clerk],  // They may see every user's data.
    staff_only: ["/_calls/people/*", "/_calls/station/set_time_zone", "/_calls/trees/correct"],
    refused: [
      (signed_out, "/_calls/account/my_name"),
      (copy clerk, only_for_admins),
      (clerk, "/_calls/station/set_time_zone"),
    ],
    leavers: [(leaver, admin.new_call(Server.people.set_disabled(leaver_id, true)))],
  }
}

// Sends the calls whose arguments have to agree, which the test can't make up by itself.
fn use_the_board(user: TestClient, name: Str) {
  (climb, want) = (post_climb(user, "{name} 1"), post_want(user, "{name} leaves"))
  edited = Edit.of(terms("{name} leaves"), terms("{name} leaves", trees: 9))
  _ = user.send(Server.wants.change(want, edited))
  id = promise(user, climb, want)
  mark(user, id, :missed)
  undo_report(user, id, :missed)
  user.send(Server.promises.withdraw(promise(user, post_climb(user, "{name} 2"), want)))
  correct_tree(user, climb, "{name} 5")
  check_in(user, name)
  calling_off = CallingOff { id: post_climb(user, "{name} 3"), day: march(1), promised: 0 }
  user.send(Server.climbs.call_off(Seen.of(calling_off)))
}

fn check_in(user: TestClient, name: Str) {
  want = post_want(user, "{name} bark")
  mark(user, promise(user, post_climb(user, "{name} 4"), want), :collected)
  user.send(Server.verdicts.give(Seen.of(only_sample(user, want)), :received, "{name}'s freezer"))
  user.send(Server.verdicts.undo(Seen.of(only_sample(user, want))))
  user.send(Server.verdicts.receive_all(Seen.of(List.filled(1, only_sample(user, want)))))
}

fn only_sample(user: TestClient, want_id: Str) -> Snapshot {
  user.send(Server.wants.get(want_id)).samples[0].snapshot()
}
