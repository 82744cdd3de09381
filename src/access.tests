import calls { Seen }
import server/access_test { Customer }
import server/scenarios { TestClient, anonymous, wait }
import server/two_worlds
import ./account { joined, signed_in }
import ./finals
import ./helpers { close_now, end_final, new_member, started_by, vote }
import ./ideas
import ./main { play }
import ./organizing
import ./people { invited, try_invitation_routes }
import ./rulings
import ./voting

// This fails if a user can see or change what's another's, or use what's only for staff. It finds
// each export by itself. If the app is meant to share something, list that here.
test "each route keeps users apart" with scenarios {
  set_time_limit(5m)
  access_test.run(play, set_up_users, [
    :shared("/_calls/account/join"),
    :shared("/_calls/reset/*"),
    // An invitation is meant to work for whoever has its code.
    :shared_input("/_calls/invitations/show /_calls/invitations/accept", "code"),
  ])
}

// The test above lets a `:shared` route send anything. This one plays a scene twice, changing only
// a secret, and fails if any route then sends an outsider something different. Copy it for each
// thing that your app hides, such as a private title or a bid.
test "only staff can tell what a member's email address is" with scenarios {
  set_time_limit(5m)
  two_worlds.run(play, worlds => {
    (admin, (bo, _)) = (signed_in("admin"), invited("bo"))
    _ = worlds.secretly_either(
      owner: admin,
      outsiders: [bo, anonymous()],
      () => admin.post_call(Server.people.invite("Ann", "ann@example.com", :member)),
      () => admin.post_call(Server.people.invite("Ann", "amy@example.com", :member)),
    )
    try_invitation_routes(bo, "bo")
  })
}

// List what a lower role may use after `except`, so that a route that's added later is refused too.
const only_for_admins = """
  /_calls/people/* except /_calls/people/list /_calls/people/invite /_calls/people/withdraw
  /_calls/people/set_disabled
  """

// This is called for each of two users, on one server. If the test can't make an export work, it
// prints a line to add here, and a release waits for that.
fn set_up_users(name: Str) -> Customer {
  (user, signed_out, admin) = (joined(name), joined("old-{name}"), signed_in("admin"))
  expect signed_out.post("/_calls/sign_out", "").status() == 204
  ((clerk, _), (leaver, leaver_id)) =
    (invited("clerk-{name}", :staff), invited("left-{name}", :staff))
  hold_contests(user, name)
  settle_contests(user, name)
  Customer {
    people: [user],
    staff: [copy admin, copy clerk],  // They may see every user's data.
    staff_only: ["/_calls/people/*"],
    refused: [(signed_out, "/_calls/account/my_name"), (clerk, only_for_admins)],
    leavers: [(leaver, admin.new_call(Server.people.set_disabled(leaver_id, true)))],
  }
}

// Leaves them with one contest that's gathering ideas, and one that's being voted on.
fn hold_contests(user: TestClient, name: Str) {
  (gathering, under_way) = (started_by(user, "{name}'s boat"), started_by(user, "{name}'s band"))
  friend = new_member(user, under_way, "friend-{name}")  // Nobody can tick their own ideas.
  for idea in ["{name} one", "{name} two"] {
    user.send(Server.ideas.suggest(gathering, idea))
    friend.send(Server.ideas.suggest(under_way, idea))
  }

  user.send(Server.organizing.open_voting(under_way, Clock.now() + 200h))
  user.send(Server.organizing.extend(under_way, Clock.now() + 300h))
  vote(user, under_way, ["{name} one", "{name} two"], typed: ["{name} one", "{name} three"])
}

// Leaves them with a contest whose final has ended, and another whose final is under way.
fn settle_contests(user: TestClient, name: Str) {
  ids = ["club", "shop"].map(it => started_by(user, "{name}'s {it}"))
  ideas = ["blue", "green", "red"].map(color => Text("{name} {color}"))
  for i, id in ids {
    friend = new_member(user, id, "rival{i}-{name}")
    for idea in ideas { friend.send(Server.ideas.suggest(id, idea)) }
    user.send(Server.organizing.open_voting(id, Clock.now() + 1h))
    user.send(Server.voting.tick(id, ideas))
  }

  wait(24h)
  for id in ids {
    user.send(Server.voting.recall(id, ideas))
    close_now(user, id)
    user.send(Server.rulings.rule_out(id, ideas[2], "{name} can't use it"))
    user.send(Server.finals.open(id, Clock.now() + 300h, Seen.of([ideas[0], ideas[1]])))
  }

  user.send(Server.finals.pick(ids[0], ideas[0]))
  end_final(user, ids[0])
}
