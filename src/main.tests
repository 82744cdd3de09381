// Scenes run the real main on a simulated network, disk and clock.
import json
import server/private_rows { Private }
import server/rules
import server/scenarios
import ./account { joined }  // so that stet eval has it
import ./state { Idea }

// Put any settings that the server needs here, as in "LIMIT=5".
pub fn scene_settings() -> List<Text> {
  [
    "ADMIN_EMAIL=admin@example.com",
    "ADMIN_PASSWORD=a-password",
    "SMTP={scenarios.mail_relay_address("smtp")}",
    "MAIL_FROM=app@example.com",
    "SITE_URL=https://app.example",
  ]
}

// Starts the server and runs a scene.
pub fn play(scene: fn()) {
  scenarios.run(main, settings: scene_settings().map(it => it[..]), scene)
}

// The same, for a scene that calls `save_old_ideas`.
pub fn play_with_old_ideas(scene: fn()) {
  scenarios.run(main_after_old_ideas, settings: scene_settings().map(it => it[..]), scene)
}

// Gives a contest's organizer these ideas, unchecked, as an earlier release may have saved them.
pub fn save_old_ideas(id: Text, names: List<Text>) {
  scenarios.kill()
  scenarios.start(["OLD_IDEAS={json.encode((id, names))}"])
}

// Runs main once `prepare` has saved what an earlier release might have left.
pub fn run_main_after<E>(prepare: fn() fails E) -> u8 {
  {
    prepare()
    main()
  } catch _ {
    panic("the server didn't start")
  }
}

fn main_after_old_ideas() -> u8 { run_main_after(insert_old_ideas) }

fn insert_old_ideas() {
  text = Env.get("OLD_IDEAS") else return
  (id, names) = json.decode<(Text, List<Text>)>(text)
  with saved_state.Store = database.open(state.store_options) {
    database.change(rules.no_caller(), (db, tx) => {
      author = db.contests.get(id)?.organizer_id else panic("the contest was saved")
      saved_state.act_as(edit tx, author)
      for name in names {
        db.ideas.insert((id, author, tx.new_id()), Private(author, Idea { name }))
      }
    })
  }
}
