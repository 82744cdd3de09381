// What the server saves. Rows are held in memory, and each change is synced to a log on disk before
// the reply is sent. rules.stet says how they may change, and access.stet who may see them.
import server/members
import server/private_rows { Private }
import server/saved_state
import server/store
import ../share/limits { max_ideas_each, max_name_length, max_reason_length }
import ../share/schedule { Schedule }
import ./counts
import ./roles { Role }
import ./rules
import ./scoring { Standing }

// A form shows the message that follows each `where`.
pub type UserName = Text
  where not it.is_blank() and it.char_count() <= 100, "Enter a name of up to 100 characters."

pub type Title = Text
  where not it.is_blank() and it.char_count() <= 80,
    "Say what needs a name, in up to 80 characters."

pub type Description = Text where it.char_count() <= 1_000, "Keep this to 1,000 characters."

pub type IdeaLimit = Int where 1 <= it <= max_ideas_each, "Choose a number from 1 to 10."

pub type Name = Text
  where not it.is_blank() and it.char_count() <= max_name_length,
    "Enter a name of up to 40 characters."

pub type Reason = Text
  where not it.is_blank() and it.char_count() <= max_reason_length,
    "Give a reason of up to 200 characters."

pub data Brief { title: Title, description: Description, ideas_each: IdeaLimit = 3 }

pub data Contest {
  organizer_id: Text,
  brief: Brief,
  invitation_code: Text,
  schedule: Schedule = :gathering,
}

pub data ContestIndexes {
  invitation_code: store.Index<Text>,
  closes: store.Due,
  closed: store.Index<Moment>,
}

pub ContestIndexes is store.Indexes<Text, Contest> {
  fn add_keys(edit self, _id: Text, contest: Contest) {
    claim if contest.schedule is :voting(due) { @closes.index.has(due + 48h) }

    @invitation_code.add_unique(contest.invitation_code)
    if contest.schedule is :voting(_) { @closes.add(contest.schedule.closes_at()) }
    if contest.schedule is :closed(at) { @closed.add(at) }
  }
}

// A contest's id, and then a user's.
pub type MemberKey = (Text, Text)

pub data Member { joined_at: Moment }

pub data MemberIndexes { user: store.Index<Text> }

pub MemberIndexes is store.Indexes<MemberKey, Member> {
  fn add_keys(edit self, key: MemberKey, _member: Member) { @user.add(key.1) }
}

// A contest's id, its author's, and then the idea's own.
pub type IdeaKey = (Text, Text, Text)

pub data Idea { name: Text }

// The names that a voter ticked, or those that they typed. A final keeps its names in one too.
pub data Answer { names: List<Text> }

pub data Ticks { at: Moment, liked: Private<Answer> }

// A recall that comes after the close doesn't count, but still lets its voter see the list again.
pub data Recall { is_in_time: Bool, typed: Private<Answer> }

// A contest's id, and then the ruling's own.
pub type RulingKey = (Text, Text)

// A name that can't win, spelled as it is on the list.
pub data Ruling { name: Text, reason: Text }

// A contest's id, and then the final's own.
pub type FinalKey = (Text, Text)

pub data Final {
  due: Moment,
  finalists: Private<Answer>,  // in the order that the lot drew them
  member_ids: List<Text>,      // who had joined when it opened
  choiceless_ids: List<Text>,  // those of them who suggested every finalist

  // As with a close, only a saved end is final, since a clock can be set back.
  has_ended: Bool = false,

  // Whether the emails about its end have been queued.
  is_announced: Bool = false,
} where has_ended or not is_announced

pub data Announcing {}

pub data FinalIndexes {
  running_in: store.Index<Text>,
  ends: store.Due,
  announces: store.Due<Announcing>,
}

pub FinalIndexes is store.Indexes<FinalKey, Final> {
  fn add_keys(edit self, key: FinalKey, final: Final) {
    claim final.has_ended or @ends.index.has(final.due)

    if not final.has_ended {
      @running_in.add_unique(key.0)
      @ends.add(final.due)
    } else if not final.is_announced {
      @announces.add(Moment.epoch())  // which is at once
    }
  }
}

// A contest's id, a final's, and then a user's.
pub type PickKey = (Text, Text, Text)

pub data Pick { name: Text }

// When to next email a member about their turn.
pub data Reminder { at: Moment }

pub data ReminderIndexes { due: store.Due }

pub ReminderIndexes is store.Indexes<MemberKey, Reminder> {
  fn add_keys(edit self, _key: MemberKey, reminder: Reminder) { @due.add(reminder.at) }
}

// Only secrets.stet can look inside what's `Private`.
pub type State {
  // By user id. Show these to others, and not email addresses.
  pub names: store.Table<Text, UserName> = store.Table(),
  pub contests: store.Table<Text, Contest, store.InMemory, ContestIndexes> = store.Table(),
  pub members: store.Table<MemberKey, Member, store.InMemory, MemberIndexes> = store.Table(),
  pub ideas: store.Table<IdeaKey, Private<Idea>> = store.Table(),
  pub ticks: store.Table<MemberKey, Ticks> = store.Table(),
  pub recalls: store.Table<MemberKey, Recall> = store.Table(),
  pub reminders: store.Table<MemberKey, Reminder, store.InMemory, ReminderIndexes> = store.Table(),
  pub rulings: store.Table<RulingKey, Private<Ruling>> = store.Table(),
  pub finals: store.Table<FinalKey, Final, store.InMemory, FinalIndexes> = store.Table(),
  pub picks: store.Table<PickKey, Private<Pick>> = store.Table(),

  // By contest id. These aren't saved, so none outlives the release whose matching it counted by.
  pub counts: store.Table<Text, Private<List<Standing>>, store.Unsaved> = store.Table(),
}

pub State is store.Tables

pub const database = saved_state.Database<State>.new()

// Users sign in with an email address that they've shown is theirs. Their session is in a cookie.
pub const store_options: saved_state.Options = saved_state.Options {
  members: members.Options {
    token_transport: :cookie,
    names: :confirmed_emails,
    // So that an admin who leaves can be removed by another.
    top_role: Role.admin.rank(),
  },
}

pub State is saved_state.Stored {
  keeps_members = true
  keeps_jobs = true
  staff_role = Role.staff.rank()  // The lowest rank for an export that takes `Staff`.

  // This runs after every change, and nothing is saved if a rule is broken. Each `proved require`
  // also has `stet prove` show that no mutation or job can break that rule.
  fn rules(before: State, after: State, edit tx: saved_state.Tx) {
    // A new table won't compile until it's listed here. Give it a rule too.
    State {
      names: _,
      contests: _,
      members: _,
      ideas: _,
      ticks: _,
      recalls: _,
      reminders: _,
      rulings: _,
      finals: _,
      picks: _,
      counts: _,
    } = after

    tx.guard_rule(
      "only staff can set someone else's name",
      rules.names_are_own(before, after, tx.user_id) or tx.role >= Role.staff.rank(),
    )

    tx.guard_rule(
      "nobody starts too many contests in a day",
      rules.new_contests_are_limited(before, after, tx.now),
    )

    kept_organizers = tx.keeps_rule(
      "only its organizer can change a contest, but for closing it at its deadline",
      rules.contests_are_own(before, after, tx.user_id, tx.now),
    )
    proved require kept_organizers

    kept_members = tx.keeps_rule(
      "people join for themselves, and only the organizer removes them, before the voting",
      rules.members_join_themselves(before, after, tx.user_id),
    )
    proved require kept_members

    kept_authors = tx.keeps_rule(
      "only its author adds an idea, and only they or the organizer remove it",
      rules.ideas_are_own(before, after, tx.user_id),
    )
    proved require kept_authors

    kept_list =
      tx.keeps_rule("the list is fixed once the voting is open", rules.list_is_fixed(before, after))
    proved require kept_list

    kept_order =
      tx.keeps_rule("a contest never goes back", rules.contests_go_forward(before, after, tx.now))
    proved require kept_order

    kept_ticks = tx.keeps_rule(
      "a member ticks once, before ticks are due",
      rules.ticks_are_final(before, after, tx.user_id, tx.now),
    )
    proved require kept_ticks

    kept_recalls = tx.keeps_rule(
      "a voter recalls once, at least a day after ticking",
      rules.recalls_are_final(before, after, tx.user_id, tx.now),
    )
    proved require kept_recalls

    kept_close = tx.keeps_rule(
      "a recall counts just if it's saved before the close",
      rules.late_recalls_are_marked(before, after, tx.now),
    )
    proved require kept_close

    kept_rulings = tx.keeps_rule(
      "only the organizer rules a name out, for good, after the close and outside a final",
      rules.rulings_are_final(before, after, tx.user_id),
    )
    proved require kept_rulings

    kept_finals = tx.keeps_rule(
      "only the organizer opens a final, and all that can then happen to it is that it ends",
      rules.finals_only_end(before, after, tx.user_id, tx.now),
    )
    proved require kept_finals

    kept_picks = tx.keeps_rule(
      "a member picks once, in a final that opened after they joined, before it ends",
      rules.picks_are_final(before, after, tx.user_id, tx.now),
    )
    proved require kept_picks

    kept_counts = tx.keeps_rule(
      "a count is only kept for a contest that has closed",
      rules.counts_follow_the_close(before, after),
    )
    proved require kept_counts

    // So no count is ever out of date (`counts.stay_current`).
    if not tx.skips_proof {
      proved require counts.keeps_closed_votes(before, after)
      proved require counts.adds_only_fresh(before, after)
    }
  }
}
