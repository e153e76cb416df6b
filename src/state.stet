// What the server saves. rules.stet has the rules that every change follows.
part claim_terms
part household_rules
part packing_rules
part rules
part space_rules
part space_sums
part valid_rows

import time { Date }
import tzdata
import server/members
import server/private_rows { Private }
import server/saved_state
import server/store
import ../share/days { days_between }
import ../share/plan { Dates, MoveDetails, Room, Title }
import ../share/space { BoxSize, ThingSize }

pub type UserName = Text
  where not it.is_blank() and it.char_count() <= 40, "Enter a name of up to 40 characters."

pub data Move {
  name: Title,
  moving_day: Date,
  time_zone: Text,
  organizer_id: Text,
  last_box_number: Int = 0,  // A number may be written on a real box, so none is used twice.
}

pub fn Move.details(self) -> MoveDetails { MoveDetails { name: @name, moving_day: @moving_day } }

pub fn Move.today(self, now: Moment) -> Date {
  // The zone was known when it was saved, but a later copy of the database might drop it.
  tzdata.load(@time_zone)?.to_local(now).date else time.date(now)
}

pub data Seal { sealer_id: Text, day: Date, is_unpacked: Bool = false }

// A box or a thing that was saved before there were sizes is read with the default.
pub data Box {
  number: Int,
  name: Title,
  room: Room,
  seal: Seal? = none,
  size: BoxSize = :unmeasured,
}

pub data BoxIndexes { move: store.Index<Text> }

pub BoxIndexes is store.Indexes<Text, Private<Box>> {
  fn add_keys(edit self, _id: Text, box: Private<Box>) { @move.add(box.owner) }
}

// One person's dates for one thing, and the moving day that they chose them for.
pub data Need { last_needed: Date, first_wanted: Date, moving_day: Date }
  where last_needed <= moving_day and moving_day <= first_wanted

pub fn Need.dates(self) -> Dates {
  Dates { last_needed: @last_needed, first_wanted: @first_wanted }
}

// Where "Shift" would put the last day, in an open box. It's none if that would leave it alone.
pub fn Need.shifts_to(self, moving_day: Date) -> Date? {
  if @moving_day == moving_day { return none }
  @last_needed.plus_days(days_between(@moving_day, moving_day))
}

pub fn Need.shifts_past(self, moving_day: Date, today: Date) -> Bool {
  @shifts_to(moving_day) is some(day) and today < day
}

// Its needs are by user id.
pub data Thing { name: Title, box_id: Text, needs: Map<Text, Need>, size: ThingSize = :small }
  where needs.size > 0

pub fn Thing.with_need(self, user_id: Str, need: Need) -> Thing {
  claim result.needs.get(user_id) == need and result.differs_only_in_dates_of(self, user_id)
  claim differ_only_for(user_id, @needs, result.needs)

  var changed = copy self
  changed.needs[user_id] = need
  changed
}

pub data ThingIndexes { move: store.Index<Text>, box: store.Index<Text> }

pub ThingIndexes is store.Indexes<Text, Private<Thing>> {
  fn add_keys(edit self, _id: Text, thing: Private<Thing>) {
    @move.add(thing.owner)
    @box.add(thing.read_for_index(@box).box_id)
  }
}

// Someone's request to be let in. The address tells the organizer who it really is.
pub data Request { email: Text }

pub data RequestIndexes { move: store.Index<Text> }

pub RequestIndexes is store.Indexes<Text, Private<Request>> {
  fn add_keys(edit self, _user_id: Text, request: Private<Request>) { @move.add(request.owner) }
}

pub data MembershipIndexes { move: store.Index<Text> }

pub MembershipIndexes is store.Indexes<Text, Text> {
  fn add_keys(edit self, _user_id: Text, move_id: Text) { @move.add(move_id) }
}

// The owner of each private row is the id of its move.
pub type State {
  pub names: store.Table<Text, UserName> = store.Table(),  // by user id
  pub moves: store.Table<Text, Private<Move>> = store.Table(),
  pub boxes: store.Table<Text, Private<Box>, store.InMemory, BoxIndexes> = store.Table(),
  pub things: store.Table<Text, Private<Thing>, store.InMemory, ThingIndexes> = store.Table(),

  // The id of each person's move, by user id.
  pub memberships: store.Table<Text, Text, store.InMemory, MembershipIndexes> = store.Table(),

  // By user id.
  pub requests: store.Table<Text, Private<Request>, store.InMemory, RequestIndexes> = store.Table(),
}

pub State is store.Tables

pub fn State.name_of(self, user_id: Str) -> Text {
  @names.get(user_id) else panic("joining saves a name")
}

pub const database = saved_state.Database<State>.new()

// Users sign in with an email address that they've shown is theirs. Their session is in a cookie.
pub const store_options: saved_state.Options = saved_state.Options {
  members: members.Options { token_transport: :cookie, names: :confirmed_emails },
}
