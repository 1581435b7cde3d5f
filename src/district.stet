// A district is one game: who supervises it, who competes and for how long.
import error
import json { Json }
import time
import ./customers { nights_to_stay }
import ./invalid

// The name of a district, a corner or a resident.
pub type Name = Text where not it.is_blank() and it.size <= 60, "must have 1 to 60 bytes"

// A team's name is part of its routes' paths.
pub type TeamName = Text
  where is_team_name(it), "must be 1 to 30 lower-case letters, digits or hyphens"

fn is_team_name(text: Str) -> Bool {
  1 <= text.size <= 30 and text.bytes.all(byte => byte is 'a'..='z' | '0'..='9' | '-')
}

pub type Teams = List<TeamName>
  where 1 <= it.size <= 10 and Set.of(it).size == it.size, "must be 1 to 10 different names"

pub type SellingDays = Int where 1 <= it <= 60
pub type StallHours = Int where 1 <= it <= 96

// What the supervisor chooses for a game.
pub data Setup is Json {
  name: Name,
  teams: Teams,
  selling_days: SellingDays = 10,
  stall_hours: StallHours = 8,  // How long one team's stalls may be open each day, added together.
  night_hour: time.Hour = 2,    // When each day is played, in UTC.
}

// Fails with a 400 for the field "team", unless the district has this one.
pub fn Setup.check_team(self, team: Str) {
  if not @teams.any(each => each == team) {
    fail invalid.field("team", "isn't one of this district's teams")
  }
}

// Whether the stalls go out on the next day.
pub fn Setup.sells_after(self, days_played: Size) -> Bool { days_played < @selling_days }

// The game goes on without stalls until the last customers have had time to stay or leave.
pub fn Setup.last_day(self) -> Int { @selling_days + nights_to_stay }

// When to play the next day. It's counted from now, and not from the last night, so that after an
// outage the teams don't lose several days that they had no chance to plan.
pub fn Setup.night_after(self, now: Moment) -> Moment {
  offset = 1h * @night_hour
  (now + 1h - offset).round_up(24h) + offset
}

pub type Status = setting_up | playing | finished

pub data District {
  supervisor: Text,
  setup: Setup,
  status: Status = :setting_up,
  next_night: Moment? = none,
} where (next_night is not none) == (status is :playing)

// Returns the district as it is once a game has started, or once another day has been played.
pub fn District.after_days(self, days_played: Size, now: Moment) -> District {
  if days_played >= @setup.last_day() {
    District { ..self, status: :finished, next_night: none }
  } else {
    District { ..self, status: :playing, next_night: @setup.night_after(now) }
  }
}

pub fn District.check_setting_up(self) {
  if @status is not :setting_up { fail error.conflict("the game has started", code: "started") }
}

pub fn District.check_playing(self) {
  match @status {
    :setting_up => fail error.conflict("the game hasn't started", code: "not_started")
    :playing => {}
    :finished => fail error.conflict("the game is over", code: "finished")
  }
}

pub fn District.check_finished(self) {
  if @status is not :finished {
    fail error.conflict("the game isn't over", code: "not_finished")
  }
}

// A promoter's place in a district. They ask for it, and have no team until the supervisor gives
// them one. `promoter` is their account's name.
pub data Seat is Json { promoter: Text, team: TeamName? = none }

pub fn Seat.is_waiting(self) -> Bool { @team is none }
