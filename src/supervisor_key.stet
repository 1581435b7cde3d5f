// The key that whoever runs the server can require of those who set up a district.
import settings
import sha256
import system

// `secret` is none if the server has no key.
pub type SupervisorKey { secret: settings.Secret? }

pub fn from_env() -> SupervisorKey {
  secret = settings.secret("SUPERVISOR_KEY")
  is_too_short = match secret {
    some(key) => bytes_of(key).size < 16

    // To `settings`, an empty variable isn't set. That mustn't leave the server open.
    none => Env.names().has("SUPERVISOR_KEY")
  }

  if is_too_short {
    fail settings.invalid("SUPERVISOR_KEY", "must have at least 16 bytes")
  }

  SupervisorKey { secret }
}

// The variable's own bytes, even if they aren't UTF-8.
fn bytes_of(key: settings.Secret) -> List<u8> { system.raw_name_bytes(key.expose()) }

pub fn SupervisorKey.is_set(self) -> Bool { @secret is not none }

// `sent` is the caller's key, if they sent one.
pub fn SupervisorKey.admits(self, sent: List<u8>?) -> Bool {
  claim result == if @secret is some(key) { sent == some(bytes_of(key)) } else { true }

  key = @secret else return true
  sha256.constant_time_eq(sent else return false, bytes_of(key))
}
