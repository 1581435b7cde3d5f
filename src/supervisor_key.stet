// The key that whoever runs the server can require of those who set up a district.
import settings
import sha256
import system

// `secret` is none if the server has no key.
pub type SupervisorKey { secret: settings.Secret? }

pub fn from_env() -> SupervisorKey {
  secret = settings.secret("SUPERVISOR_KEY")
  match secret {
    some(key) => check(bytes_of(key))

    // To `settings`, an empty variable isn't set. That mustn't leave the server open.
    none => if Env.names().has("SUPERVISOR_KEY") { check([]) }
  }

  SupervisorKey { secret }
}

// A key has to be hard to guess, and to arrive unchanged in a header.
fn check(key: [u8]) {
  if key.size < 16 { fail invalid("must have at least 16 bytes") }
  if key.any(byte => byte is 0..=31 | 127 and byte != '\t') {
    fail invalid("mustn't have a line break, or any other control character but a tab")
  }

  if key[0] is ' ' | '\t' or key[key.size - 1] is ' ' | '\t' {
    fail invalid("mustn't begin or end with a space or a tab")
  }
}

fn invalid(reason: LogLine) -> settings.Invalid { settings.invalid("SUPERVISOR_KEY", reason) }

// The variable's own bytes, even if they aren't UTF-8.
fn bytes_of(key: settings.Secret) -> List<u8> { system.raw_name_bytes(key.expose()) }

pub fn SupervisorKey.is_set(self) -> Bool { @secret is not none }

// `sent` is the caller's key, if they sent one.
pub fn SupervisorKey.admits(self, sent: List<u8>?) -> Bool {
  claim result == if @secret is some(key) { sent == some(bytes_of(key)) } else { true }

  key = @secret else return true
  sha256.constant_time_eq(sent else return false, bytes_of(key))
}
