// Signs developers in.
import net
import server/auth_throttle
import server/config
import ./rejection { Rejection }

// Only `sign_in` can make one, and every command but REPORT takes one.
pub check Developer { pub name: Text }

pub fn sign_in(socket: net.Conn, token: Str, tokens: config.Tokens) -> Developer {
  claim if succeeds {
    auth_throttle.verify_token_text(socket, token, tokens) returned :valid(_)
  }

  match auth_throttle.verify_token_text(socket, token, tokens) {
    :valid(name) => Developer { name }
    :invalid => fail Rejection.bad_token
    :try_later => fail Rejection.try_later
  }
}
